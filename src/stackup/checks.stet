// Judges a drawing's requirements against its worst-case gaps.
import ./chains { adds_up_to, largest_sum, smallest_sum, total_fits }
import ./dimensions { Span }
import ./drawings { Drawing, chain_for, is_valid_in }
import ./forests { Forest }
import ./lengths { Length }
import ./requirements { Requirement, TooLong }

pub data Finding { requirement: Text, verdict: Verdict }

// `margin` is how far the gap stays inside the nearer limit, and is negative if it can be outside.
pub type Verdict = met(gap: Span, margin: Length) | not_met(gap: Span, margin: Length) | unconnected

pub fn check(drawing: Drawing) -> List<Finding> fails TooLong {
  claim never panics
  claim terminates
  claim succeeds
    == every requirement in drawing.requirements { can_be_judged(drawing.forest, requirement) }

  claim if succeeds {
    result.size == drawing.requirements.size and every at, requirement in drawing.requirements {
      result[at].requirement == requirement.name
        and is_right(result[at].verdict, drawing.forest, requirement)
    }
  }

  drawing.requirements.map(requirement => {
    Finding { requirement: requirement.name, verdict: judge(drawing, requirement) }
  })
}

// laws.stet shows from this what a verdict means for real parts.
pub spec fn is_right(verdict: Verdict, forest: Forest, requirement: Requirement) -> Bool {
  links = chain_for(forest, requirement) else return verdict is :unconnected
  match verdict {
    :met(gap, margin) | :not_met(gap, margin) => adds_up_to(links, gap)
      and requirement.has_margin(gap.smallest.units, gap.largest.units, margin.units)
      and (verdict is :met(_, _)) == (margin >= 0)
    :unconnected => false
  }
}

// The requirement has no gap, or else both its gap and its margin can be held.
pub spec fn can_be_judged(forest: Forest, requirement: Requirement) -> Bool {
  links = chain_for(forest, requirement) else return true
  (smallest, largest) = (smallest_sum(links), largest_sum(links))
  total_fits(links) and any margin: Int {
    lengths.fits(margin) and requirement.has_margin(smallest, largest, margin)
  }
}

fn judge(drawing: Drawing, requirement: Requirement) -> Verdict {
  proved require is_valid_in(drawing.forest, requirement)
  claim succeeds == can_be_judged(drawing.forest, requirement)
  claim if succeeds { is_right(result, drawing.forest, requirement) }

  Requirement { name, from, to, .. } = requirement
  links = drawing.forest.chain(from, to) else return :unconnected
  gap = chains.total(links) else fail TooLong { requirement: name, quantity: :gap }
  margin = lengths.from_picometres(least_room(requirement, gap))
    else fail TooLong { requirement: name, quantity: :margin }
  if margin >= 0 { :met(gap, margin) } else { :not_met(gap, margin) }
}

fn least_room(requirement: Requirement, gap: Span) -> i128 {
  match (requirement.room_to_shrink(gap), requirement.room_to_grow(gap)) {
    (some(below), some(above)) => min(below, above)
    (some(room), none) | (none, some(room)) => room
    (none, none) => panic("a drawing's requirements each have a limit")
  }
}
