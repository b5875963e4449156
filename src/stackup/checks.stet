// Judges a drawing's requirements against its worst-case gaps.
import ./chains { adds_up_to, has_no_halves, largest_sum, smallest_sum, total_fits }
import ./dimensions { ExactSpan, Span }
import ./drawings { Drawing, chain_for, is_valid_in }
import ./forests { Forest }
import ./lengths { ExactLength, Length }
import ./requirements { Requirement, TooLong }

// The verdict on one requirement. stackup.stet explains `unrounded`.
pub data Finding { requirement: Text, verdict: Verdict, unrounded: Measurement? = none }

// `margin` is how far the gap stays inside the nearer limit, and is negative if it can be outside.
pub type Verdict = met(gap: Span, margin: Length) | not_met(gap: Span, margin: Length) | unconnected

pub data Measurement { gap: ExactSpan, margin: ExactLength }

// Returns the gap and margin as a verdict holds them.
fn Measurement.to_picometres(self) -> (Span, Length) { (@gap.to_span(), @margin.to_length(:floor)) }

// Returns the gap and margin to half a picometre, or none if the requirement is unconnected.
pub fn Finding.measurement(self) -> Measurement? {
  // This holds for every Finding, even one that a caller has built or changed.
  claim match @verdict {
    :met(gap, margin) | :not_met(gap, margin) => result is some(exact)
      and exact.gap.to_span() == gap
      and exact.margin.halves.floor_div(2) == margin.units
    :unconnected => result is none
  }

  match @verdict {
    :met(gap, margin) | :not_met(gap, margin) => {
      if @unrounded is some(exact) and exact.to_picometres() == (gap, margin) { return exact }
      Measurement { gap: gap.exact(), margin: lengths.exact(margin) }
    }
    :unconnected => none
  }
}

pub fn check(drawing: Drawing) -> List<Finding> fails TooLong {
  claim never panics
  claim terminates
  claim succeeds
    == every requirement in drawing.requirements { can_be_judged(drawing.forest, requirement) }

  claim if succeeds {
    result.size == drawing.requirements.size and every at, requirement in drawing.requirements {
      result[at].requirement == requirement.name
        and is_right(result[at], drawing.forest, requirement)
    }
  }

  // Without a half dimension, each verdict has the exact values.
  claim if succeeds and has_no_halves(drawing.forest.dimensions) {
    every finding in result { finding.unrounded is none }
  }

  drawing.requirements.map(requirement => judge(drawing, requirement))
}

// laws.stet shows from this what a verdict means for real parts.
pub spec fn is_right(finding: Finding, forest: Forest, requirement: Requirement) -> Bool {
  links = chain_for(forest, requirement) else return finding.verdict is :unconnected
  Measurement { gap, margin } = finding.measurement() else return false
  (span, room) = (gap.to_span(), margin.to_length(:floor))
  adds_up_to(links, gap)
    and requirement.has_margin(gap.smallest.halves, gap.largest.halves, margin.halves)
    and finding.verdict == if margin.halves >= 0 { :met(span, room) } else { :not_met(span, room) }
}

// The requirement has no gap, or else both its gap and its margin can be held.
pub spec fn can_be_judged(forest: Forest, requirement: Requirement) -> Bool {
  links = chain_for(forest, requirement) else return true
  (smallest, largest) = (smallest_sum(links), largest_sum(links))
  total_fits(links)
    and any margin: ExactLength { requirement.has_margin(smallest, largest, margin.halves) }
}

fn judge(drawing: Drawing, requirement: Requirement) -> Finding {
  proved require is_valid_in(drawing.forest, requirement)
  claim succeeds == can_be_judged(drawing.forest, requirement)
  claim if succeeds {
    result.requirement == requirement.name and is_right(result, drawing.forest, requirement)
  }

  claim if succeeds and has_no_halves(drawing.forest.dimensions) { result.unrounded is none }

  Requirement { name, from, to, .. } = requirement
  links = drawing.forest.chain(from, to)
    else return Finding { requirement: name, verdict: :unconnected }
  proof chains.sums_are_whole(links)
  gap = chains.total(links) else fail TooLong { requirement: name, quantity: :gap }
  margin = lengths.from_halves(least_room(requirement, gap))
    else fail TooLong { requirement: name, quantity: :margin }
  exact = Measurement { gap, margin }
  (span, room) = exact.to_picometres()
  Finding {
    requirement: name,
    verdict: if margin.halves >= 0 { :met(span, room) } else { :not_met(span, room) },
    unrounded: if gap.is_whole() and margin.is_whole() { none } else { exact },
  }
}

fn least_room(requirement: Requirement, gap: ExactSpan) -> i128 {
  match (requirement.room_to_shrink(gap), requirement.room_to_grow(gap)) {
    (some(below), some(above)) => min(below, above)
    (some(room), none) | (none, some(room)) => room
    (none, none) => panic("a drawing's requirements each have a limit")
  }
}
