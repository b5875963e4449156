// Judges a drawing's requirements against its worst-case gaps.
import ./chains
import ./dimensions { Span }
import ./drawings { Drawing }
import ./lengths { Length }
import ./requirements { Requirement, TooLong }

pub data Finding { requirement: Text, verdict: Verdict }

// `margin` is how far the gap stays inside the nearer limit, and is negative if it can be outside.
pub type Verdict = met(gap: Span, margin: Length) | not_met(gap: Span, margin: Length) | unconnected

pub fn check(drawing: Drawing) -> List<Finding> fails TooLong {
  drawing.requirements.map(requirement => {
    Finding { requirement: requirement.name, verdict: judge(drawing, requirement) }
  })
}

fn judge(drawing: Drawing, requirement: Requirement) -> Verdict {
  Requirement { name, from, to, .. } = requirement
  links = drawing.forest.chain(from, to) else return :unconnected
  gap = chains.total(links) else fail TooLong { requirement: name, quantity: :gap }
  margin = lengths.from_picometres(least_room(requirement, gap))
    else fail TooLong { requirement: name, quantity: :margin }
  if margin >= 0 { :met(gap, margin) } else { :not_met(gap, margin) }
}

fn least_room(requirement: Requirement, gap: Span) -> i128 {
  match (requirement.room_to_shrink(gap), requirement.room_to_grow(gap)) {
    (some(below), some(above)) => min(below, above)
    (some(room), none) | (none, some(room)) => room
    (none, none) => panic("a drawing's requirements each have a limit")
  }
}
