// The lengths that a dimension may have, for the requirements that depend on it to be met.
import ./chains
import ./dimensions { Dimension }
import ./drawings { Drawing }
import ./lengths { Length, Scale }
import ./requirements { Requirement, TooLong }

// Limits on a dimension's intended length. They cross if no length works, and there are none if no
// requirement depends on it.
pub data Solution { dimension: Text, least: Bound?, most: Bound? }

// `requirement` is the first that sets this bound.
pub data Bound { length: Length, requirement: Text }

pub data UnknownDimension { name: Text }

pub UnknownDimension is Shown {
  fn text(self) -> Text { "the drawing has no dimension named '{@name}'" }
}

pub fn solve(drawing: Drawing, name: Str) -> Solution fails UnknownDimension | TooLong {
  dimension = drawing.dimensions().first_where(it => it.name == name)
    else fail UnknownDimension { name }

  var least: Candidate? = none, most: Candidate? = none
  for requirement in drawing.requirements {
    (low, high) = allowed_lengths(drawing, requirement, dimension)
    if low is some(picometres) and (least is not some(best) or picometres > best.picometres) {
      least = Candidate { picometres, requirement: requirement.name }
    }

    if high is some(picometres) and (most is not some(best) or picometres < best.picometres) {
      most = Candidate { picometres, requirement: requirement.name }
    }
  }

  Solution { dimension: name, least: to_bound(least), most: to_bound(most) }
}

// The tightest bound so far. It needn't fit in a Length, since a tighter one may follow.
type Candidate { picometres: i128, requirement: Text }

fn to_bound(tightest: Candidate?) -> Bound? {
  Candidate { picometres, requirement } = try tightest
  length = lengths.from_picometres(picometres) else fail TooLong { requirement, quantity: :bound }
  Bound { length, requirement }
}

// Returns the least and most that one requirement allows the dimension to be, in picometres.
fn allowed_lengths(
  drawing: Drawing,
  requirement: Requirement,
  dimension: Dimension,
) -> (i128?, i128?) {
  links = drawing.forest.chain(requirement.from, requirement.to) else return (none, none)
  link = links.first_where(it => it.dimension == dimension) else return (none, none)
  gap = chains.total(links) else fail TooLong { requirement: requirement.name, quantity: :gap }

  // A dimension that's followed backward shrinks the gap as it gets longer.
  (shorter, longer) = match link.direction {
    :forward => (requirement.room_to_shrink(gap), requirement.room_to_grow(gap))
    :backward => (requirement.room_to_grow(gap), requirement.room_to_shrink(gap))
  }

  nominal = i128(dimension.span.nominal.units)
  (shorter.map(room => nominal - room), longer.map(room => nominal + room))
}

pub type Outcome = works | too_few_places | no_length_works

// Says whether the bounds leave a length that can be written at this scale.
pub fn Solution.outcome(self, scale: Scale) -> Outcome {
  least = @least?.length else return :works
  most = @most?.length else return :works
  if least > most { return :no_length_works }
  if scale.round_up(least).digits > scale.round_down(most).digits { return :too_few_places }
  :works
}
