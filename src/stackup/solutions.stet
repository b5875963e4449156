// The lengths that a dimension may have, for the requirements that depend on it to be met.
import ./chains { largest_sum, smallest_sum }
import ./dimensions { Dimension }
import ./drawings { Drawing, chain_for, is_valid_in }
import ./forests { Forest }
import ./lengths { Length, Scale, exact }
import ./requirements { Requirement, TooLong }

// Limits on a dimension's intended length. They cross if no length works, and there are none if no
// requirement depends on it.
pub data Solution { dimension: Text, least: Bound?, most: Bound? }

// `requirement` is the first that sets this bound.
pub data Bound { length: Length, requirement: Text }

pub data UnknownDimension { name: Text }

pub UnknownDimension is Shown {
  fn text(self) -> Text { "the drawing has no dimension named '{@name}'" }
}

// Says whether a length, in picometres, is within the bounds.
pub spec fn Solution.allows(self, length: Int) -> Bool {
  (@least is not some(least) or least.length.units <= length)
    and (@most is not some(most) or length <= most.length.units)
}

pub fn solve(drawing: Drawing, name: Str) -> Solution fails UnknownDimension | TooLong {
  spec dimensions = drawing.forest.dimensions

  claim never panics
  claim terminates
  claim (fails UnknownDimension { .. }) == not dimensions.any(it => it.name == name)

  // laws.stet shows from this what the bounds mean for real parts.
  claim if succeeds and dimensions.first_where(it => it.name == name) is some(solved) {
    every length: Int {
      result.allows(length) == all_accept(drawing.forest, drawing.requirements, solved, length)
    }
  }

  dimension = drawing.dimensions().first_where(it => it.name == name)
    else fail UnknownDimension { name }

  var least: Candidate? = none, most: Candidate? = none
  for at, requirement in drawing.requirements {
    invariant every length: Int {
      is_between(least?.picometres, length, most?.picometres)
        == all_accept(drawing.forest, drawing.requirements[..at], dimension, length)
    }

    (low, high) = allowed_lengths(drawing, requirement, dimension)
    if low is some(picometres) and (least is not some(best) or picometres > best.picometres) {
      least = Candidate { picometres, requirement: requirement.name }
    }

    if high is some(picometres) and (most is not some(best) or picometres < best.picometres) {
      most = Candidate { picometres, requirement: requirement.name }
    }
  }

  Solution { dimension: name, least: to_bound(least), most: to_bound(most) }
}

pub spec fn all_accept(
  forest: Forest,
  requirements: [Requirement],
  dimension: Dimension,
  length: Int,
) -> Bool {
  every requirement in requirements { accepts(forest, requirement, dimension, length) }
}

// The requirement doesn't depend on the dimension, or would be met if that had this length.
pub spec fn accepts(
  forest: Forest,
  requirement: Requirement,
  dimension: Dimension,
  length: Int,
) -> Bool {
  links = chain_for(forest, requirement) else return true
  link = links.first_where(it => it.dimension == dimension) else return true
  change = length - dimension.span.nominal.units
  shift = if link.direction is :forward { change } else { -change }
  requirement.allows_all(smallest_sum(links) + shift, largest_sum(links) + shift)
}

spec fn is_between(low: i128?, length: Int, high: i128?) -> Bool {
  (low is not some(least) or least <= length) and (high is not some(most) or length <= most)
}

// The tightest bound so far. It needn't fit in a Length, since a tighter one may follow.
type Candidate { picometres: i128, requirement: Text }

fn to_bound(tightest: Candidate?) -> Bound? {
  Candidate { picometres, requirement } = try tightest
  length = lengths.from_picometres(picometres) else fail TooLong { requirement, quantity: :bound }
  Bound { length, requirement }
}

// Returns the least and most that one requirement allows the dimension to be, in picometres.
fn allowed_lengths(
  drawing: Drawing,
  requirement: Requirement,
  dimension: Dimension,
) -> (i128?, i128?) {
  proved require is_valid_in(drawing.forest, requirement)
  claim if succeeds {
    every length: Int {
      is_between(result.0, length, result.1)
        == accepts(drawing.forest, requirement, dimension, length)
    }
  }

  links = drawing.forest.chain(requirement.from, requirement.to) else return (none, none)
  link = links.first_where(it => it.dimension == dimension) else return (none, none)
  gap = chains.total(links) else fail TooLong { requirement: requirement.name, quantity: :gap }

  // A dimension that's followed backward shrinks the gap as it gets longer.
  (shorter, longer) = match link.direction {
    :forward => (requirement.room_to_shrink(gap), requirement.room_to_grow(gap))
    :backward => (requirement.room_to_grow(gap), requirement.room_to_shrink(gap))
  }

  nominal = i128(dimension.span.nominal.units)
  (shorter.map(room => nominal - room), longer.map(room => nominal + room))
}

pub type Outcome = works | too_few_places | no_length_works

// Says whether the bounds leave a length that can be written at this scale.
pub fn Solution.outcome(self, scale: Scale) -> Outcome {
  claim (result is :no_length_works)
    == (@least is some(low) and @most is some(high) and low.length > high.length)

  // Either both rounded bounds are within the exact ones, or no figure of this scale is.
  claim if @least is some(low) and @most is some(high) {
    if result is :works {
      scale.is_between(exact(low.length), scale.round_up(low.length).digits, exact(high.length))
        and scale.is_between(
          exact(low.length),
          scale.round_down(high.length).digits,
          exact(high.length),
        )
    } else {
      every digits: Int {
        not scale.is_between(exact(low.length), digits, exact(high.length))
      }
    }
  } else {
    result is :works
  }

  least = @least?.length else return :works
  most = @most?.length else return :works
  if least > most { return :no_length_works }
  if scale.round_up(least).digits > scale.round_down(most).digits { return :too_few_places }
  :works
}
