// The lengths that a dimension may have, for the requirements that depend on it to be met.
import ./chains { has_no_halves, largest_sum, smallest_sum }
import ./dimensions { Dimension }
import ./drawings { Drawing, chain_for, is_valid_in }
import ./forests { Forest }
import ./lengths { ExactLength, Length, Scale, exact }
import ./requirements { Requirement, TooLong }

// Limits on a dimension's intended length. They cross if no length works, and there are none if no
// requirement depends on it. For a half dimension, they're limits on the whole diameter.
pub data Solution {
  dimension: Text,
  least: Bound?,
  most: Bound?,

  // The requirements whose ends no chain joins, in order. A forgotten dimension may be all that
  // keeps one of them from tightening the bounds.
  unconnected: List<Text> = [],

  // The dimension is a half whose diameter is above zero, so only a length above zero will do. The
  // bounds leave that out, and `outcome` takes it in.
  must_be_positive: Bool = false,
}

// `requirement` is the first that sets this bound. stackup.stet explains `unrounded`.
pub data Bound { length: Length, requirement: Text, unrounded: ExactLength? = none }

// Returns the length to half a picometre.
pub fn Bound.exact_length(self) -> ExactLength {
  // It's within half a picometre of `length`, even if a caller has built or changed the Bound.
  claim 2 * @length.units - 1 <= result.halves <= 2 * @length.units + 1

  whole = exact(@length)
  if @unrounded is some(fine) and (fine.halves - whole.halves).abs() <= 1 { fine } else { whole }
}

pub data UnknownDimension { name: Text }

pub UnknownDimension is Shown {
  fn text(self) -> Text { "the drawing has no dimension named '{@name}'" }
}

// Says whether a length, in picometres, is within the bounds.
pub spec fn Solution.allows(self, length: Int) -> Bool {
  (@least is not some(least) or least.length.units <= length)
    and (@most is not some(most) or length <= most.length.units)
}

// The same for the exact bounds, and a length in half-picometres.
pub spec fn Solution.allows_exactly(self, length: Int) -> Bool {
  (@least is not some(least) or least.exact_length().halves <= length)
    and (@most is not some(most) or length <= most.exact_length().halves)
}

// Some figure above zero can be written at this scale, and is within the exact bounds.
pub spec fn Solution.allows_a_positive_figure(self, scale: Scale) -> Bool {
  any digits: i128 { digits > 0 and @allows_figure(digits, scale) }
}

pub spec fn Solution.allows_figure(self, digits: Int, scale: Scale) -> Bool {
  (@least is not some(least) or scale.excess(digits, least.exact_length()) >= 0)
    and (@most is not some(most) or scale.excess(digits, most.exact_length()) <= 0)
}

pub fn solve(drawing: Drawing, name: Str) -> Solution fails UnknownDimension | TooLong {
  spec dimensions = drawing.forest.dimensions

  claim never panics
  claim terminates
  claim (fails UnknownDimension { .. }) == not dimensions.any(it => it.name == name)

  // laws.stet shows from this what the bounds mean for real parts.
  claim if succeeds and dimensions.first_where(it => it.name == name) is some(solved) {
    every length: i128 {
      result.allows_exactly(length)
        == all_accept(drawing.forest, drawing.requirements, solved, length)
    }
  }

  // Rounding the bounds to whole picometres neither offers nor withholds any Length.
  claim if succeeds {
    every length: Int { result.allows(length) == result.allows_exactly(2 * length) }
  }

  // Without a half dimension, each bound's `length` is exact.
  claim if succeeds and has_no_halves(dimensions) {
    result.least?.unrounded is none and result.most?.unrounded is none
  }

  claim if succeeds {
    result.must_be_positive
      == dimensions.any(it => it.name == name and it.is_half and it.span.nominal > 0)
  }

  // Every requirement that can't be judged is named, whichever dimension is asked about.
  claim if succeeds {
    result.unconnected
      == drawing.requirements.filter(it => chain_for(drawing.forest, it) is none).map(it => it.name)
  }

  dimension = drawing.dimensions().first_where(it => it.name == name)
    else fail UnknownDimension { name }

  var least: Candidate? = none, most: Candidate? = none
  for at, requirement in drawing.requirements {
    invariant every length: i128 {
      is_between(least?.halves, length, most?.halves)
        == all_accept(drawing.forest, drawing.requirements[..at], dimension, length)
    }

    invariant if has_no_halves(dimensions) { is_whole(least?.halves) and is_whole(most?.halves) }

    allowed = allowed_lengths(drawing, requirement, dimension)
    least = tightened(least, :least, allowed.least, requirement.name)
    most = tightened(most, :most, allowed.most, requirement.name)
  }

  unconnected = drawing.requirements.filter(it => not drawing.forest.connects(it.from, it.to))
  Solution {
    dimension: name,
    least: to_bound(least, :least),
    most: to_bound(most, :most),
    unconnected: unconnected.map(it => it.name),
    must_be_positive: dimension.is_half and dimension.span.nominal > 0,
  }
}

pub spec fn all_accept(
  forest: Forest,
  requirements: [Requirement],
  dimension: Dimension,
  length: Int,
) -> Bool {
  every requirement in requirements { accepts(forest, requirement, dimension, length) }
}

// The requirement doesn't depend on the dimension, or would be met if that had this length,
// which is in half-picometres.
pub spec fn accepts(
  forest: Forest,
  requirement: Requirement,
  dimension: Dimension,
  length: Int,
) -> Bool {
  links = chain_for(forest, requirement) else return true
  link = links.first_where(it => it.dimension == dimension) else return true
  change = length - 2 * dimension.span.nominal.units
  shift = if link.direction is :forward { change } else { -change }

  // A diameter moves the gap half as far. Limits are whole numbers here, so rounding that outward
  // changes no verdict.
  (low, high) = if dimension.is_half {
    (shift.floor_div(2), shift.ceil_div(2))
  } else {
    (shift, shift)
  }

  requirement.allows_all(smallest_sum(links) + low, largest_sum(links) + high)
}

spec fn is_between(low: i128?, length: Int, high: i128?) -> Bool {
  (low is not some(least) or least <= length) and (high is not some(most) or length <= most)
}

spec fn is_whole(bound: i128?) -> Bool { bound is not some(halves) or halves % 2 == 0 }

// Which of a solution's two bounds is meant.
table Side | inward: Round {
  least    | :ceiling
  most     | :floor
}

fn Side.is_tighter(self, bound: i128, than: i128) -> Bool {
  match self {
    :least => bound > than
    :most => bound < than
  }
}

// The tightest bound so far. It needn't fit in a Length, since a tighter one may follow.
type Candidate { halves: i128, requirement: Str }

// Takes in one requirement's bound on that side, if it has one. The earlier requirement wins a tie.
fn tightened(tightest: Candidate?, side: Side, bound: i128?, requirement: Str) -> Candidate? {
  halves = bound else return tightest
  if tightest is some(best) and not side.is_tighter(halves, than: best.halves) { return best }
  Candidate { halves, requirement }
}

fn to_bound(tightest: Candidate?, side: Side) -> Bound? {
  Candidate { halves, requirement } = try tightest
  length = lengths.from_halves(halves) else fail TooLong { requirement, quantity: :bound }
  unrounded: ExactLength? = if length.is_whole() { none } else { length }
  Bound { length: length.to_length(side.inward), requirement, unrounded }
}

// The least and most that one requirement allows a dimension to be, in half-picometres.
type Allowed { least: i128? = none, most: i128? = none }

fn allowed_lengths(drawing: Drawing, requirement: Requirement, dimension: Dimension) -> Allowed {
  proved require is_valid_in(drawing.forest, requirement)
  claim if succeeds {
    every length: i128 {
      is_between(result.least, length, result.most)
        == accepts(drawing.forest, requirement, dimension, length)
    }
  }

  claim if succeeds and has_no_halves(drawing.forest.dimensions) {
    is_whole(result.least) and is_whole(result.most)
  }

  links = drawing.forest.chain(requirement.from, requirement.to) else return Allowed {}
  link = links.first_where(it => it.dimension == dimension) else return Allowed {}
  proof chains.sums_are_whole(links)
  gap = chains.total(links) else fail TooLong { requirement: requirement.name, quantity: :gap }

  // A dimension that's followed backward shrinks the gap as it gets longer.
  (shorter, longer) = match link.direction {
    :forward => (requirement.room_to_shrink(gap), requirement.room_to_grow(gap))
    :backward => (requirement.room_to_grow(gap), requirement.room_to_shrink(gap))
  }

  nominal = exact(dimension.span.nominal).halves

  // A diameter has twice the room that its half has.
  factor = if dimension.is_half { 2 } else { 1 }
  Allowed {
    least: shorter.map(room => nominal - factor * room),
    most: longer.map(room => nominal + factor * room),
  }
}

pub type Outcome =
  | works
  | too_few_places
  | no_length_works
  | no_diameter_works  // The bounds don't cross, but leave no diameter above zero.
  | unconnected        // They leave a length, but some requirement couldn't be judged.

// Says whether there's a length to offer at this scale, or else gives the first reason why not:
// 1. The exact bounds cross.
// 2. The dimension is a diameter that has to stay above zero, and the bounds don't let it.
// 3. The lengths that are left all need more places.
// 4. Some requirement is unconnected, and might rule them out.
pub fn Solution.outcome(self, scale: Scale) -> Outcome {
  spec bounds_cross = @least?.exact_length() is some(least)
    and @most?.exact_length() is some(most)
    and least.halves > most.halves
  spec leaves_no_diameter =
    @must_be_positive and @most?.exact_length() is some(most) and most.halves <= 0

  claim (result is :no_length_works) == bounds_cross
  claim (result is :no_diameter_works) == (not bounds_cross and leaves_no_diameter)

  // Either the rounded bounds are within the exact ones, or no figure that will do is.
  claim if result is :works | :unconnected {
    (@least?.exact_length() is not some(least)
        or @allows_figure(least.round_up(scale).digits, scale))
      and (@most?.exact_length() is not some(most)
        or @allows_figure(most.round_down(scale).digits, scale))
      and (not @must_be_positive or @allows_a_positive_figure(scale))
  } else {
    every digits: i128 {
      not @allows_figure(digits, scale) or (@must_be_positive and digits <= 0)
    }
  }

  claim if @unconnected.is_empty() { result is not :unconnected } else { result is not :works }

  if @most?.exact_length() is some(most) {
    if @least?.exact_length() is some(least) and least.halves > most.halves {
      return :no_length_works
    }

    if @must_be_positive and most.halves <= 0 { return :no_diameter_works }

    most_digits = most.round_down(scale).digits
    if @least?.exact_length() is some(least) and least.round_up(scale).digits > most_digits {
      return :too_few_places
    }

    if @must_be_positive and most_digits == 0 { return :too_few_places }
  }

  // With no most, any figure that's long enough will do.
  prove if @most is none {
    @allows_figure(max(1, @least?.exact_length().round_up(scale).digits else 1), scale)
  }

  if @unconnected.is_empty() { :works } else { :unconnected }
}
