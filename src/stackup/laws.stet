// What answers mean for real parts. These are only proofs, and none of this is built.
part laws/limits, laws/loops

import ./chains { has_no_repeats, is_chain, is_walk, largest_sum, smallest_sum }
import ./checks
import ./dimensions { Dimension, Direction, ExactSpan, Link }
import ./drawings { Drawing, chain_for, is_valid_in }
import ./forests { Forest }
import ./gaps
import ./requirements { Requirement }
import ./solutions { accepts }

// A part as it was made: where each feature really is, in half-picometres.
pub spec data Part { positions: SpecMap<Text, Position> }
pub spec data Position { halves: Int }

pub spec fn Part.position(self, feature: Str) -> Int { @positions.get(feature)?.halves else 0 }

pub spec fn Part.distance(self, from: Str, to: Str) -> Int { @position(to) - @position(from) }

pub spec fn Part.meets(self, dimensions: [Dimension]) -> Bool {
  every dimension in dimensions { is_within(@measure(dimension), dimension.span.exact()) }
}

// What an inspector compares with the dimension as it's written. For a half, that's the diameter.
pub spec fn Part.measure(self, dimension: Dimension) -> Int {
  distance = @distance(dimension.from, dimension.to)
  if dimension.is_half { 2 * distance } else { distance }
}

pub spec fn is_within(halves: Int, span: ExactSpan) -> Bool {
  span.smallest.halves <= halves <= span.largest.halves
}

// Every part that's made within its tolerances satisfies the requirement.
pub spec fn always_holds(requirement: Requirement, dimensions: [Dimension]) -> Bool {
  every made: Part {
    if made.meets(dimensions) {
      requirement.allows(made.distance(requirement.from, requirement.to))
    }
  }
}

// A requirement is called met exactly when every good part satisfies it.
pub proof fn met_means_every_good_part(drawing: Drawing, at: Int) {
  require 0 <= at < drawing.requirements.size

  spec requirement = drawing.requirements[at]

  claim if checks.check(drawing) returns findings {
    (findings[at].verdict is :met(_, _)) == always_holds(requirement, drawing.forest.dimensions)
  }

  if chain_for(drawing.forest, requirement) is some(links) {
    the_limits_decide(drawing, requirement, links)
  } else {
    nothing_holds_a_loose_gap(drawing, requirement)
  }
}

proof fn the_limits_decide(drawing: Drawing, requirement: Requirement, links: [Link]) {
  spec dimensions = drawing.forest.dimensions
  spec (from, to) = (requirement.from, requirement.to)

  require is_chain(dimensions, links, from, to)

  claim always_holds(requirement, dimensions)
    == requirement.allows_all(smallest_sum(links), largest_sum(links))

  prove every made: Part {
    if made.meets(dimensions) {
      smallest_sum(links) <= made.distance(from, to) <= largest_sum(links)
    }
  } by {
    walk_is_covered(dimensions, links, from, to, made)
  }

  worst_part_exists(drawing, WorstCase { links, stretched: :backward }, from, to)
  worst_part_exists(drawing, WorstCase { links, stretched: :forward }, from, to)
}

// If no chain joins its ends, a good part can have any gap at all, so some part breaks it.
proof fn nothing_holds_a_loose_gap(drawing: Drawing, requirement: Requirement) {
  spec forest = drawing.forest
  spec (from, to) = (requirement.from, requirement.to)

  require is_valid_in(forest, requirement), not forest.share_a_datum(from, to)

  claim not always_holds(requirement, forest.dimensions)

  worst = WorstCase { links: [], stretched: :forward }
  good = Part { positions: worst.place(forest, forest.locations.keys()) }
  placing_makes_the_worst_case(drawing, worst, good)

  // No limit is as far out as this.
  beyond = if requirement.max is none { -(10.power(20)) } else { 10.power(20) }
  bad = good.slide(forest, forest.locations.keys(), to, beyond - good.distance(from, to))
  prove every dimension in forest.dimensions {
    bad.distance(dimension.from, dimension.to) == good.distance(dimension.from, dimension.to)
  } by {
    prove forest.uses(dimension)
    prove forest.share_a_datum(dimension.from, dimension.to)
  }

  prove bad.meets(forest.dimensions) and bad.distance(from, to) == beyond
}

// Returns the part with all that's connected to `moved` slid along the axis.
spec fn Part.slide(self, forest: Forest, features: [Text], moved: Str, shift: Int) -> Part {
  claim every feature in features {
    result.position(feature)
      == @position(feature) + if forest.share_a_datum(feature, moved) { shift } else { 0 }
  }

  last = features.last() else return self
  halves = @position(last) + if forest.share_a_datum(last, moved) { shift } else { 0 }
  rest = @slide(forest, features[..features.size - 1], moved, shift)
  Part { positions: rest.positions.with_entry(last, Position { halves }) }
}

// Drawings that differ only in their requirements have the same gaps.
pub proof fn requirements_change_no_gap(a: Drawing, b: Drawing, from: Str, to: Str) {
  require identical(a.forest, b.forest)
  claim if gaps.gap(a, from, to) returns gap { gaps.gap(b, from, to) returns same and same == gap }
  claim if gaps.gap(a, from, to) fails why { gaps.gap(b, from, to) fails same and same == why }
}

// One of a drawing's dimensions, and what it becomes when only its intended length is changed.
pub spec data Resize { before: Dimension, after: Dimension }

pub spec fn Resize.change(self) -> Int { @after.span.nominal.units - @before.span.nominal.units }

pub spec fn Resize.of(self, dimension: Dimension) -> Dimension {
  if dimension == @before { @after } else { dimension }
}

pub spec fn Resize.turns(self, drawing: Drawing, resized: Drawing) -> Bool {
  drawing.forest.dimensions.has(@before)
    and @after == Dimension { ..@before, span: @after.span }
    and @after.span.smallest.units == @before.span.smallest.units + @change()
    and @after.span.largest.units == @before.span.largest.units + @change()
    and resized.forest.dimensions == drawing.forest.dimensions.map(it => @of(it))
}

// A chain between the requirement's ends follows the dimension, in either direction.
pub spec fn depends_on(requirement: Requirement, dimension: Dimension, drawing: Drawing) -> Bool {
  any links: List<Link> {
    is_chain(drawing.forest.dimensions, links, requirement.from, requirement.to)
      and any link in links { link.dimension == dimension }
  }
}

// A length is within the bounds exactly when, once the drawing is changed to it, every good part
// satisfies every requirement that depends on the dimension. That's the length as it's written, so
// for a half dimension it's the whole diameter.
pub proof fn bounds_hold_just_the_lengths_that_work(
  drawing: Drawing,
  resize: Resize,
  resized: Drawing,
) {
  spec length = resize.after.span.nominal.units

  require resize.turns(drawing, resized)

  claim if solutions.solve(drawing, resize.before.name) returns solution {
    solution.allows(length) == every requirement in drawing.requirements {
      if depends_on(requirement, resize.before, drawing) {
        always_holds(requirement, resized.forest.dimensions)
      }
    }
  }

  claim if solutions.solve(drawing, resize.before.name) returns solution {
    solution.allows_exactly(2 * length) == solution.allows(length)
  }

  prove every requirement in drawing.requirements {
    accepts(drawing.forest, requirement, resize.before, 2 * length)
      == (not depends_on(requirement, resize.before, drawing)
        or always_holds(requirement, resized.forest.dimensions))
  } by {
    only_its_chain_counts(drawing, requirement, resize.before)
    if chain_for(drawing.forest, requirement) is some(links) {
      a_chain_stays_a_chain(drawing, resize, resized, links, requirement.from, requirement.to)
      the_sums_shift(drawing, resize, resized, links)
      the_limits_decide(resized, requirement, resize.chain(links))
    }
  }
}

proof fn only_its_chain_counts(drawing: Drawing, requirement: Requirement, dimension: Dimension) {
  spec (from, to) = (requirement.from, requirement.to)

  require is_valid_in(drawing.forest, requirement)

  claim depends_on(requirement, dimension, drawing)
    == (chain_for(drawing.forest, requirement) is some(links)
      and any link in links { link.dimension == dimension })

  prove every other: List<Link> {
    if is_chain(drawing.forest.dimensions, other, from, to) {
      chain_for(drawing.forest, requirement) is some(links) and links == other
    }
  } by {
    gaps.walk_keeps_its_datum(drawing, other, from, to)
    if chain_for(drawing.forest, requirement) is some(links) {
      there_is_only_one_chain(drawing, links, other, from, to)
    }
  }
}

spec fn Resize.chain(self, links: [Link]) -> [Link] {
  links.map(link => Link { ..link, dimension: @of(link.dimension) })
}

proof fn a_chain_stays_a_chain(
  drawing: Drawing,
  resize: Resize,
  resized: Drawing,
  links: [Link],
  from: Str,
  to: Str,
) {
  require resize.turns(drawing, resized), is_chain(drawing.forest.dimensions, links, from, to)
  claim is_chain(resized.forest.dimensions, resize.chain(links), from, to)
}

proof fn the_sums_shift(drawing: Drawing, resize: Resize, resized: Drawing, links: [Link]) {
  spec step = if resize.before.is_half { resize.change() } else { 2 * resize.change() }
  spec shift = match links.first_where(it => it.dimension == resize.before)?.direction {
    some(:forward) => step
    some(:backward) => -step
    none => 0
  }

  require resize.turns(drawing, resized), has_no_repeats(links)

  claim smallest_sum(resize.chain(links)) == smallest_sum(links) + shift
  claim largest_sum(resize.chain(links)) == largest_sum(links) + shift

  if links.size > 0 {
    the_sums_shift(drawing, resize, resized, links[..links.size - 1])
  }
}
