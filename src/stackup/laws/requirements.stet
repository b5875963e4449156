// A requirement is met exactly when every good part satisfies it, and it changes no gap.
part of laws

// Every part that's made within its tolerances satisfies the requirement.
pub spec fn always_holds(requirement: Requirement, dimensions: [Dimension]) -> Bool {
  every made: Part {
    if made.meets(dimensions) {
      requirement.allows(made.distance(requirement.from, requirement.to))
    }
  }
}

// A requirement is called met exactly when every good part satisfies it.
pub proof fn met_means_every_good_part(drawing: Drawing, at: Int) {
  require 0 <= at < drawing.requirements.size

  spec requirement = drawing.requirements[at]

  claim if checks.check(drawing) returns findings {
    (findings[at].verdict is :met(_, _)) == always_holds(requirement, drawing.forest.dimensions)
  }

  if chain_for(drawing.forest, requirement) is some(links) {
    the_limits_decide(drawing, requirement, links)
  } else {
    nothing_holds_a_loose_gap(drawing, requirement)
  }
}

// Drawings that differ only in their requirements have the same gaps.
pub proof fn requirements_change_no_gap(a: Drawing, b: Drawing, from: Str, to: Str) {
  require identical(a.forest, b.forest)
  claim if gaps.gap(a, from, to) returns gap { gaps.gap(b, from, to) returns same and same == gap }
  claim if gaps.gap(a, from, to) fails why { gaps.gap(b, from, to) fails same and same == why }
}

// Why the limits decide a connected requirement

proof fn the_limits_decide(drawing: Drawing, requirement: Requirement, links: [Link]) {
  spec dimensions = drawing.forest.dimensions
  spec (from, to) = (requirement.from, requirement.to)

  require is_chain(dimensions, links, from, to)

  claim always_holds(requirement, dimensions)
    == requirement.allows_all(smallest_sum(links), largest_sum(links))

  prove every made: Part {
    if made.meets(dimensions) {
      smallest_sum(links) <= made.distance(from, to) <= largest_sum(links)
    }
  } by {
    walk_is_covered(dimensions, links, from, to, made)
  }

  worst_part_exists(drawing, WorstCase { links, stretched: :backward }, from, to)
  worst_part_exists(drawing, WorstCase { links, stretched: :forward }, from, to)
}

// Why an unconnected one is never met

// If no chain joins its ends, a good part can have any gap at all, so some part breaks it.
proof fn nothing_holds_a_loose_gap(drawing: Drawing, requirement: Requirement) {
  spec forest = drawing.forest
  spec (from, to) = (requirement.from, requirement.to)

  require is_valid_in(forest, requirement), not forest.share_a_datum(from, to)

  claim not always_holds(requirement, forest.dimensions)

  worst = WorstCase { links: [], stretched: :forward }
  good = Part { positions: worst.place(forest, forest.locations.keys()) }
  placing_makes_the_worst_case(drawing, worst, good)

  // No limit is as far out as this.
  beyond = if requirement.max is none { -(10.power(20)) } else { 10.power(20) }
  bad = good.slide(forest, forest.locations.keys(), to, beyond - good.distance(from, to))
  prove every dimension in forest.dimensions {
    bad.distance(dimension.from, dimension.to) == good.distance(dimension.from, dimension.to)
  } by {
    prove forest.uses(dimension)
    prove forest.share_a_datum(dimension.from, dimension.to)
  }

  prove bad.meets(forest.dimensions) and bad.distance(from, to) == beyond
}

// Returns the part with all that's connected to `moved` slid along the axis.
spec fn Part.slide(self, forest: Forest, features: [Text], moved: Str, shift: Int) -> Part {
  claim every feature in features {
    result.position(feature)
      == @position(feature) + if forest.share_a_datum(feature, moved) { shift } else { 0 }
  }

  last = features.last() else return self
  halves = @position(last) + if forest.share_a_datum(last, moved) { shift } else { 0 }
  rest = @slide(forest, features[..features.size - 1], moved, shift)
  Part { positions: rest.positions.with_entry(last, Position { halves }) }
}
