// What a gap means for real parts. These are only proofs, and none of this is built.
import ./chains { is_walk, largest_sum, smallest_sum }
import ./dimensions { Dimension, Link, Span }
import ./drawings { Drawing }
import ./gaps

// A part as it was made: where each feature really is, in picometres.
pub spec data Part { positions: SpecMap<Text, Int> }

pub spec fn Part.distance(self, from: Str, to: Str) -> Int {
  (@positions.get(to) else 0) - (@positions.get(from) else 0)
}

pub spec fn Part.meets(self, dimensions: [Dimension]) -> Bool {
  every dimension in dimensions {
    is_within(@distance(dimension.from, dimension.to), dimension.span)
  }
}

pub spec fn is_within(picometres: Int, span: Span) -> Bool {
  span.smallest.units <= picometres <= span.largest.units
}

// No part that's made within its tolerances has a gap outside the limits that are given.
pub proof fn every_good_part_is_covered(drawing: Drawing, from: Str, to: Str, made: Part) {
  require made.meets(drawing.forest.dimensions)
  claim if gaps.gap(drawing, from, to) returns gap { is_within(made.distance(from, to), gap.span) }

  if gaps.gap(drawing, from, to) returns gap {
    walk_is_covered(drawing.forest.dimensions, gap.links, from, to, made)
  }
}

proof fn walk_is_covered(dimensions: [Dimension], links: [Link], from: Str, to: Str, made: Part) {
  require made.meets(dimensions), is_walk(dimensions, links, from, to)
  claim smallest_sum(links) <= made.distance(from, to) <= largest_sum(links)

  if links.last() is some(last) {
    walk_is_covered(dimensions, links[..links.size - 1], from, last.from(), made)
  }
}
