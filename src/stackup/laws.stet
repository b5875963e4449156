// What a gap means for real parts. These are only proofs, and none of this is built.
import ./chains { is_chain, is_walk, largest_sum, smallest_sum }
import ./dimensions { Dimension, Link, Span }
import ./drawings { Drawing }
import ./forests { Forest }
import ./gaps

// A part as it was made: where each feature really is, in picometres.
pub spec data Part { positions: SpecMap<Text, Int> }

pub spec fn Part.distance(self, from: Str, to: Str) -> Int {
  (@positions.get(to) else 0) - (@positions.get(from) else 0)
}

pub spec fn Part.meets(self, dimensions: [Dimension]) -> Bool {
  every dimension in dimensions {
    is_within(@distance(dimension.from, dimension.to), dimension.span)
  }
}

pub spec fn is_within(picometres: Int, span: Span) -> Bool {
  span.smallest.units <= picometres <= span.largest.units
}

// No part that's made within its tolerances has a gap outside the limits that are given.
pub proof fn every_good_part_is_covered(drawing: Drawing, from: Str, to: Str, made: Part) {
  require made.meets(drawing.forest.dimensions)
  claim if gaps.gap(drawing, from, to) returns gap { is_within(made.distance(from, to), gap.span) }

  if gaps.gap(drawing, from, to) returns gap {
    walk_is_covered(drawing.forest.dimensions, gap.links, from, to, made)
  }
}

proof fn walk_is_covered(dimensions: [Dimension], links: [Link], from: Str, to: Str, made: Part) {
  require made.meets(dimensions), is_walk(dimensions, links, from, to)
  claim smallest_sum(links) <= made.distance(from, to) <= largest_sum(links)

  if links.last() is some(last) {
    walk_is_covered(dimensions, links[..links.size - 1], from, last.from(), made)
  }
}

// A drawing that's accepted has no two different chains between the same features.
pub proof fn there_is_only_one_chain(drawing: Drawing, a: [Link], b: [Link], from: Str, to: Str) {
  require is_chain(drawing.forest.dimensions, a, from, to)
  require is_chain(drawing.forest.dimensions, b, from, to)
  claim a == b

  // A chain climbs toward the datum and then descends. There's only one way up from a feature, and
  // one way down to it, so two chains that both start up or both end down share that link.
  forest = drawing.forest
  if starts_up(forest, a) and starts_up(forest, b) {
    prove a[0] == b[0]
    there_is_only_one_chain(drawing, a[1..], b[1..], a[0].to(), to)
  } else if ends_down(forest, a) and ends_down(forest, b) {
    prove a[a.size - 1] == b[b.size - 1]
    there_is_only_one_chain(drawing, a[..a.size - 1], b[..b.size - 1], from, a[a.size - 1].from())
  } else {
    // Otherwise one of them only descends and one only climbs, so both are empty.
    cannot_turn_up(drawing, a, from, to)
    cannot_turn_up(drawing, b, from, to)
  }
}

proof fn cannot_turn_up(drawing: Drawing, links: [Link], from: Str, to: Str) {
  require is_chain(drawing.forest.dimensions, links, from, to)

  spec forest = drawing.forest
  spec descent = forest.depth(to) - forest.depth(from)

  claim -links.size <= descent <= links.size
  claim if not starts_up(forest, links) { descent == links.size }
  claim if not ends_down(forest, links) { descent == -links.size }
  claim if links.size > 0 { starts_up(forest, links) or ends_down(forest, links) }

  if links.last() is some(last) {
    before = links[..links.size - 1]
    cannot_turn_up(drawing, before, from, last.from())
    prove forest.uses(last.dimension)
    prove leads_down(forest, last) != leads_down(forest, last.reversed())
    prove if ends_down(forest, before) { leads_down(forest, last) }
  }
}

// The link is the one that locates the feature it arrives at.
spec fn leads_down(forest: Forest, link: Link) -> Bool {
  forest.locations.get(link.to()) is some(location) and location.via == link
}

spec fn starts_up(forest: Forest, links: [Link]) -> Bool {
  links.first() is some(first) and leads_down(forest, first.reversed())
}

spec fn ends_down(forest: Forest, links: [Link]) -> Bool {
  links.last() is some(last) and leads_down(forest, last)
}
