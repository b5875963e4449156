// A gap's limits cover every good part, and some good part reaches each of them.
part of laws

// No part that's made within its tolerances has a gap outside the limits that are given.
pub proof fn every_good_part_is_covered(drawing: Drawing, from: Str, to: Str, made: Part) {
  require made.meets(drawing.forest.dimensions)
  claim if gaps.gap(drawing, from, to) returns gap {
    is_within(made.distance(from, to), gap.exact_span())
      and is_within(made.distance(from, to), gap.span.exact())
  }

  if gaps.gap(drawing, from, to) returns gap {
    walk_is_covered(drawing.forest.dimensions, gap.links, from, to, made)
  }
}

// The limits are no wider than they have to be: for each, there's a good part that reaches it.
pub proof fn each_limit_is_reached(drawing: Drawing, from: Str, to: Str) {
  claim if gaps.gap(drawing, from, to) returns gap {
    any made: Part {
      made.meets(drawing.forest.dimensions)
        and made.distance(from, to) == gap.exact_span().smallest.halves
    }
  }

  claim if gaps.gap(drawing, from, to) returns gap {
    any made: Part {
      made.meets(drawing.forest.dimensions)
        and made.distance(from, to) == gap.exact_span().largest.halves
    }
  }

  if gaps.gap(drawing, from, to) returns gap {
    worst_part_exists(drawing, WorstCase { links: gap.links, stretched: :backward }, from, to)
    worst_part_exists(drawing, WorstCase { links: gap.links, stretched: :forward }, from, to)
  }
}

// Why every good part is covered

proof fn walk_is_covered(dimensions: [Dimension], links: [Link], from: Str, to: Str, made: Part) {
  require made.meets(dimensions), is_walk(dimensions, links, from, to)
  claim smallest_sum(links) <= made.distance(from, to) <= largest_sum(links)

  if links.last() is some(last) {
    walk_is_covered(dimensions, links[..links.size - 1], from, last.from(), made)
  }
}

// How to make a part that reaches a limit

// The dimensions that `links` follows in the direction `stretched` are made as long as they may be,
// and all others as short.
spec data WorstCase { links: List<Link>, stretched: Direction }

spec fn WorstCase.length(self, dimension: Dimension) -> Int {
  is_stretched = @links.has(Link { dimension, direction: @stretched })
  if is_stretched {
    dimension.distance().largest.halves
  } else {
    dimension.distance().smallest.halves
  }
}

spec fn WorstCase.travel(self, link: Link) -> Int {
  if link.direction is :forward { @length(link.dimension) } else { -@length(link.dimension) }
}

spec fn WorstCase.position(self, forest: Forest, feature: Str) -> Int {
  decreases forest.depth(feature)

  location = forest.locations.get(feature) else return 0
  link = location.via else return 0
  @position(forest, link.from()) + @travel(link)
}

spec fn WorstCase.place(self, forest: Forest, features: [Text]) -> SpecMap<Text, Position> {
  claim every feature in features { result.get(feature)?.halves == @position(forest, feature) }

  last = features.last() else return SpecMap<Text, Position>()
  position = Position { halves: @position(forest, last) }
  @place(forest, features[..features.size - 1]).with_entry(last, position)
}

spec fn WorstCase.is_made_as(self, made: Part, dimensions: [Dimension]) -> Bool {
  every dimension in dimensions {
    made.distance(dimension.from, dimension.to) == @length(dimension)
  }
}

spec fn WorstCase.limit(self, links: [Link]) -> Int {
  if @stretched is :forward { largest_sum(links) } else { smallest_sum(links) }
}

proof fn worst_part_exists(drawing: Drawing, worst: WorstCase, from: Str, to: Str) {
  spec forest = drawing.forest

  require is_chain(forest.dimensions, worst.links, from, to)

  claim any made: Part {
    made.meets(forest.dimensions) and made.distance(from, to) == worst.limit(worst.links)
  }

  made = Part { positions: worst.place(forest, forest.locations.keys()) }
  placing_makes_the_worst_case(drawing, worst, made)
  walk_reaches_its_limit(forest.dimensions, worst, made, worst.links, from, to)
}

proof fn placing_makes_the_worst_case(drawing: Drawing, worst: WorstCase, made: Part) {
  spec forest = drawing.forest

  require identical(made.positions, worst.place(forest, forest.locations.keys()))

  claim worst.is_made_as(made, forest.dimensions)

  prove every dimension in forest.dimensions {
    made.distance(dimension.from, dimension.to) == worst.length(dimension)
  } by {
    prove forest.uses(dimension)
    prove forest.has(dimension.from) and forest.has(dimension.to)
    prove worst.position(forest, dimension.to) - worst.position(forest, dimension.from)
      == worst.length(dimension)
  }
}

proof fn walk_reaches_its_limit(
  dimensions: [Dimension],
  worst: WorstCase,
  made: Part,
  links: [Link],
  from: Str,
  to: Str,
) {
  require worst.is_made_as(made, dimensions), is_walk(dimensions, links, from, to)
  require every link in links { worst.travel(link) == worst.limit([link]) }
  claim made.distance(from, to) == worst.limit(links)

  if links.last() is some(last) {
    walk_reaches_its_limit(dimensions, worst, made, links[..links.size - 1], from, last.from())
  }
}
