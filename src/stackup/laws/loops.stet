// An accepted drawing has no loop, and a rejection names the dimensions that make one.
part of laws

// A drawing that's accepted has no two different chains between the same features.
pub proof fn there_is_only_one_chain(drawing: Drawing, a: [Link], b: [Link], from: Str, to: Str) {
  require is_chain(drawing.forest.dimensions, a, from, to)
  require is_chain(drawing.forest.dimensions, b, from, to)
  claim a == b

  used_chains_agree(drawing.forest, a, b, from, to)
}

// A rejection misses no loop: of two different chains between the same features, at least one has a
// dimension that it names. So taking those out leaves no feature over-dimensioned.
pub proof fn every_loop_is_named(
  features: [Text],
  dimensions: [Dimension],
  a: [Link],
  b: [Link],
  from: Str,
  to: Str,
) {
  require is_chain(dimensions, a, from, to), is_chain(dimensions, b, from, to), a != b
  claim if Drawing.new(features, dimensions) fails :over_dimensioned(conflict) {
    any link in a + b { conflict.names().has(link.dimension.name) }
  }

  prove every forest: Forest {
    not (is_used_chain(forest, a, from, to) and is_used_chain(forest, b, from, to))
  } by {
    if is_used_chain(forest, a, from, to) and is_used_chain(forest, b, from, to) {
      used_chains_agree(forest, a, b, from, to)
    }
  }
}

// Each name in a rejection is that of a dimension whose ends are also joined without it.
pub proof fn every_named_dimension_competes(features: [Text], dimensions: [Dimension], name: Text) {
  claim if Drawing.new(features, dimensions) fails :over_dimensioned(conflict)
      and conflict.names().has(name) {
    any dimension in dimensions {
      dimension.name == name and has_a_rival(dimensions, dimension)
    }
  }

  prove every forest: Forest {
    every dimension in dimensions {
      if forest.dimensions == dimensions
          and forest.share_a_datum(dimension.from, dimension.to)
          and not forest.uses(dimension) {
        has_a_rival(dimensions, dimension)
      }
    }
  } by {
    a_spare_has_a_rival(forest, dimension)
  }
}

// Why a dimension that locates nothing is on a loop

pub spec fn has_a_rival(dimensions: [Dimension], dimension: Dimension) -> Bool {
  any rival: List<Link> {
    is_chain(dimensions, rival, dimension.from, dimension.to)
      and every link in rival { link.dimension != dimension }
  }
}

proof fn a_spare_has_a_rival(forest: Forest, dimension: Dimension) {
  require forest.share_a_datum(dimension.from, dimension.to), not forest.uses(dimension)
  claim has_a_rival(forest.dimensions, dimension)

  prove forest.chain(dimension.from, dimension.to) is some(rival)
    and is_used_chain(forest, rival, dimension.from, dimension.to)
}

// Why the dimensions that do locate features make no loop

spec fn is_used_chain(forest: Forest, links: [Link], from: Str, to: Str) -> Bool {
  is_chain(forest.dimensions, links, from, to)
    and every link in links { forest.uses(link.dimension) }
}

proof fn used_chains_agree(forest: Forest, a: [Link], b: [Link], from: Str, to: Str) {
  require is_used_chain(forest, a, from, to), is_used_chain(forest, b, from, to)
  claim a == b

  // A chain climbs toward the datum and then descends. There's only one way up from a feature, and
  // one way down to it, so two chains that both start up or both end down share that link.
  if starts_up(forest, a) and starts_up(forest, b) {
    used_chains_agree(forest, a[1..], b[1..], a[0].to(), to)
  } else if ends_down(forest, a) and ends_down(forest, b) {
    used_chains_agree(forest, a[..a.size - 1], b[..b.size - 1], from, a[a.size - 1].from())
  } else {
    // Otherwise one of them only descends and one only climbs, so both are empty.
    cannot_turn_up(forest, a, from, to)
    cannot_turn_up(forest, b, from, to)
  }
}

proof fn cannot_turn_up(forest: Forest, links: [Link], from: Str, to: Str) {
  require is_used_chain(forest, links, from, to)

  spec descent = forest.depth(to) - forest.depth(from)

  claim -links.size <= descent <= links.size
  claim if not starts_up(forest, links) { descent == links.size }
  claim if not ends_down(forest, links) { descent == -links.size }
  claim if links.size > 0 { starts_up(forest, links) or ends_down(forest, links) }

  if links.last() is some(last) {
    before = links[..links.size - 1]
    cannot_turn_up(forest, before, from, last.from())
    prove forest.uses(last.dimension)
    prove leads_down(forest, last) != leads_down(forest, last.reversed())
    prove if ends_down(forest, before) { leads_down(forest, last) }
  }
}

// The link is the one that locates the feature it arrives at.
spec fn leads_down(forest: Forest, link: Link) -> Bool {
  forest.locations.get(link.to()) is some(location) and location.via == link
}

spec fn starts_up(forest: Forest, links: [Link]) -> Bool {
  links.first() is some(first) and leads_down(forest, first.reversed())
}

spec fn ends_down(forest: Forest, links: [Link]) -> Bool {
  links.last() is some(last) and leads_down(forest, last)
}
