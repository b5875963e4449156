// What a chain of dimensions is, and what it adds up to.
import ./dimensions { Dimension, Link, ExactSpan }
import ./lengths

// The links are all from `dimensions`, and lead from one feature to the other without a break.
pub spec fn is_walk(dimensions: [Dimension], links: [Link], from: Str, to: Str) -> Bool {
  if links.size == 0 { return from == to }
  links[0].from() == from
    and links[links.size - 1].to() == to
    and (every i in 1..links.size { links[i - 1].to() == links[i].from() })
    and (every link in links { dimensions.has(link.dimension) })
}

// A chain is a walk that uses no dimension twice.
pub spec fn is_chain(dimensions: [Dimension], links: [Link], from: Str, to: Str) -> Bool {
  is_walk(dimensions, links, from, to) and has_no_repeats(links)
}

pub spec fn has_no_repeats(links: [Link]) -> Bool {
  every j in 0..links.size {
    every i in 0..j { links[i].dimension != links[j].dimension }
  }
}

// These sums are in half-picometres.
pub spec fn nominal_sum(links: [Link]) -> Int {
  links.sum(link => link.exact_contribution().nominal.halves)
}

pub spec fn smallest_sum(links: [Link]) -> Int {
  links.sum(link => link.exact_contribution().smallest.halves)
}

pub spec fn largest_sum(links: [Link]) -> Int {
  links.sum(link => link.exact_contribution().largest.halves)
}

pub spec fn adds_up_to(links: [Link], span: ExactSpan) -> Bool {
  span.nominal.halves == nominal_sum(links)
    and span.smallest.halves == smallest_sum(links)
    and span.largest.halves == largest_sum(links)
}

pub spec fn total_fits(links: [Link]) -> Bool {
  lengths.halves_fit(nominal_sum(links))
    and lengths.halves_fit(smallest_sum(links))
    and lengths.halves_fit(largest_sum(links))
}

// Returns the worst case of the links together, or none if that's too long for a Length.
pub fn total(links: [Link]) -> ExactSpan? {
  claim (result is not none) == total_fits(links)
  claim if result is some(span) { adds_up_to(links, span) }

  // The sums are wide, so that a chain may stray out of a Length's range and come back.
  var nominal: i128 = 0, smallest: i128 = 0, largest: i128 = 0
  for at, link in links {
    invariant nominal == nominal_sum(links[..at])

    // The smallest gap has every link at its smallest.
    invariant smallest == smallest_sum(links[..at])

    // The largest has every link at its largest.
    invariant largest == largest_sum(links[..at])

    span = link.exact_contribution()
    nominal += span.nominal.halves
    smallest += span.smallest.halves
    largest += span.largest.halves
  }

  ExactSpan {
    nominal: try lengths.from_halves(nominal),
    smallest: try lengths.from_halves(smallest),
    largest: try lengths.from_halves(largest),
  }
}

pub spec fn has_no_halves(dimensions: [Dimension]) -> Bool {
  every dimension in dimensions { not dimension.is_half }
}

pub spec fn has_whole_sums(links: [Link]) -> Bool {
  nominal_sum(links) % 2 == 0 and smallest_sum(links) % 2 == 0 and largest_sum(links) % 2 == 0
}

// Only a half dimension can leave half a picometre.
internal proof fn sums_are_whole(links: [Link]) {
  claim if links.all(link => not link.dimension.is_half) { has_whole_sums(links) }

  if links.size > 0 { sums_are_whole(links[..links.size - 1]) }
}
