// The bounds that `solve` gives hold just the lengths that work.
part of laws

// One of a drawing's dimensions, and what it becomes when only its intended length is changed.
pub spec data Resize { before: Dimension, after: Dimension }

pub spec fn Resize.change(self) -> Int { @after.span.nominal.units - @before.span.nominal.units }

pub spec fn Resize.of(self, dimension: Dimension) -> Dimension {
  if dimension == @before { @after } else { dimension }
}

pub spec fn Resize.turns(self, drawing: Drawing, resized: Drawing) -> Bool {
  drawing.forest.dimensions.has(@before)
    and @after == Dimension { ..@before, span: @after.span }
    and @after.span.smallest.units == @before.span.smallest.units + @change()
    and @after.span.largest.units == @before.span.largest.units + @change()
    and resized.forest.dimensions == drawing.forest.dimensions.map(it => @of(it))
}

// A chain between the requirement's ends follows the dimension, in either direction.
pub spec fn depends_on(requirement: Requirement, dimension: Dimension, drawing: Drawing) -> Bool {
  any links: List<Link> {
    is_chain(drawing.forest.dimensions, links, requirement.from, requirement.to)
      and any link in links { link.dimension == dimension }
  }
}

// A length is within the bounds exactly when, once the drawing is changed to it, every good part
// satisfies every requirement that depends on the dimension. That's the length as it's written, so
// for a half dimension it's the whole diameter.
pub proof fn bounds_hold_just_the_lengths_that_work(
  drawing: Drawing,
  resize: Resize,
  resized: Drawing,
) {
  spec length = resize.after.span.nominal.units

  require resize.turns(drawing, resized)

  claim if solutions.solve(drawing, resize.before.name) returns solution {
    solution.allows(length) == every requirement in drawing.requirements {
      if depends_on(requirement, resize.before, drawing) {
        always_holds(requirement, resized.forest.dimensions)
      }
    }
  }

  claim if solutions.solve(drawing, resize.before.name) returns solution {
    solution.allows_exactly(2 * length) == solution.allows(length)
  }

  prove every requirement in drawing.requirements {
    accepts(drawing.forest, requirement, resize.before, 2 * length)
      == (not depends_on(requirement, resize.before, drawing)
        or always_holds(requirement, resized.forest.dimensions))
  } by {
    only_its_chain_counts(drawing, requirement, resize.before)
    if chain_for(drawing.forest, requirement) is some(links) {
      a_chain_stays_a_chain(drawing, resize, resized, links, requirement.from, requirement.to)
      the_sums_shift(drawing, resize, resized, links)
      the_limits_decide(resized, requirement, resize.chain(links))
    }
  }
}

// What a new length does to a requirement's chain

proof fn only_its_chain_counts(drawing: Drawing, requirement: Requirement, dimension: Dimension) {
  spec (from, to) = (requirement.from, requirement.to)

  require is_valid_in(drawing.forest, requirement)

  claim depends_on(requirement, dimension, drawing)
    == (chain_for(drawing.forest, requirement) is some(links)
      and any link in links { link.dimension == dimension })

  prove every other: List<Link> {
    if is_chain(drawing.forest.dimensions, other, from, to) {
      chain_for(drawing.forest, requirement) is some(links) and links == other
    }
  } by {
    gaps.walk_keeps_its_datum(drawing, other, from, to)
    if chain_for(drawing.forest, requirement) is some(links) {
      there_is_only_one_chain(drawing, links, other, from, to)
    }
  }
}

spec fn Resize.chain(self, links: [Link]) -> [Link] {
  links.map(link => Link { ..link, dimension: @of(link.dimension) })
}

proof fn a_chain_stays_a_chain(
  drawing: Drawing,
  resize: Resize,
  resized: Drawing,
  links: [Link],
  from: Str,
  to: Str,
) {
  require resize.turns(drawing, resized), is_chain(drawing.forest.dimensions, links, from, to)
  claim is_chain(resized.forest.dimensions, resize.chain(links), from, to)
}

proof fn the_sums_shift(drawing: Drawing, resize: Resize, resized: Drawing, links: [Link]) {
  spec step = if resize.before.is_half { resize.change() } else { 2 * resize.change() }
  spec shift = match links.first_where(it => it.dimension == resize.before)?.direction {
    some(:forward) => step
    some(:backward) => -step
    none => 0
  }

  require resize.turns(drawing, resized), has_no_repeats(links)

  claim smallest_sum(resize.chain(links)) == smallest_sum(links) + shift
  claim largest_sum(resize.chain(links)) == largest_sum(links) + shift

  if links.size > 0 {
    the_sums_shift(drawing, resize, resized, links[..links.size - 1])
  }
}
