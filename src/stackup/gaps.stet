// The worst-case gap between two features of a drawing.
import ./chains { adds_up_to, has_no_halves, is_chain, is_walk, total_fits }
import ./dimensions { ExactSpan, Link, Span }
import ./drawings { Drawing }

// `span` is how much further along the axis `to` lies than `from`, so a negative value is an
// overlap. `links` is the chain that leads from the one to the other. stackup.stet explains
// `unrounded`.
pub data Gap { from: Text, to: Text, links: List<Link>, span: Span, unrounded: ExactSpan? = none }

// Returns the span to half a picometre.
pub fn Gap.exact_span(self) -> ExactSpan {
  // This holds for every Gap, even one that a caller has built or changed.
  claim result.to_span() == @span

  if @unrounded is some(exact) and exact.to_span() == @span { exact } else { @span.exact() }
}

// Why a question has no answer.
pub type NoGap = unknown_feature(Text) | unconnected(from: Text, to: Text) | too_long

pub NoGap is Shown {
  fn text(self) -> Text {
    match self {
      :unknown_feature(feature) => "the drawing has no feature named '{feature}'"
      :unconnected(from, to) => "no chain of dimensions connects '{from}' to '{to}'"
      :too_long => "the gap is beyond 9,000 km, which is the longest length that can be held"
    }
  }
}

pub fn gap(drawing: Drawing, from: Str, to: Str) -> Gap {
  spec dimensions = drawing.forest.dimensions

  claim never panics
  claim terminates
  claim if succeeds {
    result.from == from
      and result.to == to
      and is_chain(dimensions, result.links, from, to)
      and adds_up_to(result.links, result.exact_span())
  }

  // Without a half dimension, `span` is the exact answer.
  claim if succeeds and has_no_halves(dimensions) { result.unrounded is none }

  // An answer is only withheld for the reason that's given.
  claim (fails :unknown_feature(_)) == not (drawing.forest.has(from) and drawing.forest.has(to))
  claim if fails :unconnected(_, _) {
    every links: List<Link> { not is_walk(dimensions, links, from, to) }
  }

  claim if fails :too_long {
    drawing.forest.chain(from, to) is some(links) and not total_fits(links)
  }

  if not drawing.forest.has(from) { fail NoGap.unknown_feature(from) }
  if not drawing.forest.has(to) { fail NoGap.unknown_feature(to) }
  prove every links: List<Link> {
    if is_walk(dimensions, links, from, to) { drawing.forest.share_a_datum(from, to) }
  } by {
    walk_keeps_its_datum(drawing, links, from, to)
  }

  links = drawing.forest.chain(from, to) else fail NoGap.unconnected(from, to)
  proof chains.sums_are_whole(links)
  span = chains.total(links) else fail NoGap.too_long
  Gap {
    from,
    to,
    links,
    span: span.to_span(),
    unrounded: if span.is_whole() { none } else { span },
  }
}

internal proof fn walk_keeps_its_datum(drawing: Drawing, links: [Link], from: Str, to: Str) {
  require drawing.forest.has(from), is_walk(drawing.forest.dimensions, links, from, to)
  claim drawing.forest.share_a_datum(from, to)

  if links.last() is some(last) {
    walk_keeps_its_datum(drawing, links[..links.size - 1], from, last.from())
  }
}

pub table Fit     | can_overlap: Bool {
  always_clear    | false
  may_touch       | false
  may_overlap     | true
  always_overlaps | true
}

// Judges the exact limits, so it doesn't depend on how they're rounded for display.
pub fn Gap.fit(self) -> Fit {
  claim result.can_overlap == (@exact_span().smallest.halves < 0)
  claim (result is :always_clear) == (@exact_span().smallest.halves > 0)
  claim (result is :always_overlaps) == (@exact_span().largest.halves < 0)

  // A gap whose smallest value is negative is never called clear, whoever made it.
  claim result.can_overlap == (@span.smallest < 0)

  span = @exact_span()
  if span.smallest.halves > 0 { return :always_clear }
  if span.smallest.halves == 0 { return :may_touch }
  if span.largest.halves >= 0 { :may_overlap } else { :always_overlaps }
}
