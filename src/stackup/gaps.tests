import ./dimensions { Dimension }
import ./lengths { Length, Millimetres }
import ./parts { Feature, Sketch, make_part, step_size }

fn dimension(from: Str, to: Str, length: Length, over: Length, under: Length) -> Dimension {
  Dimension { name: "{from}-{to}", from, to, span: Span.toleranced(length, over, under) }
}

// A pin in a pocket, both measured from the pocket's floor.
fn pocket(pin: Length) -> Drawing {
  Drawing.new(
    ["floor", "rim", "tip", "loose"],
    [
      dimension("floor", "rim", 10.5, over: 0.2, under: 0),
      dimension("floor", "tip", pin, over: 0.3, under: 0.1),
    ],
  )
}

test "a gap has its limits and each link's contribution" {
  found = gap(pocket(10), "tip", "rim")
  expect found.span == Span { nominal: 0.5, smallest: 0.2, largest: 0.8 }
  expect found.links.map(link => link.contribution()) == [
    Span { nominal: -10, smallest: -10.3, largest: -9.9 },
    Span { nominal: 10.5, smallest: 10.5, largest: 10.7 },
  ]
}

test "a picometre decides the fit" {
  expect gap(pocket(10.199999999), "tip", "rim").fit() == :always_clear
  expect gap(pocket(10.2), "tip", "rim").fit() == :may_touch
  expect gap(pocket(10.200000001), "tip", "rim").fit() == :may_overlap
  expect gap(pocket(10.8), "tip", "rim").fit() == :may_overlap
  expect gap(pocket(10.800000001), "tip", "rim").fit() == :always_overlaps
}

test "unconnected and unknown features get no answer" {
  expect gap(pocket(10), "tip", "loose") fails :unconnected("tip", "loose")
  expect gap(pocket(10), "tip", "lid") fails :unknown_feature("lid")
  expect gap(pocket(10), "lid", "lid") fails :unknown_feature("lid")
  expect "{NoGap.unconnected("a", "b")}" == "no chain of dimensions connects 'a' to 'b'"
}

test "a gap that's too long to hold is refused" {
  drawing = Drawing.new(
    ["a", "b", "c"],
    [dimension("a", "b", 9_000_000_000, 0, 0), dimension("b", "c", 0, 0.000000001, 0)],
  )
  expect gap(drawing, "a", "c") fails :too_long
}

type Sketches = List<Sketch> where it.size <= 7

test "a gap matches the extremes of the parts that can be made" (
  drawn: Sketches,
  from: Feature,
  to: Feature,
  is_fine: Bool,
) {
  step = step_size(is_fine)
  features = List.filled_by(6, feature => "{feature}")
  var kept = List<Sketch>(), dimensions = List<Dimension>()
  for index, sketch in drawn.filter(sketch => sketch.from != sketch.to) {
    span = Span.toleranced(
      Millimetres.units(sketch.length * step),
      Millimetres.units(sketch.over * step),
      Millimetres.units(sketch.under * step),
    )
    added = Dimension {
      name: "{index}",
      from: "{sketch.from}",
      to: "{sketch.to}",
      span,
      is_half: sketch.is_half,
    }

    if make_part(kept, sketch.from, 0)[sketch.to] is none {
      kept.push(sketch)
      dimensions.push(added)
    } else {
      expect Drawing.new(features, dimensions + [added]) fails :over_dimensioned(conflict)
        and conflict.dimension == added
    }
  }

  drawing = Drawing.new(features, dimensions)
  var measured = List<Int>()
  for choice in 0..1 << kept.size {
    if make_part(kept, from, choice)[to] is some(distance) { measured.push(distance) }
  }

  if measured.min() is some(least) and measured.max() is some(most) {
    found = gap(drawing, "{from}", "{to}")
    expect found.exact_span().smallest.halves == least * step
    expect found.exact_span().largest.halves == most * step
    expect found.span.smallest.units == (least * step).floor_div(2)
    expect found.span.largest.units == (most * step).ceil_div(2)
  } else {
    expect gap(drawing, "{from}", "{to}") fails :unconnected(_, _)
  }
}
