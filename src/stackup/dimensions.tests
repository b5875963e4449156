test "a dimension that's followed backward is negated, and its limits are swapped" {
  span = Span.toleranced(10, over: 0.3, under: 0.1)
  link = Link { dimension: Dimension { name: "d", from: "a", to: "b", span }, direction: :forward }
  expect link.from() == "a" and link.to() == "b"
  expect link.contribution() == Span { nominal: 10, smallest: 9.9, largest: 10.3 }

  back = link.reversed()
  expect back.from() == "b" and back.to() == "a"
  expect back.contribution() == Span { nominal: -10, smallest: -10.3, largest: -9.9 }
  expect back.reversed() == link
}

test "both limits may be on one side of the intended length" {
  expect Span.toleranced(20, over: -0.007, under: 0.02)
    == Span { nominal: 20, smallest: 19.98, largest: 19.993 }
}

test "limits that cross or don't fit are refused" {
  expect Span.toleranced(20, over: -0.02, under: 0.007) fails :limits_crossed
  expect Span.toleranced(9_000_000_000, over: 0.000000001, under: 0) fails :too_long
  expect Span.toleranced(-9_000_000_000, over: 0, under: 9_000_000_000) fails :too_long
}

test "a span that ends in half a picometre is rounded outward" {
  half = ExactLength { halves: each(3, -3) }
  span = ExactSpan { nominal: half, smallest: half, largest: half }
  expect not span.is_whole()
  expect span.rounded()
    == if half.halves > 0 {
      Span { nominal: 0.000000001, smallest: 0.000000001, largest: 0.000000002 }
    } else {
      Span { nominal: -0.000000001, smallest: -0.000000002, largest: -0.000000001 }
    }
}

test "a span of whole picometres isn't changed by rounding" (span: Span) {
  expect span.exact().is_whole() and span.exact().rounded() == span
}

test "a half dimension contributes half of its length and of each limit" {
  span = Span.toleranced(20, over: 0.021, under: 0.000000001)
  dimension = Dimension { name: "bore", from: "axis", to: "wall", span, is_half: true }
  link = Link { dimension, direction: :forward }
  expect link.exact_contribution().smallest.halves == 19_999_999_999
  expect link.contribution() == Span { nominal: 10, smallest: 9.999999999, largest: 10.0105 }
  expect link.reversed().contribution()
    == Span { nominal: -10, smallest: -10.0105, largest: -9.999999999 }
}
