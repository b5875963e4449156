import ./dimensions { Direction, Span }
import ./lengths { Length }

fn link(direction: Direction, nominal: Length, over: Length, under: Length) -> Link {
  span = Span.toleranced(nominal, over, under) catch _ { panic("the test's limits are valid") }
  Link { dimension: Dimension { name: "d", from: "a", to: "b", span }, direction }
}

test "the smallest gap is the smallest opening less the largest part" {
  expect total([link(:forward, 10.5, 0.2, 0), link(:backward, 10, 0.3, 0.1)])
    == Span { nominal: 0.5, smallest: 0.2, largest: 0.8 }.exact()
}

test "an empty chain adds up to nothing" {
  expect total([]) == Span { nominal: 0, smallest: 0, largest: 0 }.exact()
}

test "only the total has to fit in a length" {
  out = link(:forward, 9_000_000_000, 0, 0)
  expect total([out, out]) is none
  expect total([out, out, out.reversed()]) == out.exact_contribution()
}
