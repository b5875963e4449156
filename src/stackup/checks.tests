import ./parts { step_size }
import ./samples { Branches, Wishes, draw, pocket, sketch, worst_margin }
import ./sheets { Sheet }
import ./stackup

fn verdict_on(words: Str) -> Verdict {
  check(Sheet.read("{pocket}require r {words}").drawing)[0].verdict
}

test "the margin is to the nearer limit, and a picometre decides the verdict" {
  gap = Span { nominal: 0.5, smallest: 0.2, largest: 0.8 }
  expect verdict_on("tip -> rim min 0.1 max 1") == :met(gap, 0.1)
  expect verdict_on("tip -> rim min -1 max 1") == :met(gap, 0.2)
  expect verdict_on("tip -> rim {each("min 0.2", "max 0.8", "min 0.2 max 0.8")}") == :met(gap, 0)
  expect verdict_on("tip -> rim {each("min 0.200000001", "min 0 max 0.799999999")}")
    == :not_met(gap, -0.000000001)
  expect verdict_on("tip -> rim min 0.3 max 0.5") == :not_met(gap, -0.3)
}

test "an overlap can be required" {
  expect verdict_on("rim -> tip max -0.15") is :met(_, margin) and margin == 0.05
}

test "each requirement has a finding, in order, and none connects its ends" {
  text = "{pocket}require z tip -> loose min 0\nrequire a loose -> rim max 0"
  expect check(Sheet.read(text).drawing) == [
    Finding { requirement: "z", verdict: :unconnected },
    Finding { requirement: "a", verdict: :unconnected },
  ]
}

test "a gap or a margin that's too long is refused, but the farther limit may be any way off" {
  expect verdict_on("floor -> far min 0") is :met(_, margin) and margin == 9_000_000_000
  expect verdict_on("floor -> far {each("min", "max")} -0.000000001") fails TooLong {
    requirement: "r",
    quantity: :margin,
  }

  expect verdict_on("floor -> far min -9e9 max 9e9") is :met(_, nearer) and nearer == 0

  text = "{pocket}dimension more far -> loose 1 ±0\nrequire r floor -> loose min 9e9"
  expect check(Sheet.read(text).drawing) fails TooLong { requirement: "r", quantity: :gap }
}

test "findings match the parts that can be made" (
  branches: Branches,
  wishes: Wishes,
  is_fine: Bool,
) {
  (sketches, step) = (sketch(branches), step_size(is_fine))
  (drawing, limits) = draw(sketches, wishes, step)
  findings = stackup.check(drawing)
  expect findings.size == wishes.count(wish => wish.from != wish.to)
  for at, finding in findings {
    expect finding.requirement == "r{at}"
    own = limits.filter(limit => limit.requirement == finding.requirement)
    worst = own.filter_map(limit => worst_margin(sketches, limit)).min().map(n => n * step)
    expect finding.measurement()?.margin == worst.map(halves => ExactLength { halves })
    expect match finding.verdict {
      :met(_, margin) => worst is some(n) and n >= 0 and margin.units == n.floor_div(2)
      :not_met(_, margin) => worst is some(n) and n < 0 and margin.units == n.floor_div(2)
      :unconnected => worst is none
    }
  }
}
