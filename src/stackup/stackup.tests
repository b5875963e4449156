import ./parts { Sketch, make_part, step_size }

test "a drawing can be built and asked about without a file" {
  drawing = Drawing.new(
    ["floor", "rim", "tip"],
    [
      Dimension {
        name: "depth",
        from: "floor",
        to: "rim",
        span: Span.toleranced(10.5, over: 0.2, under: 0),
      },
      Dimension {
        name: "pin",
        from: "floor",
        to: "tip",
        span: Span.toleranced(10, over: 0.3, under: 0.1),
      },
    ],
  )

  found = gap(drawing, "tip", "rim")
  expect found.span.smallest == 0.2 and found.span.largest == 0.8
  expect not found.fit().can_overlap
  expect report(found, Scale { unit: :millimetre, places: 1 }).contains("-10.3")
}

test "requirements can be added, checked and solved for without a file" {
  span = Span.toleranced(10, over: 0.3, under: 0.1)
  var drawing = Drawing.new(["a", "b"], [Dimension { name: "pin", from: "a", to: "b", span }])
  drawing.add_requirement(Requirement { name: "reach", from: "a", to: "b", min: 9.5 })

  expect check(drawing) == [Finding { requirement: "reach", verdict: :met(span, 0.4) }]
  expect solve(drawing, "pin")
    == Solution { dimension: "pin", least: Bound { length: 9.6, requirement: "reach" }, most: none }
}

fn radius(name: Str, to: Str, diameter: Span) -> Dimension {
  Dimension { name, from: "axis", to, span: diameter, is_half: true }
}

// A shaft in a bore, with a requirement on the film between their walls.
fn bearing(bore: Span, shaft: Span, least: Length, most: Length) -> Drawing {
  var drawing = Drawing.new(
    ["axis", "outer", "inner"],
    [radius("bore", "outer", bore), radius("shaft", "inner", shaft)],
  )
  film = Requirement { name: "film", from: "inner", to: "outer", min: least, max: most }
  drawing.add_requirement(film)
  drawing
}

test "a half dimension is halved in a gap and a finding, and solved for as a whole diameter" {
  bore = Span.toleranced(20, over: 0.021, under: 0)
  drawing = bearing(bore, Span.toleranced(20, over: -0.007, under: 0.02), 0.005, 0.025)
  span = Span { nominal: 0, smallest: 0.0035, largest: 0.0205 }
  found = gap(drawing, "inner", "outer")
  expect found == Gap { from: "inner", to: "outer", links: found.links, span }
  expect found.links[1].dimension.span == bore
  expect report(found, Scale { unit: :millimetre, places: 4 })
    .contains("\nbore (half)   forward   axis   outer   10.0000   10.0000  10.0105\n")
  expect check(drawing) == [Finding { requirement: "film", verdict: :not_met(span, -0.0015) }]

  (name, least, most) = each(("bore", 20_003, 20_009), ("shaft", 19_991, 19_997))
  expect solve(drawing, name) == Solution {
    dimension: name,
    least: Bound { length: Millimetres.units(least * 1_000_000), requirement: "film" },
    most: Bound { length: Millimetres.units(most * 1_000_000), requirement: "film" },
    must_be_positive: true,
  }
}

fn picometres(count: Int) -> Span { Span.toleranced(Millimetres.units(count), over: 0, under: 0) }

test "half a picometre decides the fit and the verdict, and two halves make a whole" {
  (bore, fit, halves) =
    each((4, Fit.always_clear, 1), (3, Fit.may_touch, 0), (2, Fit.always_overlaps, -1))
  drawing = bearing(picometres(bore), picometres(3), 0, 1)
  found = gap(drawing, "inner", "outer")
  expect found.fit() == fit and found.exact_span().smallest.halves == halves
  expect (found.span.smallest < 0) == (halves < 0) and (found.span.largest > 0) == (halves > 0)

  finding = check(drawing)[0]
  expect (finding.verdict is :met(_, _)) == (halves >= 0)
  expect finding.measurement()?.margin == ExactLength { halves }
}

// Half of the hole is 1.0000000005, and the wall is 1 beyond that.
fn odd_hole() -> Drawing {
  Sheet.read("""
    units mm
    features axis edge wall
    dimension hole axis -> edge half 2.000000001 ±0
    dimension rest edge -> wall 1 ±0
    require r axis -> wall min 0 max 3
    """).drawing
}

const fine = Scale { unit: :millimetre, places: 10 }
const overlap = Span { nominal: -1, smallest: -1, largest: -1 }

test "a copy of a gap follows its new values, and the original keeps its half picometre" {
  found = gap(odd_hole(), "axis", "edge")
  expect report(found, fine).contains("edge  1.0000000005  1.0000000005  1.0000000005\n\nAlways")

  changed = Gap { ..found, span: overlap }
  expect changed.fit() == :always_overlaps
  expect report(changed, fine).contains("-1.0000000000  -1.0000000000  -1.0000000000\n\nALWAYS")
}

test "so does a copy of a finding" {
  found = check(odd_hole())[0]
  expect report_findings([found, Finding { ..found, verdict: :not_met(overlap, -1) }], fine) == """
    r: met, 2.0000000005 to 2.0000000005 mm, margin 0.9999999995
    r: FAILS, -1.0000000000 to -1.0000000000 mm, margin -1.0000000000

    """
}

test "so does a copy of a bound" {
  found = solve(odd_hole(), "rest")
  most = found.most else panic("the requirement has a max")
  expect report_solution(found, fine).ends_with("at most 1.9999999995 mm, for r\n")
  expect report_solution(Solution { ..found, most: Bound { ..most, length: -2 } }, fine) == """
    at least -1.0000000005 mm, for r
    at most -2.0000000000 mm, for r
    No length works.

    """
}

// These drawings are small, so that ties and exact fits are common. Feature n is dimensioned from
// an earlier one, unless the branches run out first.
type Corner = Int where 0 <= it < 5
type Small = Int where -3 <= it <= 3

data Branch {
  parent: Corner,
  is_backward: Bool,
  length: Small,
  is_over: Bool,
  is_under: Bool,
  is_half: Bool,
}

type Branches = List<Branch> where 1 <= it.size <= 4

// A requirement. With a `width`, `limit` is its min, and its max is that much more.
data Wish { from: Corner, to: Corner, limit: Small, is_min: Bool, width: Corner? }
type Wishes = List<Wish> where it.size <= 5
data Limit { requirement: Text, from: Corner, to: Corner, value: Int, is_min: Bool }

fn sketch(branches: [Branch]) -> List<Sketch> {
  List.filled_by(branches.size, at => {
    branch = branches[at]
    (near, far) = (branch.parent % (at + 1), at + 1)
    Sketch {
      from: if branch.is_backward { far } else { near },
      to: if branch.is_backward { near } else { far },
      length: branch.length,
      over: if branch.is_over { 2 } else { 0 },
      under: if branch.is_under { 1 } else { 0 },
      is_half: branch.is_half,
    }
  })
}

fn written(steps: Int, step: Int) -> Text { "{Millimetres.units(steps * step)}" }

// Returns the drawing, and its requirements' limits for the model.
fn draw(sketches: [Sketch], wishes: [Wish], step: Int) -> (Drawing, List<Limit>) {
  var text = "units mm\nfeatures 0 1 2 3 4", limits = List<Limit>()
  for at, it in sketches {
    text.add("\ndimension d{at} {it.from} -> {it.to} {if it.is_half { "half" } else { "" }}")
    text.add(" {written(it.length, step)} +{written(it.over, step)} -{written(it.under, step)}")
  }

  for at, wish in wishes.filter(wish => wish.from != wish.to) {
    is_min = wish.is_min or wish.width is not none
    first = Limit { requirement: "r{at}", from: wish.from, to: wish.to, value: wish.limit, is_min }
    text.add("\nrequire r{at} {wish.from} -> {wish.to} {if is_min { "min" } else { "max" }}")
    text.add(" {written(wish.limit, step)}")
    limits.push(first)
    if wish.width is some(width) {
      text.add(" max {written(wish.limit + width, step)}")
      limits.push(Limit { ..first, value: wish.limit + width, is_min: false })
    }
  }

  (Sheet.read(text).drawing, limits)
}

// Returns how many half steps inside the limit the worst part is, or none if parts don't fix that
// gap.
fn worst_margin(sketches: [Sketch], limit: Limit) -> Int? {
  var margins = List<Int>()
  for choice in 0..1 << sketches.size {
    measured = try make_part(sketches, limit.from, choice)[limit.to]
    margins.push(if limit.is_min { measured - 2 * limit.value } else { 2 * limit.value - measured })
  }

  margins.min()
}

test "findings match the parts that can be made" (
  branches: Branches,
  wishes: Wishes,
  is_fine: Bool,
) {
  (sketches, step) = (sketch(branches), step_size(is_fine))
  (drawing, limits) = draw(sketches, wishes, step)
  findings = check(drawing)
  expect findings.size == wishes.count(wish => wish.from != wish.to)
  for at, finding in findings {
    expect finding.requirement == "r{at}"
    own = limits.filter(limit => limit.requirement == finding.requirement)
    worst = own.filter_map(limit => worst_margin(sketches, limit)).min().map(n => n * step)
    expect finding.measurement()?.margin == worst.map(halves => ExactLength { halves })
    expect match finding.verdict {
      :met(_, margin) => worst is some(n) and n >= 0 and margin.units == n.floor_div(2)
      :not_met(_, margin) => worst is some(n) and n < 0 and margin.units == n.floor_div(2)
      :unconnected => worst is none
    }
  }
}

// Returns the lengths that meet the limit, of all from -100 to 100 half steps. No bound is as far
// out as those. To try half steps, it makes the parts at twice the size.
fn lengths_that_meet(sketches: [Sketch], index: Size, limit: Limit) -> List<Int> {
  var resized = sketches.map(it => {
    Sketch { ..it, length: 2 * it.length, over: 2 * it.over, under: 2 * it.under }
  })

  var working = List<Int>()
  doubled = Limit { ..limit, value: 2 * limit.value }
  for length in -100..=100 {
    resized[index].length = length
    if worst_margin(resized, doubled) is some(margin) and margin >= 0 { working.push(length) }
  }

  working
}

fn bound_at(halves: Int, rounded: Int, limit: Limit) -> Bound {
  Bound {
    length: Millimetres.units(rounded),
    requirement: limit.requirement,
    unrounded: if halves == 2 * rounded { none } else { ExactLength { halves } },
  }
}

test "bounds match trying every length" (
  branches: Branches,
  wishes: Wishes,
  pick: Corner,
  is_fine: Bool,
) {
  (sketches, step) = (sketch(branches), step_size(is_fine))
  (drawing, limits) = draw(sketches, wishes, step)
  index = pick % sketches.size
  var least: Bound? = none, most: Bound? = none, low = -100 * step, high = 100 * step
  for limit in limits {
    // A limit that doesn't depend on the dimension is met by no length, or by all.
    working = lengths_that_meet(sketches, index, limit).map(length => length * step)
    shortest = working.first() else continue
    longest = working[working.size - 1]
    if shortest > low {
      low = shortest
      least = bound_at(low, low.ceil_div(2), limit)
    }

    if longest < high {
      high = longest
      most = bound_at(high, high.floor_div(2), limit)
    }
  }

  var unconnected = List<Text>()
  for limit in limits {
    if worst_margin(sketches, limit) is none { unconnected.push_unique(limit.requirement) }
  }

  must_be_positive = sketches[index].is_half and sketches[index].length > 0
  expect solve(drawing, "d{index}")
    == Solution { dimension: "d{index}", least, most, unconnected, must_be_positive }
}
