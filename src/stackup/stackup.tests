// Uses the library as a caller would, through its interface alone.

fn radius(name: Str, to: Str, diameter: Span) -> Dimension {
  Dimension { name, from: "axis", to, span: diameter, is_half: true }
}

// A shaft in a bore, with a requirement on the film between their walls.
fn bearing(bore: Span, shaft: Span, least: Length, most: Length) -> Drawing {
  var drawing = Drawing.new(
    ["axis", "outer", "inner"],
    [radius("bore", "outer", bore), radius("shaft", "inner", shaft)],
  )
  film = Requirement { name: "film", from: "inner", to: "outer", min: least, max: most }
  drawing.add_requirement(film)
  drawing
}

fn picometres(count: Int) -> Span { Span.toleranced(Millimetres.units(count), over: 0, under: 0) }

// Half of the hole is 1.0000000005, and the wall is 1 beyond that.
fn odd_hole() -> Drawing {
  Sheet.read("""
    units mm
    features axis edge wall
    dimension hole axis -> edge half 2.000000001 ±0
    dimension rest edge -> wall 1 ±0
    require r axis -> wall min 0 max 3
    """).drawing
}

const fine = Scale { unit: :millimetre, places: 10 }
const overlap = Span { nominal: -1, smallest: -1, largest: -1 }

test "a drawing can be built and asked about without a file" {
  drawing = Drawing.new(
    ["floor", "rim", "tip"],
    [
      Dimension {
        name: "depth",
        from: "floor",
        to: "rim",
        span: Span.toleranced(10.5, over: 0.2, under: 0),
      },
      Dimension {
        name: "pin",
        from: "floor",
        to: "tip",
        span: Span.toleranced(10, over: 0.3, under: 0.1),
      },
    ],
  )

  found = gap(drawing, "tip", "rim")
  expect found.span.smallest == 0.2 and found.span.largest == 0.8
  expect not found.fit().can_overlap
  expect report(found, Scale { unit: :millimetre, places: 1 }).contains("-10.3")
}

test "requirements can be added, checked and solved for without a file" {
  span = Span.toleranced(10, over: 0.3, under: 0.1)
  var drawing = Drawing.new(["a", "b"], [Dimension { name: "pin", from: "a", to: "b", span }])
  drawing.add_requirement(Requirement { name: "reach", from: "a", to: "b", min: 9.5 })

  expect check(drawing) == [Finding { requirement: "reach", verdict: :met(span, 0.4) }]
  expect solve(drawing, "pin")
    == Solution { dimension: "pin", least: Bound { length: 9.6, requirement: "reach" }, most: none }
}

test "a half dimension is halved in a gap and a finding, and solved for as a whole diameter" {
  bore = Span.toleranced(20, over: 0.021, under: 0)
  drawing = bearing(bore, Span.toleranced(20, over: -0.007, under: 0.02), 0.005, 0.025)
  span = Span { nominal: 0, smallest: 0.0035, largest: 0.0205 }
  found = gap(drawing, "inner", "outer")
  expect found == Gap { from: "inner", to: "outer", links: found.links, span }
  expect found.links[1].dimension.span == bore
  expect report(found, Scale { unit: :millimetre, places: 4 })
    .contains("\nbore (half)   forward   axis   outer   10.0000   10.0000  10.0105\n")
  expect check(drawing) == [Finding { requirement: "film", verdict: :not_met(span, -0.0015) }]

  (name, least, most) = each(("bore", 20_003, 20_009), ("shaft", 19_991, 19_997))
  expect solve(drawing, name) == Solution {
    dimension: name,
    least: Bound { length: Millimetres.units(least * 1_000_000), requirement: "film" },
    most: Bound { length: Millimetres.units(most * 1_000_000), requirement: "film" },
    must_be_positive: true,
  }
}

test "half a picometre decides the fit and the verdict, and two halves make a whole" {
  (bore, fit, halves) =
    each((4, Fit.always_clear, 1), (3, Fit.may_touch, 0), (2, Fit.always_overlaps, -1))
  drawing = bearing(picometres(bore), picometres(3), 0, 1)
  found = gap(drawing, "inner", "outer")
  expect found.fit() == fit and found.exact_span().smallest.halves == halves
  expect (found.span.smallest < 0) == (halves < 0) and (found.span.largest > 0) == (halves > 0)

  finding = check(drawing)[0]
  expect (finding.verdict is :met(_, _)) == (halves >= 0)
  expect finding.measurement()?.margin == ExactLength { halves }
}

test "a copy of a gap follows its new values, and the original keeps its half picometre" {
  found = gap(odd_hole(), "axis", "edge")
  expect report(found, fine).contains("edge  1.0000000005  1.0000000005  1.0000000005\n\nAlways")

  changed = Gap { ..found, span: overlap }
  expect changed.fit() == :always_overlaps
  expect report(changed, fine).contains("-1.0000000000  -1.0000000000  -1.0000000000\n\nALWAYS")
}

test "a copy of a finding follows its new verdict, and the original keeps its half picometre" {
  found = check(odd_hole())[0]
  expect report_findings([found, Finding { ..found, verdict: :not_met(overlap, -1) }], fine) == """
    r: met, 2.0000000005 to 2.0000000005 mm, margin 0.9999999995
    r: FAILS, -1.0000000000 to -1.0000000000 mm, margin -1.0000000000

    """
}

test "a copy of a bound follows its new length, and the original keeps its half picometre" {
  found = solve(odd_hole(), "rest")
  most = found.most else panic("the requirement has a max")
  expect report_solution(found, fine).ends_with("at most 1.9999999995 mm, for r\n")
  expect report_solution(Solution { ..found, most: Bound { ..most, length: -2 } }, fine) == """
    at least -1.0000000005 mm, for r
    at most -2.0000000000 mm, for r
    No length works.

    """
}
