test "a drawing can be built and asked about without a file" {
  drawing = Drawing.new(
    ["floor", "rim", "tip"],
    [
      Dimension {
        name: "depth",
        from: "floor",
        to: "rim",
        span: Span.toleranced(10.5, over: 0.2, under: 0),
      },
      Dimension {
        name: "pin",
        from: "floor",
        to: "tip",
        span: Span.toleranced(10, over: 0.3, under: 0.1),
      },
    ],
  )

  found = gap(drawing, "tip", "rim")
  expect found.span.smallest == 0.2 and found.span.largest == 0.8
  expect not found.fit().can_overlap
  expect report(found, Scale { unit: :millimetre, places: 1 }).contains("-10.3")
}

test "requirements can be added, checked and solved for without a file" {
  span = Span.toleranced(10, over: 0.3, under: 0.1)
  var drawing = Drawing.new(["a", "b"], [Dimension { name: "pin", from: "a", to: "b", span }])
  drawing.add_requirement(Requirement { name: "reach", from: "a", to: "b", min: 9.5 })

  expect check(drawing) == [Finding { requirement: "reach", verdict: :met(span, 0.4) }]
  expect solve(drawing, "pin")
    == Solution { dimension: "pin", least: Bound { length: 9.6, requirement: "reach" }, most: none }
}
