test "a drawing can be built and asked about without a file" {
  drawing = Drawing.new(
    ["floor", "rim", "tip"],
    [
      Dimension {
        name: "depth",
        from: "floor",
        to: "rim",
        span: Span.toleranced(10.5, over: 0.2, under: 0),
      },
      Dimension {
        name: "pin",
        from: "floor",
        to: "tip",
        span: Span.toleranced(10, over: 0.3, under: 0.1),
      },
    ],
  )

  found = gap(drawing, "tip", "rim")
  expect found.span.smallest == 0.2 and found.span.largest == 0.8
  expect not found.fit().can_overlap
  expect report(found, Scale { unit: :millimetre, places: 1 }).contains("-10.3")
}
