test "each unit converts exactly" {
  expect Unit.micrometre.length(12.5) == 0.0125
  expect Unit.millimetre.length(-0.000000001) == -0.000000001
  expect Unit.centimetre.length(2.54) == 25.4
  expect Unit.metre.length(1.5) == 1500
  expect Unit.thou.length(5) == 0.127
  expect Unit.inch.length(0.0078125) == 0.1984375
}

test "a length that can't be held exactly is refused" {
  expect Unit.inch.length(0.000000001) is none
  expect Unit.micrometre.length(0.0000001) is none
  expect Unit.metre.length(9_000_000) == 9_000_000_000
  expect Unit.metre.length(-9_000_000.000000001) is none
  expect Unit.metre.length(9_000_000_000) is none
}

test "units are found by their symbols" {
  unit = each(Unit.all)
  expect Unit.from_symbol(unit.symbol) == unit
  expect Unit.from_symbol("MM") is none
}

fn bracket(length: Length, unit: Unit, places: Places) -> Text {
  scale = Scale { unit, places }
  "{scale.round_down(length)} {scale.round_up(length)}"
}

test "limits are rounded outward" {
  expect bracket(-0.000000001, :millimetre, 3) == "-0.001 0.000"
  expect bracket(0.000000001, :millimetre, 3) == "0.000 0.001"
  expect bracket(-10.3, :millimetre, 0) == "-11 -10"
  expect bracket(1, :inch, 4) == "0.0393 0.0394"
  expect bracket(-25.4, :inch, 2) == "-1.00 -1.00"
  expect bracket(9_000_000_000, :micrometre, 12)
    == "9000000000000.000000000000 9000000000000.000000000000"
}

test "the text of a rounded limit still encloses the length" (length: Length, places: Places) {
  scale = Scale { unit: :millimetre, places }
  low = Millimetres.read("{scale.round_down(length)}") else panic("a figure is a number")
  high = Millimetres.read("{scale.round_up(length)}") else panic("a figure is a number")
  expect low <= length <= high
  expect scale.is_exact(length) == (low == length)
}

test "half a picometre is shown exactly, or rounded as any other length is" {
  (halves, places, expected) = each(
    (1, 10, "0.0000000005 0.0000000005 0.0000000005"),
    (1, 9, "0.000000000 0.000000000 0.000000001"),
    (-1, 3, "-0.001 0.000 0.000"),
    (-3, 9, "-0.000000002 -0.000000002 -0.000000001"),
    (1_000_001, 3, "0.000 0.001 0.001"),
  )
  (length, scale) = (ExactLength { halves }, Scale { unit: :millimetre, places })
  expect "{length.round_down(scale)} {length.round_to_nearest(scale)} {length.round_up(scale)}"
    == expected
  expect length.needs_rounding(scale) == (places < 10)
}

test "an exact length reaches 9,000 km, and not half a picometre further" {
  sign = each(1, -1)
  longest = exact(Millimetres(sign * 9_000_000_000))
  expect from_halves(longest.halves) == longest
  expect from_halves(longest.halves + sign) is none

  nearly = ExactLength { halves: longest.halves - sign }
  expect nearly.to_length(:up) == Millimetres(sign * 9_000_000_000)
  expect nearly.to_length(:down).abs() == 8_999_999_999.999999999
}
