test "each unit converts exactly" {
  expect Unit.micrometre.length(12.5) == 0.0125
  expect Unit.millimetre.length(-0.000000001) == -0.000000001
  expect Unit.centimetre.length(2.54) == 25.4
  expect Unit.metre.length(1.5) == 1500
  expect Unit.thou.length(5) == 0.127
  expect Unit.inch.length(0.0078125) == 0.1984375
}

test "a length that can't be held exactly is refused" {
  expect Unit.inch.length(0.000000001) is none
  expect Unit.micrometre.length(0.0000001) is none
  expect Unit.metre.length(9_000_000) == 9_000_000_000
  expect Unit.metre.length(-9_000_000.000000001) is none
  expect Unit.metre.length(9_000_000_000) is none
}

test "units are found by their symbols" {
  unit = each(Unit.all)
  expect Unit.from_symbol(unit.symbol) == unit
  expect Unit.from_symbol("MM") is none
}

fn bracket(length: Length, unit: Unit, places: Places) -> Text {
  scale = Scale { unit, places }
  "{scale.round_down(length)} {scale.round_up(length)}"
}

test "limits are rounded outward" {
  expect bracket(-0.000000001, :millimetre, 3) == "-0.001 0.000"
  expect bracket(0.000000001, :millimetre, 3) == "0.000 0.001"
  expect bracket(-10.3, :millimetre, 0) == "-11 -10"
  expect bracket(1, :inch, 4) == "0.0393 0.0394"
  expect bracket(-25.4, :inch, 2) == "-1.00 -1.00"
  expect bracket(9_000_000_000, :micrometre, 12)
    == "9000000000000.000000000000 9000000000000.000000000000"
}

test "the text of a rounded limit still encloses the length" (length: Length, places: Places) {
  scale = Scale { unit: :millimetre, places }
  low = Millimetres.read("{scale.round_down(length)}") else panic("a figure is a number")
  high = Millimetres.read("{scale.round_up(length)}") else panic("a figure is a number")
  expect low <= length <= high
  expect scale.is_exact(length) == (low == length)
}
