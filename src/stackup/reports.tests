import ./lengths { Places, Unit }
import ./sheets { Sheet }

fn pocket_report(pin: Str, unit: Unit, places: Places) -> Text {
  sheet = Sheet.read("""
    units mm
    features floor rim tip
    dimension depth floor -> rim 10.5 +0.2 0
    dimension pin   floor -> tip {pin}
    """)
  report(gaps.gap(sheet.drawing, "tip", "rim"), Scale { unit, places })
}

test "a report shows each link's contribution" {
  expect pocket_report("10 +0.3 -0.1", :millimetre, 2) == """
    Gap from tip to rim, in millimetres

    dimension  followed  from   to     nominal  smallest  largest
    pin        backward  tip    floor   -10.00    -10.30    -9.90
    depth      forward   floor  rim      10.50     10.50    10.70
    total                tip    rim       0.50      0.20     0.80

    Always clear: there's a gap even in the worst case.

    """
}

test "an overlap of a picometre shows in a report in inches" {
  expect pocket_report("10.4 ±0.100000001", :inch, 3) == """
    Gap from tip to rim, in inches

    dimension  followed  from   to     nominal  smallest  largest
    pin        backward  tip    floor   -0.409    -0.414   -0.405
    depth      forward   floor  rim      0.413     0.413    0.422
    total                tip    rim      0.004    -0.001    0.016

    MAY OVERLAP: the smallest gap is negative.
    Limits are rounded outward. The total and the verdict come from the exact values.

    """
}

test "no scale changes the verdict or the sign of the smallest gap" {
  (pin, words, is_negative) = each(
    ("10.499999999 ±0", "Always clear", false),
    ("10.5 ±0", "May touch", false),
    ("10.500000001 ±0", "MAY OVERLAP", true),
    ("10.700000001 ±0", "ALWAYS OVERLAPS", true),
  )
  lines = pocket_report(pin, each(Unit.all), each(0, 3, 12)).lines().map(line => Text(line))
  expect lines[5].words().list()[4].starts_with("-") == is_negative
  expect lines[7].starts_with(words)
}

// Says whether the report on two dimensions in a row, in whole units, admits to rounding.
fn admits_rounding(first: Str, second: Str, unit: Unit) -> Bool {
  sheet = Sheet.read("""
    units mm
    features a b c
    dimension first  a -> b {first}
    dimension second b -> c {second}
    """)
  report(gaps.gap(sheet.drawing, "a", "c"), Scale { unit, places: 0 }).contains("rounded outward")
}

test "a report says that it's rounded, even if only one column of the links is" {
  // In each pair the halves cancel, so the total is exact.
  expect admits_rounding("1.5 +0.5 -0.5", "2.5 +0.5 -0.5", :millimetre)
  expect admits_rounding("1 +1 -0.5", "2 +1 -0.5", :millimetre)
  expect admits_rounding("1 +0.5 -1", "2 +0.5 -1", :millimetre)
  expect not admits_rounding("1 +1 -1", "2 +1 -1", :millimetre)
}

test "whether a report is rounded depends on the unit that it's shown in" {
  expect not admits_rounding("25.4 ±0", "50.8 ±25.4", :inch)
  expect admits_rounding("1 ±0", "24.4 ±0", :inch)
}

test "a name can't send escapes to the terminal" {
  sheet = Sheet.read("units mm\nfeatures a \u{1b}[8m\ndimension \u{1b}[2J a -> \u{1b}[8m 1 ±0")
  gap = gaps.gap(sheet.drawing, "a", "\u{1b}[8m")
  expect not report(gap, Scale { unit: :millimetre, places: 3 }).contains("\u{1b}")
}
