import ./checks { Verdict }
import ./dimensions { Span }
import ./lengths { Length, Millimetres, Places, Unit }
import ./sheets { Sheet }

fn pocket_report(pin: Str, unit: Unit, places: Places) -> Text {
  sheet = Sheet.read("""
    units mm
    features floor rim tip
    dimension depth floor -> rim 10.5 +0.2 0
    dimension pin   floor -> tip {pin}
    """)
  report(gaps.gap(sheet.drawing, "tip", "rim"), Scale { unit, places })
}

test "a report shows each link's contribution" {
  expect pocket_report("10 +0.3 -0.1", :millimetre, 2) == """
    Gap from tip to rim, in millimetres

    dimension  followed  from   to     nominal  smallest  largest
    pin        backward  tip    floor   -10.00    -10.30    -9.90
    depth      forward   floor  rim      10.50     10.50    10.70
    total                tip    rim       0.50      0.20     0.80

    Always clear: there's a gap even in the worst case.

    """
}

test "an overlap of a picometre shows in a report in inches" {
  expect pocket_report("10.4 ±0.100000001", :inch, 3) == """
    Gap from tip to rim, in inches

    dimension  followed  from   to     nominal  smallest  largest
    pin        backward  tip    floor   -0.409    -0.414   -0.405
    depth      forward   floor  rim      0.413     0.413    0.422
    total                tip    rim      0.004    -0.001    0.016

    MAY OVERLAP: the smallest gap is negative.
    Limits are rounded outward. The total and the verdict come from the exact values.

    """
}

test "no scale changes the verdict or the sign of the smallest gap" {
  (pin, words, is_negative) = each(
    ("10.499999999 ±0", "Always clear", false),
    ("10.5 ±0", "May touch", false),
    ("10.500000001 ±0", "MAY OVERLAP", true),
    ("10.700000001 ±0", "ALWAYS OVERLAPS", true),
  )
  lines = pocket_report(pin, each(Unit.all), each(0, 3, 12)).lines().map(line => Text(line))
  expect lines[5].words().list()[4].starts_with("-") == is_negative
  expect lines[7].starts_with(words)
}

// Says whether the report on two dimensions in a row, in whole units, admits to rounding.
fn admits_rounding(first: Str, second: Str, unit: Unit) -> Bool {
  sheet = Sheet.read("""
    units mm
    features a b c
    dimension first  a -> b {first}
    dimension second b -> c {second}
    """)
  report(gaps.gap(sheet.drawing, "a", "c"), Scale { unit, places: 0 }).contains("rounded outward")
}

test "a report says that it's rounded, even if only one column of the links is" {
  // In each pair the halves cancel, so the total is exact.
  expect admits_rounding("1.5 +0.5 -0.5", "2.5 +0.5 -0.5", :millimetre)
  expect admits_rounding("1 +1 -0.5", "2 +1 -0.5", :millimetre)
  expect admits_rounding("1 +0.5 -1", "2 +0.5 -1", :millimetre)
  expect not admits_rounding("1 +1 -1", "2 +1 -1", :millimetre)
}

test "whether a report is rounded depends on the unit that it's shown in" {
  expect not admits_rounding("25.4 ±0", "50.8 ±25.4", :inch)
  expect admits_rounding("1 ±0", "24.4 ±0", :inch)
}

test "a name in a gap's report can't send escapes to the terminal" {
  sheet = Sheet.read("units mm\nfeatures a \u{1b}[8m\ndimension \u{1b}[2J a -> \u{1b}[8m 1 ±0")
  gap = gaps.gap(sheet.drawing, "a", "\u{1b}[8m")
  expect not report(gap, Scale { unit: :millimetre, places: 3 }).contains("\u{1b}")
}

test "a name in a finding or a solution can't send escapes to the terminal" {
  name = "\u{1b}[2J"
  scale = Scale { unit: :millimetre, places: 0 }
  expect report_findings([Finding { requirement: name, verdict: :unconnected }], scale)
    == "\u{fffd}[2J: UNCONNECTED\n"

  free = Solution { dimension: name, least: none, most: none }
  expect report_solution(free, scale) == "No requirement depends on \u{fffd}[2J.\n"
  expect report_solution(Solution { ..free, most: Bound { length: 1, requirement: name } }, scale)
    == "at most 1 mm, for \u{fffd}[2J\n"
  expect report_solution(Solution { ..free, unconnected: [name] }, scale)
    == "No requirement depends on \u{fffd}[2J.\n\u{fffd}[2J: UNCONNECTED\n"
}

// The rest of this file reads reports back as a designer would, with arithmetic and a table of
// units of its own.
table picometres_in(unit: Unit) -> Int {
  :micrometre => 1_000_000
  :millimetre => 1_000_000_000
  :centimetre => 10_000_000_000
  :metre      => 1_000_000_000_000
  :thou       => 25_400_000
  :inch       => 25_400_000_000
}

// Returns how far a printed figure is above a length. It's scaled so that a difference of one in
// the figure's last place comes to `picometres_in(scale.unit)`.
fn printed_excess(figure: Str, picometres: Int, scale: Scale) -> i128 {
  (whole, fraction) = figure.trim_prefix("-").cut('.')
  expect whole == "0" or (whole.size > 0 and not whole.starts_with("0"))
  expect if scale.places == 0 { fraction is none } else { fraction?.size == scale.places }

  var digits: i128 = 0
  for byte in "{whole}{fraction else ""}".bytes {
    digits = digits * 10 + (byte.to_digit(10) else panic("'{figure}' isn't a number"))
  }

  if figure.starts_with("-") {
    expect digits != 0
    digits = -digits
  }

  digits * picometres_in(scale.unit) - i128(picometres) * 10.pow(scale.places)
}

// Exact values, in picometres.
data Row { labels: Text, nominal: Int, smallest: Int, largest: Int }

// Checks a line of the table, and returns true if any of its figures is rounded.
fn read_back(line: Str, row: Row, scale: Scale) -> Bool {
  words = line.words().list()
  figures_at = words.size - 3
  expect words[..figures_at].join(" ") == row.labels

  step = i128(picometres_in(scale.unit))
  nominal = printed_excess(words[figures_at], row.nominal, scale)
  smallest = printed_excess(words[figures_at + 1], row.smallest, scale)
  largest = printed_excess(words[figures_at + 2], row.largest, scale)
  expect -step <= 2 * nominal <= step
  expect -step < smallest <= 0
  expect 0 <= largest < step
  expect words[figures_at + 1].starts_with("-") == (row.smallest < 0)
  nominal != 0 or smallest != 0 or largest != 0
}

test "any length reads back from its figures, in every unit and at every place" (length: Length) {
  span = Span { nominal: length, smallest: length, largest: length }.exact()
  row = Row { labels: "", nominal: length.units, smallest: length.units, largest: length.units }
  for unit in Unit.all {
    for places in 0..=12 {
      scale = Scale { unit, places }
      was_rounded = read_back(cells(span, scale).join(" "), row, scale)
      expect was_rounded == needs_rounding(span, scale)
    }
  }
}

// A dimension as it's drawn, in thousandths of its unit. Its upper deviation is `lower + width`.
data Drawn { length: i16, lower: i8, width: u8, unit: Unit?, is_backward: Bool, is_half: Bool }
type Chain = List<Drawn> where it.size <= 5

fn thousandths(count: Int) -> Text {
  "{if count < 0 { "-" } else { "+" }}{count.abs() / 1000}.{(count.abs() % 1000).zero_pad(3)}"
}

// Returns a file whose dimensions lead from f0 to f1 and so on, and the rows that they should give.
fn file_and_rows(chain: Chain, sheet_unit: Unit) -> (Text, List<Row>) {
  var text = "units {sheet_unit}\nfeatures f0\n", rows = List<Row>()
  for index, drawn in chain {
    (near, far) = ("f{index}", "f{index + 1}")
    upper = Int(drawn.lower) + drawn.width
    ends = if drawn.is_backward { "{far} -> {near}" } else { "{near} -> {far}" }
    size = "{thousandths(drawn.length)} {thousandths(upper)} {thousandths(drawn.lower)}"
    own_unit = if drawn.unit is some(unit) { unit.symbol } else { "" }
    half = if drawn.is_half { "half" } else { "" }
    text.add("features {far}\ndimension d{index} {ends} {half} {size} {own_unit}\n")

    name = if drawn.is_half { "d{index} (half)" } else { "d{index}" }
    step = picometres_in(drawn.unit else sheet_unit) / if drawn.is_half { 2000 } else { 1000 }
    nominal = drawn.length * step
    (least, most) = (nominal + drawn.lower * step, nominal + upper * step)
    rows.push(
      if drawn.is_backward {
        labels = "{name} backward {near} {far}"
        Row { labels, nominal: -nominal, smallest: -most, largest: -least }
      } else {
        Row { labels: "{name} forward {near} {far}", nominal, smallest: least, largest: most }
      }
    )
  }

  (text, rows)
}

fn expected_verdict(total: Row) -> Str {
  if total.largest < 0 { return "ALWAYS OVERLAPS:" }
  if total.smallest < 0 { return "MAY OVERLAP:" }
  if total.smallest == 0 { "May touch:" } else { "Always clear:" }
}

test "a drawing's whole report reads back against its exact limits" (
  chain: Chain,
  sheet_unit: Unit,
  places: Places,
) {
  (text, links) = file_and_rows(chain, sheet_unit)
  end = "f{chain.size}"
  total = Row {
    labels: "total f0 {end}",
    nominal: links.sum(link => link.nominal),
    smallest: links.sum(link => link.smallest),
    largest: links.sum(link => link.largest),
  }

  gap = gaps.gap(Sheet.read(text).drawing, "f0", end)
  for unit in Unit.all {
    scale = Scale { unit, places }
    shown = report(gap, scale)
    [heading, table_text, footer] = shown.split_text("\n\n").list() else panic("it has 3 parts")
    expect heading == "Gap from f0 to {end}, in {unit.plural}"

    lines = table_text.lines()
    expect lines.size == links.size + 2
    expect lines[0].words().list().join(" ")
      == "dimension followed from to nominal smallest largest"
    var was_rounded = false
    for index, row in links + [total] {
      if read_back(lines[index + 1], row, scale) { was_rounded = true }
    }

    notes = footer.lines()
    expect notes[0].starts_with(expected_verdict(total))
    expect notes.size == if was_rounded { 2 } else { 1 }
    expect notes[1..].all(note => note.starts_with("Limits are rounded outward."))
  }
}

test "a finding reads back with its gap rounded outward, and its margin down" (
  gap: Span,
  margin: Length,
  scale: Scale,
) {
  verdict: Verdict = if margin < 0 { :not_met(gap, margin) } else { :met(gap, margin) }
  line = report_findings([Finding { requirement: "r", verdict }], scale)
  ["r:", word, smallest, "to", largest, unit, "margin", shown] =
    line.words().list() else panic("a finding has 8 words")
  expect word == if margin < 0 { "FAILS," } else { "met," }
  expect unit == "{scale.unit.symbol},"

  step = i128(picometres_in(scale.unit))
  expect -step < printed_excess(smallest, gap.smallest.units, scale) <= 0
  expect 0 <= printed_excess(largest, gap.largest.units, scale) < step
  expect -step < printed_excess(shown, margin.units, scale) <= 0
}

test "bounds read back rounded inward, and a length is only offered if both allow it" (
  least: i32,
  most: i32,
  places: Places,
  must_be_positive: Bool,
) {
  solution = Solution {
    dimension: "d",
    least: Bound { length: Millimetres.units(least), requirement: "a" },
    most: Bound { length: Millimetres.units(most), requirement: "b" },
    must_be_positive,
  }

  for unit in Unit.all {
    scale = Scale { unit, places }
    text = report_solution(solution, scale)
    words = text.words().list()
    (low, high, step) = (words[2], words[8], i128(picometres_in(unit)))
    expect 0 <= printed_excess(low, least, scale) < step
    expect -step < printed_excess(high, most, scale) <= 0

    ending = if least > most {
      "No length works.\n"
    } else if must_be_positive and most <= 0 {
      "No diameter above zero works.\n"
    } else if printed_excess(low, most, scale) > 0
        or (must_be_positive and printed_excess(high, 0, scale) == 0) {
      "No length with so few places works.\n"
    } else {
      ""
    }

    expect text == "at least {low} {unit}, for a\nat most {high} {unit}, for b\n{ending}"
  }
}
