import ./dimensions { Span }
import ./gaps
import ./lengths { Length, Millimetres }
import ./parts { Feature }
import ./requirements { Fault }

const heading = "units mm\nfeatures a b\n"

fn span_of(size: Str) -> Span {
  Sheet.read("{heading}dimension d a -> b {size}").drawing.dimensions()[0].span
}

fn mistake_in(text: Str) -> (Int, Mistake)? {
  _ = Sheet.read(text) catch BadLine { number, mistake } { return (number, mistake) }
  none
}

test "a tolerance may be written as one amount, or as two deviations" {
  expect span_of(each("10 ±0.1", "10 +-0.1", "10 +/-.1", "10. +0.1 -0.1", "1e1 ±0.10000000000000"))
    == Span { nominal: 10, smallest: 9.9, largest: 10.1 }
  expect span_of("10 +0.3 -0.1") == Span { nominal: 10, smallest: 9.9, largest: 10.3 }
  expect span_of("10 0 -0.1") == Span { nominal: 10, smallest: 9.9, largest: 10 }
  expect span_of("10 +0.3 +0.1") == Span { nominal: 10, smallest: 10.1, largest: 10.3 }
  expect span_of("-10 +0.3 0") == Span { nominal: -10, smallest: -10, largest: -9.7 }
}

test "a dimension's own unit covers its length and its tolerance" {
  expect span_of(".5 +.01 -.005 in") == Span { nominal: 12.7, smallest: 12.573, largest: 12.954 }
  expect span_of("500 ±5 thou") == Span { nominal: 12.7, smallest: 12.573, largest: 12.827 }
}

test "a sheet knows the unit of each dimension's line" {
  lines = "features c d\ndimension p a -> b 1 ±0 in\ndimension q b -> c 1 ±0 mm\n"
  sheet = Sheet.read("{heading}{lines}dimension r c -> d 1 ±0\nrequire r a -> d min 1 um")
  expect ["p", "q", "r"].map(name => sheet.unit_of(name)) == [:inch, :millimetre, :millimetre]
}

test "comments, blank lines, tabs, CR LF and a byte-order mark are accepted" {
  sheet = Sheet.read(
    "\u{feff}# a part\r\n\r\nunits in # usual\r\n\tdimension d\thole#1 -> é 1 ±0 #x\r\nfeatures é\r\nfeatures hole#1"
  )
  span = Span { nominal: 25.4, smallest: 25.4, largest: 25.4 }
  expect sheet.unit == :inch
  expect sheet.drawing.dimensions() == [Dimension { name: "d", from: "hole#1", to: "é", span }]
}

test "a statement that can't be read is reported with its line" {
  expect mistake_in(each("", "features a", "units", "units mm in")) == (1, :units_not_first)
  expect mistake_in("\nunits feet") == (2, :unknown_unit("feet"))
  expect mistake_in("{heading}units in") == (3, :repeated_units)
  expect mistake_in("{heading}dimention d a -> b 1 ±0") == (3, :unknown_statement("dimention"))
  expect mistake_in("{heading}dimension {each("", "d a b 1 ±0", "a -> b 1 ±0", "d a -> b")}")
    == (3, :malformed_dimension)
}

fn mistake_in_size(size: Str) -> Mistake? {
  (try mistake_in("{heading}dimension d a -> b {size}")).1
}

test "a size is never guessed or rounded" {
  expect mistake_in_size(each("10", "10 mm", "10 0.1", "10 +0.1", "10 0.3 0.1", "10 0.3 0.1 µm"))
    == :malformed_tolerance
  expect mistake_in_size("10 +0.3 -0.1 -0.2") == :unknown_unit("-0.2")
  expect mistake_in_size(each("10 -0.1 +0.3", "10 ±-0.1")) == :bad_limits(:limits_crossed)
  expect mistake_in_size("9000000000 ±1") == :bad_limits(:too_long)
  expect mistake_in_size("10,5 ±0.1") == :not_a_number("10,5")
  expect mistake_in_size("10 ±0.1mm") == :not_a_number("0.1mm")
  expect mistake_in_size("10 ±0.1 feet") == :unknown_unit("feet")
  expect mistake_in_size("10 ±0.0000000001") == :inexact_number("0.0000000001")
  expect mistake_in_size("0.000000001 ±0 in") == :inexact_number("0.000000001")
  expect mistake_in_size("1e30 ±0") == :inexact_number("1e30")
}

test "a number's thousands aren't taken for a deviation of zero" {
  expect mistake_in_size(each("1 000 -0.5", "1 000 000 um", "50000 +1 000 um"))
    == :malformed_tolerance
}

// Each "_" is where a drawing might set the thousands apart.
const amounts: List<Text> = ["0", "0.5", "1_000", "1_000.0", "1_000.5", "1_250", "2_000_000"]

// Returns sizes with no, one and two deviations, whether or not the format allows them.
fn sizes_with_thousands() -> List<Text> {
  var sizes = List<Text>()
  for length in amounts {
    sizes.push(length)
    for first in amounts {
      for sign in ["", "+", "-", "±"] {
        sizes.push("{length} {sign}{first}")
        for second in amounts { sizes.push("{length} {sign}{first} -{second}") }
      }
    }
  }

  sizes
}

test "however its thousands are set apart, a size is refused or means what it does without that" {
  separator = each(" ", "\t", ",", "'", "_", "\u{a0}", "\u{2009}", "\u{202f}")
  for size in sizes_with_thousands() {
    span = span_of(size.replace("_", separator)) catch _ { continue }
    expect span_of(size.replace("_", "")) == span
  }
}

test "a diameter is read and checked as any other size is" {
  size = each(
    "20 +0.021 0",
    "-5 ±0.3 in",
    "0.000000001 ±0.000000003",
    "9e9 ±0",
    "9e9 ±1",
    "1e10 ±0",
    "10",
    "10 mm",
    "10 0.3 0.1",
    "1 000 -0.5",
    "10 -0.1 +0.3",
    "1e-10 ±0",
    "1,5 ±0",
    "1 ±0 feet",
  )
  expect mistake_in_size("half {size}") == mistake_in_size(size)
  if mistake_in_size(size) is none {
    expect Sheet.read("{heading}dimension d a -> b half {size}").drawing.dimensions()
      == [Dimension { name: "d", from: "a", to: "b", span: span_of(size), is_half: true }]
  }
}

test "half is written once, in lower case, and only before a dimension's length" {
  expect mistake_in_size(each("half", "half # 1 ±0")) == :malformed_dimension
  expect mistake_in_size(each("half half 1 ±0", "1 half ±0", "half 1 half ±0"))
    == :not_a_number("half")
  expect mistake_in_size("Half 1 ±0") == :not_a_number("Half")
  expect mistake_in_size("1 ±0 half") == :unknown_unit("half")
  expect mistake_in_limits(each("half min 1", "min half 1", "min 1 half max 2", "min 1 max half 2"))
    == :malformed_requirement
}

test "a name that's half doesn't halve its dimension" {
  ends = each("half -> b", "b -> half")
  sheet = Sheet.read("units mm\nfeatures half b\ndimension half {ends} 1 ±0")
  expect not sheet.drawing.dimensions()[0].is_half
}

test "a size reads back as it was written" (nominal: i32, over: u32, under: u32) {
  (length, plus, minus) =
    (Millimetres.units(nominal), Millimetres.units(over), Millimetres.units(under))
  expect span_of("{length} +{plus} -{minus}")
    == Span { nominal: length, smallest: length - minus, largest: length + plus }
}

test "a damaged file is read or refused, and never panics" (position: u16, new_byte: u8?) {
  var bytes =
    copy "{heading}features c\ndimension d a -> b 1 +.3 -.1 in\ndimension e c -> b 9e9 ±0 # x".bytes
  index = Int(position) % bytes.size
  if new_byte is some(byte) { bytes[index] = byte } else { bytes.truncate(index) }
  _ = Sheet.read(bytes.utf8_lossy()) catch _ { return }
}

const commented = """
  units mm # metric
  features a b
  dimension d a -> b 1 +.3 -.1 in # first
  dimension e c -> b 9e3 ±0
  # second
  require r a -> g min -1 max 2 in # third
  dimension f c -> g -2 +-1
  features c g
  dimension h i -> a 0 0 0
  features i j
  dimension k j -> i half 3 ±1
  require d i -> b max 0
  """

// An editor may start a new line at any of these.
const line_breaks: List<Text> = ["\n", "\r", "\u{b}", "\u{c}", "\u{85}", "\u{2028}", "\u{2029}"]

const scraps: List<Text> =
  line_breaks + ["", " ", "\t", "\r\n", "#", " #", "x", "1", "-", "\u{0}", "\u{1a}", "\u{feff}"]

// Returns the name and ends on each line that a person would see begin with the keyword.
fn lines_with(keyword: Str, text: Str) -> List<Text> {
  var plain = text.trim_prefix("\u{feff}").replace("\t", " ")
  for line_break in line_breaks { plain = plain.replace(line_break, "\n") }

  var found = List<Text>()
  for line in plain.split('\n') {
    words = line.split(' ').filter(word => not word.is_empty())
    if words.first() == keyword { found.push(words.first_items(5).join(" ")) }
  }

  found
}

// Returns false if the file is refused.
fn expect_no_line_lost(text: Str) -> Bool {
  sheet = Sheet.read(text) catch _ { return false }
  read = sheet.drawing.dimensions().map(it => "dimension {it.name} {it.from} -> {it.to}")
  expect read == lines_with("dimension", text)
  required = sheet.drawing.requirements.map(it => "require {it.name} {it.from} -> {it.to}")
  expect required == lines_with("require", text)
  true
}

// Puts `scrap` in place of `cut` bytes.
fn damaged(text: Str, at: Size, cut: Size, scrap: Str) -> Text {
  concat([text.bytes[..at], scrap, text.bytes[min(at + cut, text.size)..]]).utf8_lossy()
}

test "wherever a file is damaged, it's refused or every dimension and requirement is read" {
  expect expect_no_line_lost(commented)
  for at in 0..=commented.size {
    for cut in [0, 1, commented.size] {
      for scrap in scraps { _ = expect_no_line_lost(damaged(commented, at, cut, scrap)) }
    }
  }
}

type Line = blank | comment | features | dimension | indented | dimension_and_comment

test "a line that closes a loop is never lost, whatever comes before it" (
  lines: List<Line>,
  has_cr_lf: Bool,
) {
  var text = "units mm\nfeatures a b\ndimension first a -> b 1 ±0"
  for index, line in lines {
    dimension = "features f{index}\ndimension d{index} a -> f{index} 1 ±0"
    text.add(if has_cr_lf { "\r\n" } else { "\n" })
    text.add(match line {
      :blank => ""
      :comment => "# dimension old a -> b 1 ±0"
      :features => "features f{index}"
      :dimension => dimension
      :indented => dimension.replace("\n", "\n \t")
      :dimension_and_comment => "{dimension} # checked"
    })
  }

  expect expect_no_line_lost(text)
  loop_line = "dimension again b -> a -1 ±0"
  expect Sheet.read("{text}\n{loop_line}") fails :over_dimensioned(conflict)
    and conflict.dimension.name == "again"
  for line_break in line_breaks { expect Sheet.read("{text}{line_break}{loop_line}") fails _ }
}

test "a comment can't swallow a dimension that follows a stray line break" {
  line_break = each(line_breaks[1..])
  text = "{heading}dimension d a -> b 1 ±0 # first{line_break}dimension e a -> b 1 ±0"
  expect mistake_in(text) == (3, :stray_line_break)
}

test "a page break or an extra CR at the edge of a line is only white space" {
  expect expect_no_line_lost("{heading}\u{c}\n\u{c}dimension d a -> b 1 ±0 # x\r\r\n")
}

test "a bad line's message gives its number" {
  line = BadLine { number: 2, mistake: :unknown_unit("feet") }
  expect "{line}" == "line 2: 'feet' isn't one of the units um, mm, cm, m, thou, in"
}

test "each mistake's message says how to mend it" {
  (text, words) = each(
    ("features a", "a drawing begins with its units"),
    ("units mm # a\rfeatures a", "end each line with LF or CR LF"),
    ("{heading}units in", "the units are already set"),
    ("{heading}dim d", "expected 'features', 'dimension' or 'require', but found 'dim'"),
    ("{heading}dimension d a -> b 1", "expected a tolerance after the length"),
    ("{heading}dimension d a -> b 1,5 ±0", "'1,5' isn't a number"),
    ("{heading}dimension d a -> b 1e-10 ±0", "'1e-10' is too fine or too large"),
    ("{heading}dimension d a -> b 1 -1 +1", "the limits cross"),
    ("{heading}dimension d a -> b 9e9 ±1", "a limit is beyond 9,000 km"),
    ("{heading}require r a -> b", "and then 'min X', 'max Y' or 'min X max Y'"),
    ("{heading}require r a -> c min 1", "line 3: the requirement 'r' ends at 'c'"),
  )
  expect Sheet.read(text) fails BadLine(line) and "{line}".contains(words)
}

fn limits_of(words: Str) -> (Length?, Length?) {
  requirement = Sheet.read("{heading}require r a -> b {words}").drawing.requirements[0]
  (requirement.min, requirement.max)
}

test "a requirement has either limit or both, and its own unit covers them" {
  expect limits_of("min 0.1") == (0.1, none)
  expect limits_of("max -0.01 in") == (none, -0.254)
  expect limits_of("min -5 max +1e1 thou # tight") == (-0.127, 0.254)
  expect limits_of("min 2 max 2.") == (2, 2)
  expect limits_of("min -9e9 max 9e9") == (-9_000_000_000, 9_000_000_000)
}

test "a requirement may come before its features, in the drawing's unit, under any name" {
  sheet = Sheet.read("units in\nrequire min max -> in min 1\nfeatures max in")
  expect sheet.drawing.requirements
    == [Requirement { name: "min", from: "max", to: "in", min: 25.4 }]
}

fn mistake_in_limits(words: Str) -> Mistake? {
  (try mistake_in("{heading}require r a -> b {words}")).1
}

test "a requirement's limits are never guessed or rounded" {
  expect mistake_in("require r a -> b min 1\n{heading}") == (1, :units_not_first)
  expect mistake_in("{heading}require {each("", "r a b min 1", "a -> b min 1", "r a -> min 1")}")
    == (3, :malformed_requirement)
  expect mistake_in_limits(
    each("", "mm", "1", "MIN 1", "max 2 min 1", "min 1 min 2", "min 1 mm max 2")
  ) == :malformed_requirement
  expect mistake_in_limits(each("max 1 000 um", "min 1 mm mm", "min max 2"))
    == :malformed_requirement
  expect mistake_in_limits(each("min", "max", "min max", "min 1 max")) == :malformed_requirement
  expect mistake_in_limits("min 1 2") == :unknown_unit("2")
  expect mistake_in_limits("min 1 000") == :unknown_unit("000")
  expect mistake_in_limits("min 1,000") == :not_a_number("1,000")
  expect mistake_in_limits("min ±1") == :not_a_number("±1")
  expect mistake_in_limits("max 0.000000001 in") == :inexact_number("0.000000001")
  expect mistake_in_limits("min 0 max 9000001 m") == :inexact_number("9000001")
}

// Lines that are whole, and may go on only with a unit.
const whole_lines: List<Text> = [
  "dimension d a -> b 10 ±0.1",
  "dimension d a -> b 10 +-0",
  "dimension d a -> b half 10 +/-.1",
  "dimension d a -> b 10 +0.3 -0.1",
  "dimension d a -> b half -1e1 0 -0.1",
  "dimension d a -> b 10 +0.3 0.0",
  "require r a -> b min 1",
  "require r a -> b max -1.5",
  "require r a -> b min -1 max +2",
]

const stray_words: List<Text> = ["µm", "mm²", "\"", "in.", "MM", "2", "-0.2", "±1", "min", "max"]

test "whatever word follows a whole line is taken for its unit" (drawn: Text) {
  for word in stray_words + drawn.words().map(word => Text(word)) {
    if word.starts_with("#") or has_stray_break("a{word}a") { continue }
    for line in whole_lines {
      expect mistake_in("{heading}{line} {word}")
        == if Unit.from_symbol(word) is not none {
          none
        } else if line.ends_with("min 1") and word == "max" {
          (3, :malformed_requirement)
        } else {
          (3, :unknown_unit(word))
        }
    }
  }
}

test "a line that lacks its last number, or has a word before its unit, is told the form" {
  line = each(whole_lines)
  is_dimension = line.starts_with("dimension")
  form = if is_dimension { Mistake.malformed_tolerance } else { Mistake.malformed_requirement }
  for word in stray_words { expect mistake_in("{heading}{line} {word} mm") == (3, form) }
  expect mistake_in("{heading}{line.cut_last(' ').0}") == (3, form)
}

test "a bad requirement is a mistake on its line, even in an over-dimensioned drawing" {
  (words, fault) = each(
    ("first b -> a max 1", Fault.repeated_name),
    ("r a -> c min 1", Fault.undeclared_feature("c")),
    ("r a -> a min 0", Fault.same_ends),
    ("r a -> b min 0.3 max 0.1", Fault.limits_crossed),
  )
  rest = each("", "dimension d a -> b 1 ±0\ndimension e a -> b 1 ±0")
  expect mistake_in("{heading}require first a -> b min 0\nrequire {words}\n{rest}")
      is some((4, :bad_requirement(why)))
    and why.fault == fault
}

data Statement { from: Feature, to: Feature, length: i8, is_requirement: Bool }

// Returns every gap of a file, or why it's rejected.
fn answers(text: Str) -> Text {
  drawing = Sheet.read(text).drawing catch Rejection(why) { return "{why}" }
  var found = ""
  for from in 0..6 {
    for to in 0..6 {
      found.add("{gaps.gap(drawing, "{from}", "{to}")}" catch why { "{why}" })
    }
  }

  found
}

test "requirements change no gap, and no rejection" (statements: List<Statement>) {
  var plain = "units mm\nfeatures 0 1 2 3 4 5\n", mixed = copy plain
  for index, statement in statements.filter(it => it.from != it.to) {
    ends = "n{index} {statement.from} -> {statement.to}"
    if statement.is_requirement {
      mixed.add("require {ends} min {statement.length} in\n")
    } else {
      line = "dimension {ends} {statement.length} +0.2 -0.1\n"
      plain.add(line)
      mixed.add(line)
    }

    expect answers(mixed) == answers(plain)
  }
}
