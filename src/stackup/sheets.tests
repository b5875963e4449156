import ./dimensions { Span }
import ./gaps
import ./parts { Feature }
import ./requirements { Fault }

pub const heading = "units mm\nfeatures a b\n"

pub fn mistake_in(text: Str) -> (Int, Mistake)? {
  _ = Sheet.read(text) catch BadLine { number, mistake } { return (number, mistake) }
  none
}

// Good files

test "comments, blank lines, tabs, CR LF and a byte-order mark are accepted" {
  sheet = Sheet.read(
    "\u{feff}# a part\r\n\r\nunits in # usual\r\n\tdimension d\thole#1 -> é 1 ±0 #x\r\nfeatures é\r\nfeatures hole#1"
  )
  span = Span { nominal: 25.4, smallest: 25.4, largest: 25.4 }
  expect sheet.unit == :inch
  expect sheet.drawing.dimensions() == [Dimension { name: "d", from: "hole#1", to: "é", span }]
}

test "a sheet knows the unit of each dimension's line" {
  lines = "features c d\ndimension p a -> b 1 ±0 in\ndimension q b -> c 1 ±0 mm\n"
  sheet = Sheet.read("{heading}{lines}dimension r c -> d 1 ±0\nrequire r a -> d min 1 um")
  expect ["p", "q", "r"].map(name => sheet.unit_of(name)) == [:inch, :millimetre, :millimetre]
}

test "a name that's half doesn't halve its dimension" {
  ends = each("half -> b", "b -> half")
  sheet = Sheet.read("units mm\nfeatures half b\ndimension half {ends} 1 ±0")
  expect not sheet.drawing.dimensions()[0].is_half
}

test "a requirement may come before its features, in the drawing's unit, under any name" {
  sheet = Sheet.read("units in\nrequire min max -> in min 1\nfeatures max in")
  expect sheet.drawing.requirements
    == [Requirement { name: "min", from: "max", to: "in", min: 25.4 }]
}

// Mistakes

test "a statement that can't be read is reported with its line" {
  expect mistake_in(each("", "features a", "units", "units mm in")) == (1, :units_not_first)
  expect mistake_in("\nunits feet") == (2, :unknown_unit("feet"))
  expect mistake_in("{heading}units in") == (3, :repeated_units)
  expect mistake_in("{heading}dimention d a -> b 1 ±0") == (3, :unknown_statement("dimention"))
  expect mistake_in("{heading}dimension {each("", "d a b 1 ±0", "a -> b 1 ±0", "d a -> b")}")
    == (3, :malformed_dimension)
}

test "a bad requirement is a mistake on its line, even in an over-dimensioned drawing" {
  (words, fault) = each(
    ("first b -> a max 1", Fault.repeated_name),
    ("r a -> c min 1", Fault.undeclared_feature("c")),
    ("r a -> a min 0", Fault.same_ends),
    ("r a -> b min 0.3 max 0.1", Fault.limits_crossed),
  )
  rest = each("", "dimension d a -> b 1 ±0\ndimension e a -> b 1 ±0")
  expect mistake_in("{heading}require first a -> b min 0\nrequire {words}\n{rest}")
      is some((4, :bad_requirement(why)))
    and why.fault == fault
}

test "a bad line's message gives its number" {
  line = BadLine { number: 2, mistake: :unknown_unit("feet") }
  expect "{line}" == "line 2: 'feet' isn't one of the units um, mm, cm, m, thou, in"
}

test "each mistake's message says how to mend it" {
  (text, words) = each(
    ("features a", "a drawing begins with its units"),
    ("units mm # a\rfeatures a", "end each line with LF or CR LF"),
    ("{heading}units in", "the units are already set"),
    ("{heading}dim d", "expected 'features', 'dimension' or 'require', but found 'dim'"),
    ("{heading}dimension d a -> b 1", "expected a tolerance after the length"),
    ("{heading}dimension d a -> b 1,5 ±0", "'1,5' isn't a number"),
    ("{heading}dimension d a -> b 1e-10 ±0", "'1e-10' is too fine or too large"),
    ("{heading}dimension d a -> b 1 -1 +1", "the limits cross"),
    ("{heading}dimension d a -> b 9e9 ±1", "a limit is beyond 9,000 km"),
    ("{heading}require r a -> b", "and then 'min X', 'max Y' or 'min X max Y'"),
    ("{heading}require r a -> c min 1", "line 3: the requirement 'r' ends at 'c'"),
  )
  expect Sheet.read(text) fails BadLine(line) and "{line}".contains(words)
}

// No line is lost

const commented = """
  units mm # metric
  features a b
  dimension d a -> b 1 +.3 -.1 in # first
  dimension e c -> b 9e3 ±0
  # second
  require r a -> g min -1 max 2 in # third
  dimension f c -> g -2 +-1
  features c g
  dimension h i -> a 0 0 0
  features i j
  dimension k j -> i half 3 ±1
  require d i -> b max 0
  """

// An editor may start a new line at any of these.
pub const line_breaks: List<Text> = ["\n", "\r", "\u{b}", "\u{c}", "\u{85}", "\u{2028}", "\u{2029}"]

const scraps: List<Text> =
  line_breaks + ["", " ", "\t", "\r\n", "#", " #", "x", "1", "-", "\u{0}", "\u{1a}", "\u{feff}"]

type Line = blank | comment | features | dimension | indented | dimension_and_comment

// Returns the name and ends on each line that a person would see begin with the keyword.
fn lines_with(keyword: Str, text: Str) -> List<Text> {
  var plain = text.trim_prefix("\u{feff}").replace("\t", " ")
  for line_break in line_breaks { plain = plain.replace(line_break, "\n") }

  var found = List<Text>()
  for line in plain.split('\n') {
    words = line.split(' ').filter(word => not word.is_empty())
    if words.first() == keyword { found.push(words.first_items(5).join(" ")) }
  }

  found
}

// Returns false if the file is refused.
fn expect_no_line_lost(text: Str) -> Bool {
  sheet = Sheet.read(text) catch _ { return false }
  read = sheet.drawing.dimensions().map(it => "dimension {it.name} {it.from} -> {it.to}")
  expect read == lines_with("dimension", text)
  required = sheet.drawing.requirements.map(it => "require {it.name} {it.from} -> {it.to}")
  expect required == lines_with("require", text)
  true
}

// Puts `scrap` in place of `cut` bytes.
fn damaged(text: Str, at: Size, cut: Size, scrap: Str) -> Text {
  concat([text.bytes[..at], scrap, text.bytes[min(at + cut, text.size)..]]).utf8_lossy()
}

test "a damaged file is read or refused, and never panics" (position: u16, new_byte: u8?) {
  var bytes =
    copy "{heading}features c\ndimension d a -> b 1 +.3 -.1 in\ndimension e c -> b 9e9 ±0 # x".bytes
  index = Int(position) % bytes.size
  if new_byte is some(byte) { bytes[index] = byte } else { bytes.truncate(index) }
  _ = Sheet.read(bytes.utf8_lossy()) catch _ { return }
}

test "wherever a file is damaged, it's refused or every dimension and requirement is read" {
  expect expect_no_line_lost(commented)
  for at in 0..=commented.size {
    for cut in [0, 1, commented.size] {
      for scrap in scraps { _ = expect_no_line_lost(damaged(commented, at, cut, scrap)) }
    }
  }
}

test "a line that closes a loop is never lost, whatever comes before it" (
  lines: List<Line>,
  has_cr_lf: Bool,
) {
  var text = "units mm\nfeatures a b\ndimension first a -> b 1 ±0"
  for index, line in lines {
    dimension = "features f{index}\ndimension d{index} a -> f{index} 1 ±0"
    text.add(if has_cr_lf { "\r\n" } else { "\n" })
    text.add(match line {
      :blank => ""
      :comment => "# dimension old a -> b 1 ±0"
      :features => "features f{index}"
      :dimension => dimension
      :indented => dimension.replace("\n", "\n \t")
      :dimension_and_comment => "{dimension} # checked"
    })
  }

  expect expect_no_line_lost(text)
  loop_line = "dimension again b -> a -1 ±0"
  expect Sheet.read("{text}\n{loop_line}") fails :over_dimensioned(conflict)
    and conflict.dimension.name == "again"
  for line_break in line_breaks { expect Sheet.read("{text}{line_break}{loop_line}") fails _ }
}

test "a comment can't swallow a dimension that follows a stray line break" {
  line_break = each(line_breaks[1..])
  text = "{heading}dimension d a -> b 1 ±0 # first{line_break}dimension e a -> b 1 ±0"
  expect mistake_in(text) == (3, :stray_line_break)
}

test "a page break or an extra CR at the edge of a line is only white space" {
  expect expect_no_line_lost("{heading}\u{c}\n\u{c}dimension d a -> b 1 ±0 # x\r\r\n")
}

// Requirements locate nothing

data Statement { from: Feature, to: Feature, length: i8, is_requirement: Bool }

// Returns every gap of a file, or why it's rejected.
fn answers(text: Str) -> Text {
  drawing = Sheet.read(text).drawing catch Rejection(why) { return "{why}" }
  var found = ""
  for from in 0..6 {
    for to in 0..6 {
      found.add("{gaps.gap(drawing, "{from}", "{to}")}" catch why { "{why}" })
    }
  }

  found
}

test "requirements change no gap, and no rejection" (statements: List<Statement>) {
  var plain = "units mm\nfeatures 0 1 2 3 4 5\n", mixed = copy plain
  for index, statement in statements.filter(it => it.from != it.to) {
    ends = "n{index} {statement.from} -> {statement.to}"
    if statement.is_requirement {
      mixed.add("require {ends} min {statement.length} in\n")
    } else {
      line = "dimension {ends} {statement.length} +0.2 -0.1\n"
      plain.add(line)
      mixed.add(line)
    }

    expect answers(mixed) == answers(plain)
  }
}
