// Reads the ends of lines as a file has them, through `Sheet.read`.
import ./dimensions { Dimension }
import ./lengths { Millimetres }
import ./sheets { Sheet, heading, line_breaks, mistake_in }

fn span_of(size: Str) -> Span {
  Sheet.read("{heading}dimension d a -> b {size}").drawing.dimensions()[0].span
}

fn limits_of(words: Str) -> (Length?, Length?) {
  requirement = Sheet.read("{heading}require r a -> b {words}").drawing.requirements[0]
  (requirement.min, requirement.max)
}

fn mistake_in_size(size: Str) -> Mistake? {
  (try mistake_in("{heading}dimension d a -> b {size}")).1
}

fn mistake_in_limits(words: Str) -> Mistake? {
  (try mistake_in("{heading}require r a -> b {words}")).1
}

// Sizes

test "a tolerance may be written as one amount, or as two deviations" {
  expect span_of(each("10 ±0.1", "10 +-0.1", "10 +/-.1", "10. +0.1 -0.1", "1e1 ±0.10000000000000"))
    == Span { nominal: 10, smallest: 9.9, largest: 10.1 }
  expect span_of("10 +0.3 -0.1") == Span { nominal: 10, smallest: 9.9, largest: 10.3 }
  expect span_of("10 0 -0.1") == Span { nominal: 10, smallest: 9.9, largest: 10 }
  expect span_of("10 +0.3 +0.1") == Span { nominal: 10, smallest: 10.1, largest: 10.3 }
  expect span_of("-10 +0.3 0") == Span { nominal: -10, smallest: -10, largest: -9.7 }
}

test "a dimension's own unit covers its length and its tolerance" {
  expect span_of(".5 +.01 -.005 in") == Span { nominal: 12.7, smallest: 12.573, largest: 12.954 }
  expect span_of("500 ±5 thou") == Span { nominal: 12.7, smallest: 12.573, largest: 12.827 }
}

test "a size reads back as it was written" (nominal: i32, over: u32, under: u32) {
  (length, plus, minus) =
    (Millimetres.units(nominal), Millimetres.units(over), Millimetres.units(under))
  expect span_of("{length} +{plus} -{minus}")
    == Span { nominal: length, smallest: length - minus, largest: length + plus }
}

test "a size is never guessed or rounded" {
  expect mistake_in_size(each("10", "10 mm", "10 0.1", "10 +0.1", "10 0.3 0.1", "10 0.3 0.1 µm"))
    == :malformed_tolerance
  expect mistake_in_size("10 +0.3 -0.1 -0.2") == :unknown_unit("-0.2")
  expect mistake_in_size(each("10 -0.1 +0.3", "10 ±-0.1")) == :bad_limits(:limits_crossed)
  expect mistake_in_size("9000000000 ±1") == :bad_limits(:too_long)
  expect mistake_in_size("10,5 ±0.1") == :not_a_number("10,5")
  expect mistake_in_size("10 ±0.1mm") == :not_a_number("0.1mm")
  expect mistake_in_size("10 ±0.1 feet") == :unknown_unit("feet")
  expect mistake_in_size("10 ±0.0000000001") == :inexact_number("0.0000000001")
  expect mistake_in_size("0.000000001 ±0 in") == :inexact_number("0.000000001")
  expect mistake_in_size("1e30 ±0") == :inexact_number("1e30")
}

test "a diameter is read and checked as any other size is" {
  size = each(
    "20 +0.021 0",
    "-5 ±0.3 in",
    "0.000000001 ±0.000000003",
    "9e9 ±0",
    "9e9 ±1",
    "1e10 ±0",
    "10",
    "10 mm",
    "10 0.3 0.1",
    "1 000 -0.5",
    "10 -0.1 +0.3",
    "1e-10 ±0",
    "1,5 ±0",
    "1 ±0 feet",
  )
  expect mistake_in_size("half {size}") == mistake_in_size(size)
  if mistake_in_size(size) is none {
    expect Sheet.read("{heading}dimension d a -> b half {size}").drawing.dimensions()
      == [Dimension { name: "d", from: "a", to: "b", span: span_of(size), is_half: true }]
  }
}

test "half is written once, in lower case, and only before a dimension's length" {
  expect mistake_in_size(each("half", "half # 1 ±0")) == :malformed_dimension
  expect mistake_in_size(each("half half 1 ±0", "1 half ±0", "half 1 half ±0"))
    == :not_a_number("half")
  expect mistake_in_size("Half 1 ±0") == :not_a_number("Half")
  expect mistake_in_size("1 ±0 half") == :unknown_unit("half")
  expect mistake_in_limits(each("half min 1", "min half 1", "min 1 half max 2", "min 1 max half 2"))
    == :malformed_requirement
}

// Thousands

// Each "_" is where a drawing might set the thousands apart.
const amounts: List<Text> = ["0", "0.5", "1_000", "1_000.0", "1_000.5", "1_250", "2_000_000"]

// Returns sizes with no, one and two deviations, whether or not the format allows them.
fn sizes_with_thousands() -> List<Text> {
  var sizes = List<Text>()
  for length in amounts {
    sizes.push(length)
    for first in amounts {
      for sign in ["", "+", "-", "±"] {
        sizes.push("{length} {sign}{first}")
        for second in amounts { sizes.push("{length} {sign}{first} -{second}") }
      }
    }
  }

  sizes
}

test "a number's thousands aren't taken for a deviation of zero" {
  expect mistake_in_size(each("1 000 -0.5", "1 000 000 um", "50000 +1 000 um"))
    == :malformed_tolerance
}

test "however its thousands are set apart, a size is refused or means what it does without that" {
  separator = each(" ", "\t", ",", "'", "_", "\u{a0}", "\u{2009}", "\u{202f}")
  for size in sizes_with_thousands() {
    span = span_of(size.replace("_", separator)) catch _ { continue }
    expect span_of(size.replace("_", "")) == span
  }
}

// Limits

test "a requirement has either limit or both, and its own unit covers them" {
  expect limits_of("min 0.1") == (0.1, none)
  expect limits_of("max -0.01 in") == (none, -0.254)
  expect limits_of("min -5 max +1e1 thou # tight") == (-0.127, 0.254)
  expect limits_of("min 2 max 2.") == (2, 2)
  expect limits_of("min -9e9 max 9e9") == (-9_000_000_000, 9_000_000_000)
}

test "a requirement's limits are never guessed or rounded" {
  expect mistake_in("require r a -> b min 1\n{heading}") == (1, :units_not_first)
  expect mistake_in("{heading}require {each("", "r a b min 1", "a -> b min 1", "r a -> min 1")}")
    == (3, :malformed_requirement)
  expect mistake_in_limits(
    each("", "mm", "1", "MIN 1", "max 2 min 1", "min 1 min 2", "min 1 mm max 2")
  ) == :malformed_requirement
  expect mistake_in_limits(each("max 1 000 um", "min 1 mm mm", "min max 2"))
    == :malformed_requirement
  expect mistake_in_limits(each("min", "max", "min max", "min 1 max")) == :malformed_requirement
  expect mistake_in_limits("min 1 2") == :unknown_unit("2")
  expect mistake_in_limits("min 1 000") == :unknown_unit("000")
  expect mistake_in_limits("min 1,000") == :not_a_number("1,000")
  expect mistake_in_limits("min ±1") == :not_a_number("±1")
  expect mistake_in_limits("max 0.000000001 in") == :inexact_number("0.000000001")
  expect mistake_in_limits("min 0 max 9000001 m") == :inexact_number("9000001")
}

// Which word is blamed

// Lines that are whole, and may go on only with a unit.
const whole_lines: List<Text> = [
  "dimension d a -> b 10 ±0.1",
  "dimension d a -> b 10 +-0",
  "dimension d a -> b half 10 +/-.1",
  "dimension d a -> b 10 +0.3 -0.1",
  "dimension d a -> b half -1e1 0 -0.1",
  "dimension d a -> b 10 +0.3 0.0",
  "require r a -> b min 1",
  "require r a -> b max -1.5",
  "require r a -> b min -1 max +2",
]

const stray_words: List<Text> = ["µm", "mm²", "\"", "in.", "MM", "2", "-0.2", "±1", "min", "max"]

test "whatever word follows a whole line is taken for its unit" (drawn: Text) {
  for word in stray_words + drawn.words().map(word => Text(word)) {
    if word.starts_with("#") or line_breaks.any(line_break => word.contains(line_break)) {
      continue
    }

    for line in whole_lines {
      expect mistake_in("{heading}{line} {word}")
        == if Unit.from_symbol(word) is not none {
          none
        } else if line.ends_with("min 1") and word == "max" {
          (3, :malformed_requirement)
        } else {
          (3, :unknown_unit(word))
        }
    }
  }
}

test "a line that lacks its last number, or has a word before its unit, is told the form" {
  line = each(whole_lines)
  is_dimension = line.starts_with("dimension")
  form = if is_dimension { Mistake.malformed_tolerance } else { Mistake.malformed_requirement }
  for word in stray_words { expect mistake_in("{heading}{line} {word} mm") == (3, form) }
  expect mistake_in("{heading}{line.cut_last(' ').0}") == (3, form)
}
