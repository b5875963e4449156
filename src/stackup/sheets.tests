import ./lengths { Millimetres }

const heading = "units mm\nfeatures a b\n"

fn span_of(size: Str) -> Span {
  Sheet.read("{heading}dimension d a -> b {size}").drawing.dimensions()[0].span
}

fn mistake_in(text: Str) -> (Int, Mistake)? {
  _ = Sheet.read(text) catch BadLine { number, mistake } { return (number, mistake) }
  none
}

test "each way of writing a tolerance" {
  expect span_of(each("10 ±0.1", "10 +-0.1", "10 +/-.1", "10. +0.1 -0.1", "1e1 ±0.10000000000000"))
    == Span { nominal: 10, smallest: 9.9, largest: 10.1 }
  expect span_of("10 +0.3 -0.1") == Span { nominal: 10, smallest: 9.9, largest: 10.3 }
  expect span_of("10 0 -0.1") == Span { nominal: 10, smallest: 9.9, largest: 10 }
  expect span_of("10 +0.3 +0.1") == Span { nominal: 10, smallest: 10.1, largest: 10.3 }
  expect span_of("-10 +0.3 0") == Span { nominal: -10, smallest: -10, largest: -9.7 }
}

test "a dimension's own unit covers its length and its tolerance" {
  expect span_of(".5 +.01 -.005 in") == Span { nominal: 12.7, smallest: 12.573, largest: 12.954 }
  expect span_of("500 ±5 thou") == Span { nominal: 12.7, smallest: 12.573, largest: 12.827 }
}

test "comments, blank lines, tabs, CR LF and a byte-order mark are accepted" {
  sheet = Sheet.read(
    "\u{feff}# a part\r\n\r\nunits in # usual\r\n\tdimension d\thole#1 -> é 1 ±0 #x\r\nfeatures é\r\nfeatures hole#1"
  )
  span = Span { nominal: 25.4, smallest: 25.4, largest: 25.4 }
  expect sheet.unit == :inch
  expect sheet.drawing.dimensions() == [Dimension { name: "d", from: "hole#1", to: "é", span }]
}

test "a statement that can't be read is reported with its line" {
  expect mistake_in(each("", "features a", "units", "units mm in")) == (1, :units_not_first)
  expect mistake_in("\nunits feet") == (2, :unknown_unit("feet"))
  expect mistake_in("{heading}units in") == (3, :repeated_units)
  expect mistake_in("{heading}dimention d a -> b 1 ±0") == (3, :unknown_statement("dimention"))
  expect mistake_in("{heading}dimension {each("", "d a b 1 ±0", "a -> b 1 ±0", "d a -> b")}")
    == (3, :malformed_dimension)
}

fn mistake_in_size(size: Str) -> Mistake? {
  (try mistake_in("{heading}dimension d a -> b {size}")).1
}

test "a size is never guessed or rounded" {
  expect mistake_in_size(
    each("10", "10 mm", "10 0.1", "10 +0.1", "10 0.3 0.1", "10 +0.3 -0.1 -0.2")
  ) == :malformed_tolerance
  expect mistake_in_size(each("10 -0.1 +0.3", "10 ±-0.1")) == :bad_limits(:limits_crossed)
  expect mistake_in_size("9000000000 ±1") == :bad_limits(:too_long)
  expect mistake_in_size("10,5 ±0.1") == :not_a_number("10,5")
  expect mistake_in_size("10 ±0.1mm") == :not_a_number("0.1mm")
  expect mistake_in_size("10 ±0.1 feet") == :unknown_unit("feet")
  expect mistake_in_size("10 ±0.0000000001") == :inexact_number("0.0000000001")
  expect mistake_in_size("0.000000001 ±0 in") == :inexact_number("0.000000001")
  expect mistake_in_size("1e30 ±0") == :inexact_number("1e30")
}

test "a size reads back as it was written" (nominal: i32, over: u32, under: u32) {
  (length, plus, minus) =
    (Millimetres.units(nominal), Millimetres.units(over), Millimetres.units(under))
  expect span_of("{length} +{plus} -{minus}")
    == Span { nominal: length, smallest: length - minus, largest: length + plus }
}

test "a damaged file is read or refused, and never panics" (position: u16, new_byte: u8?) {
  var bytes =
    copy "{heading}features c\ndimension d a -> b 1 +.3 -.1 in\ndimension e c -> b 9e9 ±0 # x".bytes
  index = Int(position) % bytes.size
  if new_byte is some(byte) { bytes[index] = byte } else { bytes.truncate(index) }
  _ = Sheet.read(bytes.utf8_lossy()) catch _ { return }
}

test "a bad line's message gives its number" {
  line = BadLine { number: 2, mistake: :unknown_unit("feet") }
  expect "{line}" == "line 2: 'feet' isn't one of the units um, mm, cm, m, thou, in"
}
