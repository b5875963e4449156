// Exact lengths, and the units in which they're read and shown.

// Millimetres, counted in whole picometres. An inch is exactly 25.4 mm, so metric and inch
// dimensions add up without rounding.
pub type Millimetres = Decimal(9)

// This is about all that 64 bits hold. It's symmetric, so that every length can be negated.
pub type Length = Millimetres where -9_000_000_000 <= it <= 9_000_000_000

pub table Unit | symbol: Str | plural: Str   | picometres: Int   | usual_places: Places {
  micrometre   | "um"        | "micrometres" | 1_000_000         | 1
  millimetre   | "mm"        | "millimetres" | 1_000_000_000     | 3
  centimetre   | "cm"        | "centimetres" | 10_000_000_000    | 4
  metre        | "m"         | "metres"      | 1_000_000_000_000 | 6
  thou         | "thou"      | "thou"        | 25_400_000        | 1
  inch         | "in"        | "inches"      | 25_400_000_000    | 4
}

// Twelve places show a picometre in the largest unit.
pub type Places = Int where 0 <= it <= 12

pub const unit_symbols: Text = Unit.all.map(unit => unit.symbol).join(", ")

pub fn Unit.from_symbol(symbol: Str) -> Unit? {
  Unit.all.first_where(unit => unit.symbol == symbol)
}

pub Unit is Shown, FromText {
  misfit = "must be one of {unit_symbols}"
  fn text(self) -> Text { @symbol }
  fn read(symbol: Str) -> Unit? { Unit.from_symbol(symbol) }
}

// A number as it's written, before its unit is applied.
pub type Number = Decimal(9)

// Returns the length that's `number` of this unit, or none if no Length is exactly that.
pub fn Unit.length(self, number: Number) -> Length? {
  // A length is never rounded on its way in.
  claim if result is some(length) { length.units * 1_000_000_000 == number.units * @picometres }

  // Nor is one refused if it can be held.
  claim if result is none {
    every length: Length { length.units * 1_000_000_000 != number.units * @picometres }
  }

  scaled = i128(number.units) * @picometres
  if scaled % 1_000_000_000 != 0 { return none }
  from_picometres(scaled / 1_000_000_000)
}

// Returns none if that's too long for a Length.
pub fn from_picometres(picometres: i128) -> Length? {
  claim (result is not none) == fits(picometres)
  claim if result is some(length) { length.units == picometres }

  Length.of(Millimetres.units(try Int.of(picometres)))
}

pub spec fn fits(picometres: Int) -> Bool {
  -9_000_000_000_000_000_000 <= picometres <= 9_000_000_000_000_000_000
}

// A length as it's worked out, counted in half-picometres. Half of a Length is always one of these,
// though it may not be a Length. The two have the same range.
pub data ExactLength { halves: i128 }
  where -18_000_000_000_000_000_000 <= halves <= 18_000_000_000_000_000_000

pub fn exact(length: Length) -> ExactLength { ExactLength { halves: 2 * i128(length.units) } }

pub fn half_of(length: Length) -> ExactLength { ExactLength { halves: length.units } }

// Returns none if that's too long for an ExactLength.
pub fn from_halves(halves: i128) -> ExactLength? {
  claim (result is not none) == halves_fit(halves)
  claim if result is some(length) { length.halves == halves }

  if not (-18_000_000_000_000_000_000 <= halves <= 18_000_000_000_000_000_000) { return none }
  ExactLength { halves }
}

pub spec fn halves_fit(halves: Int) -> Bool {
  -18_000_000_000_000_000_000 <= halves <= 18_000_000_000_000_000_000
}

pub fn ExactLength.negated(self) -> ExactLength { ExactLength { halves: -@halves } }

// Says whether it's a whole number of picometres.
pub fn ExactLength.is_whole(self) -> Bool { @halves % 2 == 0 }

// Rounds to a whole number of picometres.
pub fn ExactLength.to_length(self, rounding: Round) -> Length {
  picometres = @halves.div_round(2, rounding) else panic("2 isn't zero")
  from_picometres(picometres) else panic("the two have the same range")
}

// How lengths are shown.
pub data Scale { unit: Unit, places: Places }

// A length as it's shown. 1.25 is the digits 125, with two places.
pub data Figure { digits: i128, places: Places }

const powers_of_ten: [Int; 13] = [
  1, 10, 100, 1_000, 10_000, 100_000, 1_000_000, 10_000_000, 100_000_000, 1_000_000_000,
  10_000_000_000, 100_000_000_000, 1_000_000_000_000,
]

// Returns the largest figure that isn't above the length. Use it for a lower limit.
pub fn ExactLength.round_down(self, scale: Scale) -> Figure {
  claim result.places == scale.places
  claim scale.is_rounded_down(result.digits, self)

  // However slight an overlap is, it still shows as one.
  claim (result.digits < 0) == (@halves < 0)

  @round(scale, :floor)
}

// Returns the smallest figure that isn't below the length. Use it for an upper limit.
pub fn ExactLength.round_up(self, scale: Scale) -> Figure {
  claim result.places == scale.places
  claim scale.is_rounded_up(result.digits, self)

  @round(scale, :ceiling)
}

pub fn ExactLength.round_to_nearest(self, scale: Scale) -> Figure {
  claim result.places == scale.places
  claim scale.is_nearest(result.digits, self)

  @round(scale, :half_even)
}

pub fn ExactLength.needs_rounding(self, scale: Scale) -> Bool {
  @round_down(scale) != @round_up(scale)
}

fn ExactLength.round(self, scale: Scale, rounding: Round) -> Figure {
  scaled = @halves * powers_of_ten[scale.places]
  digits = scaled.div_round(2 * scale.unit.picometres, rounding) else panic("a unit isn't zero")
  Figure { digits, places: scale.places }
}

// These do the same for a Length.
pub fn Scale.round_down(self, length: Length) -> Figure {
  claim result.places == @places
  claim @is_rounded_down(result.digits, exact(length))
  claim (result.digits < 0) == (length < 0)

  exact(length).round_down(self)
}

pub fn Scale.round_up(self, length: Length) -> Figure {
  claim result.places == @places
  claim @is_rounded_up(result.digits, exact(length))

  exact(length).round_up(self)
}

pub fn Scale.round_to_nearest(self, length: Length) -> Figure {
  claim result.places == @places
  claim @is_nearest(result.digits, exact(length))

  exact(length).round_to_nearest(self)
}

pub fn Scale.is_exact(self, length: Length) -> Bool { not exact(length).needs_rounding(self) }

// Positive if a figure with these digits is longer than the length, and negative if it's shorter.
pub spec fn Scale.excess(self, digits: Int, length: ExactLength) -> Int {
  digits * 2 * @unit.picometres - length.halves * 10.power(@places)
}

pub spec fn Scale.is_rounded_down(self, digits: Int, length: ExactLength) -> Bool {
  @excess(digits, length) <= 0 < @excess(digits + 1, length)
}

pub spec fn Scale.is_rounded_up(self, digits: Int, length: ExactLength) -> Bool {
  @excess(digits - 1, length) < 0 <= @excess(digits, length)
}

pub spec fn Scale.is_nearest(self, digits: Int, length: ExactLength) -> Bool {
  -@unit.picometres <= @excess(digits, length) <= @unit.picometres
}

pub spec fn Scale.is_between(self, least: ExactLength, digits: Int, most: ExactLength) -> Bool {
  @excess(digits, least) >= 0 and @excess(digits, most) <= 0
}

pub Figure is Shown {
  fn text(self) -> Text {
    claim is_numeral(result.bytes, @places) and digits_of(result.bytes, @places) == @digits
    claim result.starts_with("-") == (@digits < 0)

    sign = if @digits < 0 { "-" } else { "" }
    padded = @digits.abs().text().pad_start(@places + 1, '0')
    point = padded.size - @places
    prove value_of_digits(padded.bytes, 10) == @digits.abs() by {
      zeros_add_nothing(padded.size - decimal(@digits.abs()).size, decimal(@digits.abs()))
    }

    if @places == 0 { return "{sign}{padded}" }
    text = "{sign}{padded[..point]}.{padded[point..]}"
    prove without_point(unsigned(text.bytes), @places) == padded.bytes
    text
  }
}

// The text is a decimal number with just that many places, and perhaps a minus sign.
pub spec fn is_numeral(text: [u8], places: Int) -> Bool {
  number = unsigned(text)
  point = number.size - places - 1
  (if places == 0 { number.size > 0 } else { 0 < point < number.size and number[point] == '.' })
    and every byte in without_point(number, places) { '0' <= byte <= '9' }
}

// What a reader takes a numeral to say, counted in its last place. For "-1.25" that's -125.
pub spec fn digits_of(text: [u8], places: Int) -> Int {
  size = value_of_digits(without_point(unsigned(text), places), 10)
  if text.first() == '-' { -size } else { size }
}

pub spec fn unsigned(text: [u8]) -> [u8] {
  if text.first() == '-' { text[1..] } else { text }
}

pub spec fn without_point(number: [u8], places: Int) -> [u8] {
  point = number.size - places - 1
  if places > 0 and point >= 0 { number[..point] + number[point + 1..] } else { number }
}

proof fn zeros_add_nothing(count: Int, digits: [u8]) {
  claim value_of_digits(repeated_byte('0', count) + digits, 10) == value_of_digits(digits, 10)
}
