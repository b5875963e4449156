// Rounds lengths to the places that are printed.
part of lengths

// Twelve places show a picometre in the largest unit.
pub type Places = Int where 0 <= it <= 12

// How lengths are shown.
pub data Scale { unit: Unit, places: Places }

// A length as it's shown. 1.25 is the digits 125, with two places.
pub data Figure { digits: i128, places: Places }

const powers_of_ten: [Int; 13] = [
  1, 10, 100, 1_000, 10_000, 100_000, 1_000_000, 10_000_000, 100_000_000, 1_000_000_000,
  10_000_000_000, 100_000_000_000, 1_000_000_000_000,
]

// Returns the largest figure that isn't above the length. Use it for a lower limit.
pub fn ExactLength.round_down(self, scale: Scale) -> Figure {
  claim result.places == scale.places
  claim scale.is_rounded_down(result.digits, self)

  // However slight an overlap is, it still shows as one.
  claim (result.digits < 0) == (@halves < 0)

  @round(scale, :floor)
}

// Returns the smallest figure that isn't below the length. Use it for an upper limit.
pub fn ExactLength.round_up(self, scale: Scale) -> Figure {
  claim result.places == scale.places
  claim scale.is_rounded_up(result.digits, self)

  @round(scale, :ceiling)
}

pub fn ExactLength.round_to_nearest(self, scale: Scale) -> Figure {
  claim result.places == scale.places
  claim scale.is_nearest(result.digits, self)

  @round(scale, :half_even)
}

pub fn ExactLength.needs_rounding(self, scale: Scale) -> Bool {
  @round_down(scale) != @round_up(scale)
}

fn ExactLength.round(self, scale: Scale, rounding: Round) -> Figure {
  scaled = @halves * powers_of_ten[scale.places]
  digits = scaled.div_round(2 * scale.unit.picometres, rounding) else panic("a unit isn't zero")
  Figure { digits, places: scale.places }
}

// Positive if a figure with these digits is longer than the length, and negative if it's shorter.
pub spec fn Scale.excess(self, digits: Int, length: ExactLength) -> Int {
  digits * 2 * @unit.picometres - length.halves * 10.power(@places)
}

pub spec fn Scale.is_rounded_down(self, digits: Int, length: ExactLength) -> Bool {
  @excess(digits, length) <= 0 < @excess(digits + 1, length)
}

pub spec fn Scale.is_rounded_up(self, digits: Int, length: ExactLength) -> Bool {
  @excess(digits - 1, length) < 0 <= @excess(digits, length)
}

pub spec fn Scale.is_nearest(self, digits: Int, length: ExactLength) -> Bool {
  -@unit.picometres <= @excess(digits, length) <= @unit.picometres
}

pub Figure is Shown {
  fn text(self) -> Text {
    claim is_numeral(result.bytes, @places) and digits_of(result.bytes, @places) == @digits
    claim result.starts_with("-") == (@digits < 0)

    sign = if @digits < 0 { "-" } else { "" }
    padded = @digits.abs().text().pad_start(@places + 1, '0')
    point = padded.size - @places
    prove value_of_digits(padded.bytes, 10) == @digits.abs() by {
      zeros_add_nothing(padded.size - decimal(@digits.abs()).size, decimal(@digits.abs()))
    }

    if @places == 0 { return "{sign}{padded}" }
    text = "{sign}{padded[..point]}.{padded[point..]}"
    prove without_point(unsigned(text.bytes), @places) == padded.bytes
    text
  }
}

// For callers
//
// These do the same for a caller that has a Length. The library's reports don't use them, since
// they have to show any half picometre too.

pub fn Scale.round_down(self, length: Length) -> Figure {
  claim result.places == @places
  claim @is_rounded_down(result.digits, exact(length))
  claim (result.digits < 0) == (length < 0)

  exact(length).round_down(self)
}

pub fn Scale.round_up(self, length: Length) -> Figure {
  claim result.places == @places
  claim @is_rounded_up(result.digits, exact(length))

  exact(length).round_up(self)
}

pub fn Scale.round_to_nearest(self, length: Length) -> Figure {
  claim result.places == @places
  claim @is_nearest(result.digits, exact(length))

  exact(length).round_to_nearest(self)
}

pub fn Scale.is_exact(self, length: Length) -> Bool { not exact(length).needs_rounding(self) }
