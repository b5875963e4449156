// The two kinds of length: a Length is what a caller gives and gets, and an ExactLength is what's
// worked out in between. The parts have the units that they're read in, and the figures that
// they're shown as.
//
// There are two kinds of rounding, and the library's names keep them apart:
// - `to_length`, `to_span` and `to_picometres` go from half-picometres to whole ones.
// - `round_down`, `round_up`, `round_to_nearest` and `needs_rounding` go to the places that are
//   printed.
// Two names that callers rely on say "round" for the first kind: `ExactSpan.rounded`, and the field
// `unrounded`, which stackup.stet explains.
part lengths/units, lengths/figures

import ./numerals { digits_of, is_numeral, unsigned, without_point, zeros_add_nothing }

// Millimetres, counted in whole picometres. An inch is exactly 25.4 mm, so metric and inch
// dimensions add up without rounding.
pub type Millimetres = Decimal(9)

// This is about all that 64 bits hold. It's symmetric, so that every length can be negated.
pub type Length = Millimetres where -9_000_000_000 <= it <= 9_000_000_000

// Returns none if that's too long for a Length.
pub fn from_picometres(picometres: i128) -> Length? {
  claim (result is not none) == fits(picometres)
  claim if result is some(length) { length.units == picometres }

  Length.of(Millimetres.units(try Int.of(picometres)))
}

pub spec fn fits(picometres: Int) -> Bool {
  -9_000_000_000_000_000_000 <= picometres <= 9_000_000_000_000_000_000
}

// A length as it's worked out, counted in half-picometres. Half of a Length is always one of these,
// though it may not be a Length. The two have the same range.
pub data ExactLength { halves: i128 }
  where -18_000_000_000_000_000_000 <= halves <= 18_000_000_000_000_000_000

pub fn exact(length: Length) -> ExactLength { ExactLength { halves: 2 * i128(length.units) } }

pub fn half_of(length: Length) -> ExactLength { ExactLength { halves: length.units } }

// Returns none if that's too long for an ExactLength.
pub fn from_halves(halves: i128) -> ExactLength? {
  claim (result is not none) == halves_fit(halves)
  claim if result is some(length) { length.halves == halves }

  if not (-18_000_000_000_000_000_000 <= halves <= 18_000_000_000_000_000_000) { return none }
  ExactLength { halves }
}

pub spec fn halves_fit(halves: Int) -> Bool {
  -18_000_000_000_000_000_000 <= halves <= 18_000_000_000_000_000_000
}

pub fn ExactLength.negated(self) -> ExactLength { ExactLength { halves: -@halves } }

// Says whether it's a whole number of picometres.
pub fn ExactLength.is_whole(self) -> Bool { @halves % 2 == 0 }

// Returns it in whole picometres. `rounding` says which way a half goes.
pub fn ExactLength.to_length(self, rounding: Round) -> Length {
  picometres = @halves.div_round(2, rounding) else panic("2 isn't zero")
  from_picometres(picometres) else panic("the two have the same range")
}
