// The units in which lengths are read and shown.
part of lengths

pub table Unit | symbol: Str | plural: Str   | picometres: Int   | usual_places: Places {
  micrometre   | "um"        | "micrometres" | 1_000_000         | 1
  millimetre   | "mm"        | "millimetres" | 1_000_000_000     | 3
  centimetre   | "cm"        | "centimetres" | 10_000_000_000    | 4
  metre        | "m"         | "metres"      | 1_000_000_000_000 | 6
  thou         | "thou"      | "thou"        | 25_400_000        | 1
  inch         | "in"        | "inches"      | 25_400_000_000    | 4
}

pub const unit_symbols: Text = Unit.all.map(unit => unit.symbol).join(", ")

pub fn Unit.from_symbol(symbol: Str) -> Unit? {
  Unit.all.first_where(unit => unit.symbol == symbol)
}

pub Unit is Shown, FromText {
  misfit = "must be one of {unit_symbols}"
  fn text(self) -> Text { @symbol }
  fn read(symbol: Str) -> Unit? { Unit.from_symbol(symbol) }
}

// A number as it's written, before its unit is applied.
pub type Number = Decimal(9)

// Returns the length that's `number` of this unit, or none if no Length is exactly that.
pub fn Unit.length(self, number: Number) -> Length? {
  // A length is never rounded on its way in.
  claim if result is some(length) { length.units * 1_000_000_000 == number.units * @picometres }

  // Nor is one refused if it can be held.
  claim if result is none {
    every length: Length { length.units * 1_000_000_000 != number.units * @picometres }
  }

  scaled = i128(number.units) * @picometres
  if scaled % 1_000_000_000 != 0 { return none }
  from_picometres(scaled / 1_000_000_000)
}
