// Reads the end of a line: a dimension's size or a requirement's limits, and then any unit.
//
// A refusal blames the first of these that's wrong, and both readers take them in this order:
// 1. The last word, if it's the "min" or "max" of a limit that has no number.
// 2. The unit, since no number can be read without it.
// 3. A dimension's length.
// 4. The form of the tolerance or the limits.
// 5. Their numbers, from left to right.
//
// A tolerance or limits are *whole* if they have the right form, with a number wherever one goes.
// Whether those numbers can be held depends on the unit, and doesn't come into it.
import ./dimensions { Span }
import ./lengths { Length, Number, Unit }
import ./sheets { Mistake }

// Reads `LENGTH TOLERANCE [UNIT]`, and returns it with the unit that it's in.
internal fn read_size(words: [Str], sheet_unit: Unit) -> (Span, Unit) {
  length = words.first() else fail Mistake.malformed_dimension
  (written, unit) = split_off_unit(words[1..], sheet_unit, is_whole_tolerance)
  nominal = read_length(length, unit)
  tolerance = tolerance_in(written) else fail Mistake.malformed_tolerance
  (over, under) = tolerance.over_and_under(unit)
  span = Span.toleranced(nominal, over, under) catch error { fail Mistake.bad_limits(error) }
  (span, unit)
}

// Reads `[min X] [max Y] [UNIT]`, and returns the min and the max.
internal fn read_limits(words: [Str], sheet_unit: Unit) -> (Length?, Length?) {
  if lacks_last_number(words) { fail Mistake.malformed_requirement }
  (written, unit) = split_off_unit(words, sheet_unit, are_whole_limits)
  limits = limits_in(written) else fail Mistake.malformed_requirement
  (read_limit(limits.min, unit), read_limit(limits.max, unit))
}

// Units

// Returns the words before a line's own unit, if it has one, and the unit that they're in. The last
// word is the unit unless it could be meant for the last number. A word that's all letters can't
// be, and nor can one that follows a whole tolerance or whole limits.
fn split_off_unit(words: [Str], sheet_unit: Unit, are_whole: fn([Str]) -> Bool) -> ([Str], Unit) {
  last = words.last() else return (words, sheet_unit)
  before = words[..words.size - 1]
  could_be_last_number = not last.bytes.all(byte => byte.is_letter()) and not are_whole(before)
  if could_be_last_number { (words, sheet_unit) } else { (before, read_unit(last)) }
}

internal fn read_unit(symbol: Str) -> Unit {
  Unit.from_symbol(symbol) else fail Mistake.unknown_unit(symbol)
}

// Tolerances

// A tolerance as it's written, before its numbers are read.
type Tolerance = plus_or_minus(amount: Str) | deviations(upper: Str, lower: Str)

// Returns none if the words aren't in a tolerance's form. There's no default, since a tolerance
// that was forgotten would make a gap look safer than it is.
fn tolerance_in(words: [Str]) -> Tolerance? {
  match words {
    [word] => :plus_or_minus(try after_plus_or_minus(word))

    // In "±0.1 x" there's a word too many. Read as two deviations, it would have "±0.1" blamed for
    // not being a number.
    [first, _] if after_plus_or_minus(first) is some(amount) and is_number(amount) => none
    [upper, lower] => :deviations(upper, lower)
    else => none
  }
}

fn after_plus_or_minus(word: Str) -> Str? {
  word.strip_prefix("±") else word.strip_prefix("+-") else word.strip_prefix("+/-")
}

fn is_whole_tolerance(words: [Str]) -> Bool {
  match tolerance_in(words) else return false {
    :plus_or_minus(amount) => is_number(amount)
    :deviations(upper, lower) =>
      [upper, lower].all(word => is_number(word) and is_written_as_deviation(word))
  }
}

// Returns how far a length may run over and under.
fn Tolerance.over_and_under(self, unit: Unit) -> (Length, Length) {
  match self {
    :plus_or_minus(word) => {
      amount = read_length(word, unit)
      (amount, amount)
    }
    :deviations(upper, lower) => (read_deviation(upper, unit), -read_deviation(lower, unit))
  }
}

fn read_deviation(word: Str, unit: Unit) -> Length {
  deviation = read_length(word, unit)
  if not is_written_as_deviation(word) { fail Mistake.malformed_tolerance }
  deviation
}

// Only zero may go without a sign, since "0.3 0.1" could mean +0.3 -0.1 or +0.3 +0.1.
fn is_written_as_deviation(number: Str) -> Bool {
  if number.starts_with("+") or number.starts_with("-") { return true }

  // In "1 000 -0.5", the zeros are the length's thousands.
  Number.read(number) == 0 and not number.starts_with("000")
}

// Limits

// A requirement's limits as they're written, before their numbers are read.
type Limits { min: Str? = none, max: Str? = none }

// Returns none if the words aren't in the form of limits.
fn limits_in(words: [Str]) -> Limits? {
  match words {
    ["min", least] => Limits { min: least }
    ["max", most] => Limits { max: most }
    ["min", least, "max", most] => Limits { min: least, max: most }
    else => none
  }
}

fn are_whole_limits(words: [Str]) -> Bool {
  limits = limits_in(words) else return false
  (limits.min is not some(least) or is_number(least))
    and (limits.max is not some(most) or is_number(most))
}

// Says whether the last word is a "min" or a "max" that still needs its number. After whole limits
// it's taken for a unit instead, unless a number would make it part of them, as in "min 1 max".
fn lacks_last_number(words: [Str]) -> Bool {
  if words.last() is not some("min" | "max") { return false }
  not are_whole_limits(words[..words.size - 1]) or are_whole_limits(words + ["0"])
}

fn read_limit(word: Str?, unit: Unit) -> Length? { read_length(try word, unit) }

// Numbers

fn is_number(word: Str) -> Bool { word.to_float() is not none }

fn read_length(word: Str, unit: Unit) -> Length {
  if not is_number(word) { fail Mistake.not_a_number(word) }
  number = Number.read(word) else fail Mistake.inexact_number(word)
  unit.length(number) else fail Mistake.inexact_number(word)
}
