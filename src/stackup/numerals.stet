// What a printed number means to its reader. These are only for claims, and none of this is built.

// The text is a decimal number with just that many places, and perhaps a minus sign.
pub spec fn is_numeral(text: [u8], places: Int) -> Bool {
  number = unsigned(text)
  point = number.size - places - 1
  (if places == 0 { number.size > 0 } else { 0 < point < number.size and number[point] == '.' })
    and every byte in without_point(number, places) { '0' <= byte <= '9' }
}

// What a reader takes a numeral to say, counted in its last place. For "-1.25" that's -125.
pub spec fn digits_of(text: [u8], places: Int) -> Int {
  size = value_of_digits(without_point(unsigned(text), places), 10)
  if text.first() == '-' { -size } else { size }
}

pub spec fn unsigned(text: [u8]) -> [u8] {
  if text.first() == '-' { text[1..] } else { text }
}

pub spec fn without_point(number: [u8], places: Int) -> [u8] {
  point = number.size - places - 1
  if places > 0 and point >= 0 { number[..point] + number[point + 1..] } else { number }
}

internal proof fn zeros_add_nothing(count: Int, digits: [u8]) {
  claim value_of_digits(repeated_byte('0', count) + digits, 10) == value_of_digits(digits, 10)
}
