// Reads the numbers in a name: 40, 008, 4.5, 3/8 and 1-1/2.
const digits = ascii_set("0123456789")

// Returns the size of the number that the text begins with, or 0 if it doesn't begin with one.
pub fn leading_size(text: [u8]) -> Size {
  claim result <= text.size and (result > 0) == (text.size > 0 and text[0].is_digit())
  claim every i in 0..result { text[i] != ' ' }

  // A run of digits is taken whole.
  claim result == text.size or not text[result].is_digit()

  whole = text.skip(0, digits)
  if whole == 0 or whole == text.size { return whole }

  second = text.skip(whole + 1, digits)
  match text[whole] {
    '.' if second > whole + 1 => second
    '/' if millionths(text[..second]) is not none => second
    '-' if second < text.size => {
      third = text.skip(second + 1, digits)
      if millionths(text[whole + 1..third]) is not none { third } else { whole }
    }
    else => whole
  }
}

// Returns the value of a fraction such as 3/8, which is exact, or none for any other text.
fn millionths(fraction: [u8]) -> Int? {
  claim if result is not none {
    fraction.size > 0
      and fraction[fraction.size - 1].is_digit()
      and fraction.has('/')
      and every byte in fraction { byte.is_digit() or byte == '/' }
  }

  (above, below) = fraction.cut('/')
  numerator = try above.parse_digits(10)
  denominator = try (try below).parse_digits(10)
  if denominator is 2 | 4 | 8 | 16 | 32 | 64 and 0 < numerator < denominator {
    numerator * 1_000_000 / denominator
  } else {
    none
  }
}

// Returns digits that are in alphabetical order when the numbers are in order of value, and are the
// same for the same value. They're the length of the whole part, that part, and the decimals.
pub fn value_key(number: [u8]) -> List<u8> {
  claim result.size > 0 and result[0].is_digit()
  claim number.has(' ') or not result.has(' ')

  (padded, decimals) = as_decimal(number)
  whole = padded[padded.skip(0, "0")..]

  // A length may be too large for one digit, so it's written as nines and a remainder.
  var key = List.filled(whole.size / 9, u8('9'))
  key.push('0' + u8(whole.size % 9))
  key.extend(whole)
  if decimals.find_last_where(digit => digit != '0') is some(last) { key.extend(decimals[..=last]) }
  key
}

// Returns the digits before the point and those after it.
fn as_decimal(number: [u8]) -> ([u8], List<u8>) {
  (whole, fraction) = if number.find('-') is some(hyphen) {
    (number[..hyphen], number[hyphen + 1..])
  } else {
    (number[..0], number)
  }

  if millionths(fraction) is some(value) { return (whole, value.zero_pad(6).into_bytes()) }
  (before, after) = number.cut('.')
  (before, after else "")
}

// A text's first number stays the same if the text is cut after it, and not between two digits.
pub proof fn cut_keeps_leading_number(text: [u8], at: Int) {
  require text.size <= Size.max_items(), 0 < at < text.size, leading_size(text) <= at
  require not (text[at - 1].is_digit() and text[at].is_digit())

  claim leading_size(text[..at]) == leading_size(text)
}
