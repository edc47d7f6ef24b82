// A slow, plain reading of numbers, in the words of README.md, for tests to compare the code with.
import big { Nat }
import random

// A numerator and a denominator.
pub data Value { above: Nat, below: Nat }

pub fn Value.is_below(self, other: Value) -> Bool {
  @above.mul(other.below).compare(other.above.mul(@below)) < 0
}

fn whole_number(text: Str) -> Nat? {
  if text.bytes.all(byte => byte.is_digit()) { Nat.parse_decimal(text) } else { none }
}

fn fraction(text: Str) -> Value? {
  [above, below] = text.split('/').list() else return none
  value = Value { above: try whole_number(above), below: try whole_number(below) }
  is_proper = not value.above.is_zero() and value.above.compare(value.below) < 0
  if is_proper and "{value.below}" is "2" | "4" | "8" | "16" | "32" | "64" { value } else { none }
}

// Returns none unless all of the text is one number.
pub fn value_of(text: Str) -> Value? {
  if whole_number(text) is some(above) { return Value { above, below: Nat.from_u64(1) } }
  if text.split('.').list() is [before, after] and before != "" and after != "" {
    return Value {
      above: try whole_number(before + after),
      below: Nat.from_u64(10).pow(after.size),
    }
  }

  [whole, rest] = text.split('-').list() else return fraction(text)
  part = try fraction(rest)
  Value { above: (try whole_number(whole)).mul(part.below).add(part.above), below: part.below }
}

// Splits a name into its numbers and its other characters.
pub fn pieces_of(name: Str) -> List<Text> {
  var found = List<Text>(), rest = name
  while rest.bytes.decode_char(0) is some((_, char_size)) {
    var longest = Int(char_size)
    for size in 1..=rest.skip(0, number_chars) {
      splits_run = size < rest.size and rest[size].is_digit()
      if not splits_run and value_of(rest[..size]) is not none { longest = size }
    }

    found.push(rest[..longest])
    rest = rest[longest..]
  }

  found
}

const number_chars = ascii_set("0123456789./-")

pub fn numbers_in(text: Str) -> List<Text> { pieces_of(text).filter(piece => piece[0].is_digit()) }

// Compares two names by their pieces.
pub fn is_before(a: [Text], b: [Text]) -> Bool {
  for i in 0..min(a.size, b.size) {
    if a[i] == b[i] { continue }
    if value_of(a[i]) is some(left) and value_of(b[i]) is some(right) {
      if left.is_below(right) { return true }
      if right.is_below(left) { return false }
    }

    return a[i] < b[i]
  }

  a.size < b.size
}

// Side by side, these make every form of number, and many near misses.
const fragments: List<Str> = [
  "0", "1", "2", "5", "8", "10", "64", "999999999", "0.5", "1/2", "3/8", "/16", "-1/2", ".", "/",
  "-", ",", " 1", " X", "M",
]

// Returns different names in capitals, each of which begins as an earlier one does.
pub fn similar_names(edit rng: random.Rng, most: Size) -> List<Text> {
  var names: List<Text> = [""]
  for _ in 0..most {
    var name = copy names[rng.below(names.size)]
    for _ in 0..=rng.below(3) { name.add(fragments[rng.below(fragments.size)]) }
    names.push_unique(name.trim())
  }

  copy names[1..]
}
