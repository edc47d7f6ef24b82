// The two orders that a menu can have. Each reads a name as a row of pieces, and compares those.
import ./numbers

// By letter, M10 comes before M4. By size, a number is one piece, and goes by its value.
pub type Order = by_letter | by_size

// Returns the size of the text's first piece, which is a number or else one byte.
pub fn Order.piece_size(self, text: [u8]) -> Size {
  match self {
    :by_letter => 1
    :by_size => max(numbers.leading_size(text), 1)
  }
}

// The positions in a text at which a cut would split a number.
pub type NumberPlaces { is_inside: List<Bool> }

pub fn NumberPlaces.new(text: [u8], order: Order) -> NumberPlaces {
  var is_inside = List<Bool>()
  while order is :by_size and is_inside.size < text.size {
    size = order.piece_size(text[is_inside.size..])
    is_inside.push(false)
    is_inside.grow_by(size - 1, true)
  }

  NumberPlaces { is_inside }
}

pub fn NumberPlaces.has(self, byte: Int) -> Bool { @is_inside.get(byte) == some(true) }

// Returns bytes that compare as the names do. One name's rank begins with another's just when it
// begins with the same pieces, so the rank of M1 begins that of M1 X 5, and not that of M10.
pub fn Order.rank(self, name: [u8]) -> List<u8> {
  claim result == @ranked(name)

  if self is :by_letter { return name }

  var rank = List<u8>(), rest = name
  while not rest.is_empty() {
    size = @piece_size(rest)
    if rest[0].is_digit() {
      // This begins with a digit, so it goes where one does. A space comes before all that a number
      // has, so the value decides first, and then the spelling, whatever follows.
      rank.extend(concat([numbers.value_key(rest[..size]), " ", rest[..size], " "]))
    } else {
      rank.push(rest[0])
    }

    rest = rest[size..]
  }

  rank
}

// A name's rank, for claims to use.
pub spec fn Order.ranked(self, name: [u8]) -> [u8] {
  require name.size <= Size.max_items()
  decreases name.size

  if self is :by_letter or name.is_empty() { return name }
  size = @piece_size(name)
  piece_rank(name[..size]) + @ranked(name[size..])
}

spec fn piece_rank(piece: [u8]) -> [u8] {
  require 0 < piece.size <= Size.max_items()

  if piece[0].is_digit() { numbers.value_key(piece) + " " + piece + " " } else { piece }
}
