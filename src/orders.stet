// The two orders that a menu can have. Each reads a name as a row of pieces, and compares those.
part proofs/orders

import ./numbers

// By letter, M10 comes before M4. By size, a number is one piece, and goes by its value.
pub type Order = by_letter | by_size

// Returns the size of the text's first piece, which is a number or else one byte.
pub fn Order.piece_size(self, text: [u8]) -> Size {
  claim 1 <= result <= max(text.size, 1)

  match self {
    :by_letter => 1
    :by_size => max(numbers.leading_size(text), 1)
  }
}

// Returns bytes that compare as the names do. One name's rank begins with another's just when it
// begins with the same pieces, so the rank of M1 begins that of M1 X 5, and not that of M10.
pub fn Order.rank(self, name: [u8]) -> List<u8> {
  claim result == @ranked(name)

  if self is :by_letter { return name }

  var rank = List<u8>(), rest = name
  while not rest.is_empty() {
    invariant rank + @ranked(rest) == @ranked(name)

    size = @piece_size(rest)
    if rest[0].is_digit() {
      // This begins with a digit, so it goes where one does. A space comes before all that a number
      // has, so the value decides first, and then the spelling, whatever follows.
      rank.extend(concat([numbers.value_key(rest[..size]), " ", rest[..size], " "]))
    } else {
      rank.push(rest[0])
    }

    rest = rest[size..]
  }

  rank
}

// A name's rank, for claims to use. Only a proof can have a name that's longer than any list.
pub spec fn Order.ranked(self, name: [u8]) -> [u8] {
  decreases name.size

  if self is :by_letter or name.is_empty() or name.size > Size.max_items() { return name }
  size = @piece_size(name)
  piece_rank(name[..size]) + @ranked(name[size..])
}

spec fn piece_rank(piece: [u8]) -> [u8] {
  require 0 < piece.size <= Size.max_items()

  if piece[0].is_digit() { value_of(piece) + " " + piece + " " } else { piece }
}

// A proof needs some value even where the code would run out of memory.
spec fn value_of(number: [u8]) -> [u8] {
  require number.size <= Size.max_items()

  value_key_if_any(number) else "0"
}

// To a proof, this is none if the call doesn't return.
fn value_key_if_any(number: [u8]) -> List<u8>? { numbers.value_key(number) }

// Whether that position is between two of the name's pieces, or at one of its ends.
pub spec fn Order.is_edge(self, name: [u8], at: Int) -> Bool {
  decreases name.size

  if at == 0 { return true }
  if not (0 < at <= name.size <= Size.max_items()) { return false }
  size = @piece_size(name)
  @is_edge(name[size..], at - size)
}

// Cutting a name between two pieces doesn't change how either side is read.
pub proof fn ranks_join(order: Order, name: [u8], at: Int) {
  require name.size <= Size.max_items(), 0 <= at <= name.size, order.is_edge(name, at)
  decreases name.size

  claim order.ranked(name) == order.ranked(name[..at]) + order.ranked(name[at..])

  if order is :by_size and 0 < at < name.size {
    size = order.piece_size(name)
    ranks_join(order, name[size..], at - size)
    no_edge_between_digits(name, at)
    numbers.cut_keeps_leading_number(name, at)
  }
}

// **That very number.** A rank only begins with another if the name begins with those same pieces.
pub proof fn ranks_tell_names_apart(order: Order, start: [u8], name: [u8]) {
  require start.size <= Size.max_items(), name.size <= Size.max_items()
  decreases start.size

  claim if order.ranked(start).is_prefix_of(order.ranked(name)) {
    start.is_prefix_of(name) and order.is_edge(name, start.size)
  }

  if start.size > 0 and name.size > 0 and order.ranked(start).is_prefix_of(order.ranked(name)) {
    a = order.piece_size(start)
    b = order.piece_size(name)
    if order is :by_size {
      same_first_piece(start[..a], order.ranked(start[a..]), name[..b], order.ranked(name[b..]))
    }

    ranks_tell_names_apart(order, start[a..], name[b..])
  }
}
