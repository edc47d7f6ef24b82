// Picks out pieces of a text by their positions, so that a shortened name can only be made of its
// own letters.
import unicode
import ./numbers
import ./orders { Order }

// The bytes of a text from `start` up to, but not including, `end`.
pub data Piece { start: Size, end: Size } where start <= end

// Whether each piece comes after the one before it, with nothing in both.
pub spec fn are_in_order(pieces: [Piece]) -> Bool {
  every j in 0..pieces.size {
    every i in 0..j { pieces[i].end <= pieces[j].start }
  }
}

// Whether `shown` is those pieces of the text, in order, with an ellipsis between each two.
pub spec fn is_cut_from(shown: Str, text: Str, pieces: [Piece]) -> Bool {
  are_in_order(pieces)
    and pieces.all(piece => piece.end <= text.size)
    and shown.bytes == pieces.map(piece => text.bytes[piece.start..piece.end]).join("…")
}

pub fn cut(text: Str, pieces: [Piece]) -> Text {
  proved require are_in_order(pieces)

  claim is_cut_from(result, text, pieces)

  pieces.map(piece => text[piece.start..piece.end]).join("…")
}

// Puts pieces in order, and joins those that overlap or have only a byte between them.
pub fn joined(pieces: [Piece]) -> List<Piece> {
  claim are_in_order(result)

  var runs = List<Piece>()
  for piece in pieces.sorted_by(piece => piece.start) {
    if runs.last() is some(last) and piece.start <= last.end + 1 {
      runs[runs.size - 1] = Piece { ..last, end: max(last.end, piece.end) }
    } else {
      runs.push(piece)
    }
  }

  runs
}

pub fn Piece.trim_start(self, text: Str) -> Piece {
  Piece { ..self, start: @end - text[@start..@end].trim_start().size }
}

pub fn Piece.trim_end(self, text: Str) -> Piece {
  Piece { ..self, end: @start + text[@start..@end].trim_end().size }
}

// What a cut mustn't split. It never splits a letter.
pub type Unbroken =
  | letters     // nothing counts as a number
  | digit_runs  // each run of digits, in any script, counts as one
  | numbers     // those that numbers.stet reads, such as 4.5 and 1-1/2

// What a shift's labels, names and headings keep whole.
pub fn Unbroken.in_shift(order: Order) -> Unbroken {
  match order {
    :by_letter => :letters
    :by_size => :numbers
  }
}

// The positions in a text at which a cut would split a number.
pub type NumberPlaces { is_inside: List<Bool> }

pub fn NumberPlaces.new(text: Str, unbroken: Unbroken) -> NumberPlaces {
  var is_inside = List<Bool>()
  match unbroken {
    :letters => {}
    :digit_runs => {
      var follows_digit = false
      for char in text.chars {
        is_inside.push(follows_digit and unicode.is_digit(char))
        is_inside.grow_by(char.utf8_size() - 1, false)
        follows_digit = unicode.is_digit(char)
      }
    }
    :numbers => while is_inside.size < text.size {
      size = max(numbers.leading_size(text.bytes[is_inside.size..]), 1)
      is_inside.push(false)
      is_inside.grow_by(size - 1, true)
    }
  }

  NumberPlaces { is_inside }
}

pub fn NumberPlaces.has(self, byte: Int) -> Bool { @is_inside.get(byte) == some(true) }

// Where each of a text's letters begins, and where the last one ends.
pub type Letters { edges: List<Size>, in_numbers: NumberPlaces }
  claim @edges.size > 0
  claim every j in 0..@edges.size {
    every i in 0..j { @edges[i] <= @edges[j] }
  }

pub fn Letters.new(text: Str, unbroken: Unbroken) -> Letters {
  var edges: List<Size> = [0]
  for letter in unicode.graphemes(text) { edges.push(edges[edges.size - 1] + letter.size) }
  Letters { edges, in_numbers: NumberPlaces(text, unbroken) }
}

pub fn Letters.count(self) -> Size { @edges.size - 1 }

// Returns how many letters begin before that byte.
pub fn Letters.count_before(self, byte: Size) -> Size {
  @edges.partition_point(edge => edge < byte)
}

// Whether a cut just before that letter would split a number.
pub fn Letters.splits_number(self, letter: Size) -> Bool { @in_numbers.has(@edges[letter]) }

// Moves a cut that would split a number to that number's start.
pub fn Letters.round_down(self, letter: Size) -> Size {
  var at = letter
  while @splits_number(at) { at -= 1 }
  at
}

// Moves a cut that would split a number to that number's end.
pub fn Letters.round_up(self, letter: Size) -> Size {
  var at = letter
  while @splits_number(at) { at += 1 }
  at
}

// If stopping at that byte would split a number, returns the byte to stop at instead.
pub fn Letters.stop_before_number(self, byte: Size) -> Size? {
  if not @in_numbers.has(byte) { return none }
  @edges[@round_down(@count_before(byte + 1) - 1)]
}

// Returns the letters from `first` up to, but not including, `end`.
pub fn Letters.piece(self, first: Size, end: Size) -> Piece {
  Piece { start: @edges[first], end: @edges[end] }
}

// Whether the piece ends before that letter begins, if there's such a letter.
pub spec fn Letters.is_before(self, piece: Piece, letter: Int) -> Bool {
  if @edges.get(letter) is some(edge) { piece.end <= edge }
}
