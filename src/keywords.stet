// Cuts a button's names so that they keep their keywords. Those are the words at which a name first
// differs from the others on the screen, and so they decide which button an item is under.
import ./ends { End }
import ./menu
import ./pieces { Letters, Piece }

// Returns which of the text's words are keywords, counting from 0. Capitals and accents only count
// against a text that differs in nothing else.
pub fn places(text: Str, others: [Text]) -> List<Size> {
  capitals = menu.capitals(text)
  others.filter_map(other => {
    other_capitals = menu.capitals(other)
    if other_capitals == capitals {
      first_difference(text, other)
    } else {
      first_difference(capitals, other_capitals)
    }
  })
}

fn first_difference(text: Str, other: Str) -> Size? {
  others = words_of(other)
  for place, word in words_of(text) {
    theirs = others.get(place) else return place
    if text[word.start..word.end] != other[theirs.start..theirs.end] { return place }
  }

  none
}

fn words_of(text: Str) -> List<Piece> {
  var words = List<Piece>(), start = 0
  for word in text.split(' ') {
    if not word.is_empty() { words.push(Piece { start, end: start + word.size }) }
    start += word.size + 1
  }

  words
}

// A label may stop before some of its name's keywords.
fn words_at(text: Str, own_places: [Size]) -> List<Piece> {
  words = words_of(text)
  own_places.filter_map(place => words.get(place))
}

// Returns a button's ends with their keywords, or none if they have them or there's no room. It
// changes as few as it can. If only one end's keywords fit, the other stays as it is.
pub fn restore(
  own: [End],
  own_places: [List<Size>],
  most: Size,
  fits: fn([End]) -> Bool,
) -> List<End>? {
  require own_places.size == own.size

  claim if result is some(cut) { ends.have_same_texts(cut, own) }

  words = List.filled_by(own.size, side => words_at(own[side].text, own_places[side]))
  sides = List.filled_by(own.size, side => Size(side))
  lacking = sides.filter(side => not words[side].all(word => own[side].shows(word)))
  if lacking.is_empty() { return none }

  singles: List<List<Size>> = lacking.map(side => [side])
  for chosen in [lacking, sides] + singles {
    if cut_again(own, chosen, words, most, fits) is some(cut) { return cut }
  }

  none
}

// Cuts those sides to their words and their last letter or number, and then lengthens their tails.
fn cut_again(
  own: [End],
  sides: [Size],
  words: [List<Piece>],
  most: Size,
  fits: fn([End]) -> Bool,
) -> List<End>? {
  claim if result is some(cut) { ends.have_same_texts(cut, own) }

  var cut = copy own, longer = List<(Size, Tail)>()
  for side in sides {
    invariant ends.have_same_texts(cut, own)

    choices = tails(own[side].text, most)
    cut[side] = with_tail(own[side].text, words[side], choices[0])
    for tail in choices[1..] { longer.push((side, tail)) }
  }

  if not fits(cut) { return none }

  // Two ends on one line share its room, and each gets its last word before either gets more.
  for (side, tail) in longer.sorted_by(((_, tail)) => (tail.is_past_last_word, tail.letters)) {
    shorter = replace(edit cut[side], with_tail(own[side].text, words[side], tail))
    if not fits(cut) { cut[side] = shorter }
  }

  cut
}

// How much of a text's end is kept.
data Tail { piece: Piece, letters: Int, is_past_last_word: Bool }

// Returns the shortest tail, and then the longer ones of up to `most` letters. Only the last word
// may be split, and never inside a number, whatever the shift's order.
fn tails(text: Str, most: Size) -> List<Tail> {
  letters = Letters(text, :numbers)
  last_word = words_of(text).last()?.start else 0
  finish = ends.finish_start(text, letters)
  var found = List<Tail>()
  for at in reverse min(max(letters.count() - most, 0), finish)..=finish {
    piece = letters.piece(at, letters.count())
    is_past_last_word = piece.start < last_word
    begins_word = at == 0 or text[piece.start - 1] == ' '
    if at == finish or begins_word or not (is_past_last_word or letters.splits_number(at)) {
      found.push(Tail { piece, letters: letters.count() - at, is_past_last_word })
    }
  }

  found
}

fn with_tail(text: Str, words: [Piece], tail: Tail) -> End {
  claim result.text == text

  // The empty piece puts an ellipsis in place of a start that's dropped.
  End(text, pieces.joined([Piece { start: 0, end: 0 }] + words + [tail.piece]))
}
