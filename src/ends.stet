// What's shown of a text that may have been cut, and whether two such cuts read alike. A screen has
// a list for each button, of the ends that it shows: two, one or none.
import ./menu
import ./pieces { Letters, Piece, Unbroken }

// Follows the end of a range that stops at exactly that name.
pub const exact_mark = "■"

// What's shown for a label's end, a name or a bin, and the whole text that it stands for.
pub type End {
  pub readonly text: Text,
  pub readonly shown: Text,
  in_capitals: Text,
  pub readonly kept: List<Piece>,
}
  // **Taken in order.** However an end is shortened, it shows only pieces of its own text.
  claim pieces.is_cut_from(@shown, @text, @kept)

pub fn End.new(text: Str, kept: [Piece]) -> End {
  proved require pieces.are_in_order(kept)

  claim result.text == text

  shown = pieces.cut(text, kept)
  End { text, shown, in_capitals: menu.capitals(shown), kept }
}

pub fn End.whole(text: Str) -> End {
  claim result.text == text and result.shown == text

  End(text, [Piece { start: 0, end: text.size }])
}

pub fn End.shows(self, part: Piece) -> Bool {
  @kept.any(piece => piece.start <= part.start and part.end <= piece.end)
}

// Keeps that many letters, and drops the middle. A number that this would split is dropped too,
// unless the text begins or finishes with it, and then all of it is kept.
pub fn shorten(text: Str, unbroken: Unbroken, kept: Size) -> End {
  claim result.text == text

  letters = Letters(text, unbroken)
  count = letters.count()
  if count <= kept + 1 { return End.whole(text) }

  var head_end = kept / 2, tail_start = count - (kept - kept / 2)
  if letters.splits_number(head_end) {
    head_end = max(letters.round_down(head_end), letters.round_up(1))
  }

  if letters.splits_number(tail_start) {
    tail_start = min(letters.round_up(tail_start), finish_start(text, letters))
  }

  if tail_start <= head_end + 1 { return End.whole(text) }

  head = letters.piece(0, head_end)
  tail = letters.piece(tail_start, count)
  End(text, [head.trim_end(text), tail.trim_start(text)])
}

// Returns where the text's last letter or number begins, not counting a mark after it.
pub fn finish_start(text: Str, letters: Letters) -> Size {
  has_mark = letters.count() > 1 and text.ends_with(exact_mark)
  letters.round_down(letters.count() - if has_mark { 2 } else { 1 })
}

// Whether there's an end for each of the texts, in the same order.
pub spec fn stand_for(own: [End], texts: [Text]) -> Bool {
  own.size == texts.size and every side, end in own { end.text == texts[side] }
}

pub spec fn have_same_texts(a: [End], b: [End]) -> Bool {
  a.size == b.size and every side, end in a { end.text == b[side].text }
}

// Capitals and accents don't tell two ends apart, unless their texts differ in nothing else.
pub fn End.reads_like(self, other: End) -> Bool {
  @shown == other.shown
    or (@in_capitals == other.in_capitals and menu.capitals(@text) != menu.capitals(other.text))
}

// Whether none of that button's ends shows the same letters as another end on the screen.
pub spec fn stands_out(screen: [List<End>], button: Int) -> Bool {
  every side, end in screen[button] {
    every other_button, others in screen {
      every other_side, other in others {
        if other.shown == end.shown { other_button == button and other_side == side }
      }
    }
  }
}

// Whether one of that button's ends reads like another end on the screen, on any button.
pub fn is_unclear(screen: [List<End>], button: Size) -> Bool {
  claim result or stands_out(screen, button)

  not would_be_clear(screen[button], screen, button)
}

// Whether these ends, in place of that button's, would read like no other end on the screen.
pub fn would_be_clear(own: [End], screen: [List<End>], button: Size) -> Bool {
  own.all(end => {
    // Every end reads like itself.
    own.count(other => end.reads_like(other)) == 1 and every other_button, others in screen {
      other_button == button or not others.any(other => end.reads_like(other))
    }
  })
}

pub fn is_any_unclear(screen: [List<End>]) -> Bool {
  claim result or every button in 0..screen.size { stands_out(screen, button) }

  any button in 0..screen.size { is_unclear(screen, button) }
}
