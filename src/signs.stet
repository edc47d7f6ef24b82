// Fits the buttons' labels into the room that they have, in the largest letters that it can.
import ./ends { End, have_same_texts }
import ./font { Scale }
import ./labels
import ./lookup { Step }
import ./menu { Button, Menu }
import ./pieces { Unbroken }
import ./telling

const arrow = "→"

pub data Room { columns: Size, rows: Size }

// The lines of large text on each button. They leave out the words that all the names begin with.
// A button has no lines if there's no room for the letters that tell it from another.
pub data Signs { scale: Scale, lines: List<List<Text>> }

// Whether the lines show that button's label, after the `skipped` bytes that are in the heading,
// however much its ends are shortened.
pub spec fn is_sign_of(lines: [Text], menu: Menu, button: Button, skipped: Size) -> Bool {
  any own: List<End> {
    is_layout(lines, own) and are_ends_of(own, menu, button, skipped)
  }
}

spec fn is_layout(lines: [Text], own: [End]) -> Bool {
  match own {
    [only] => lines == [only.shown]
    [from, to] => match lines {
      [line] => line.bytes == from.shown.bytes + " → " + to.shown.bytes
      [upper, lower] => upper == from.shown and lower.bytes == "→ " + to.shown.bytes
      else => false
    }
    else => false
  }
}

// A button for a single item may show more of its key than its label has.
spec fn are_ends_of(own: [End], menu: Menu, button: Button, skipped: Size) -> Bool {
  if button.range.end > menu.items.size { return false }

  label = menu.shown_label(button)
  if skipped > min(label.from.size, label.to.size) { return false }

  last = label.to.bytes[skipped..] + if label.is_to_exact { "■" } else { "" }
  match own {
    [from, to] => from.text.bytes == label.from.bytes[skipped..] and to.text.bytes == last
    [only] => (button.label.from == button.label.to and only.text.bytes == last)
      or (button.range.size() == 1
        and not label.is_to_exact
        and only.text.size >= label.from.size - skipped
        and appears_at(menu.shown_key(button.range.start).bytes, only.text.bytes, skipped))
    else => false
  }
}

// Returns none if there's no room for large letters. All the buttons get letters of one size, so
// that none looks more important than the others.
pub fn fit(menu: Menu, step: Step, room: Room) -> Signs? {
  // **Own label.** A button's large letters are its own label's, if it has any.
  claim if result is some(signs) {
    signs.lines.size == step.buttons.size and every press, lines in signs.lines {
      lines.is_empty()
        or is_sign_of(lines, menu, step.buttons[press], shared_words(menu, step).size)
    }
  }

  // **Never the same.** No two large ends show the same letters, on one button or on two. They
  // have to be the label's ends, or a whole line could pass for one.
  claim if result is some(signs) {
    any screen: List<List<End>> {
      screen.size == signs.lines.size and every press, lines in signs.lines {
        lines.is_empty()
          or (is_layout(lines, screen[press])
            and are_ends_of(screen[press], menu, step.buttons[press], shared_words(menu, step).size)
            and ends.stands_out(screen, press))
      }
    }
  }

  unbroken = Unbroken.in_shift(menu.order)
  skipped = shared_words(menu, step).size
  uncut = step.buttons.map(button => whole_ends(menu, button, skipped))
  prove every i, own in uncut { are_ends_of(own, menu, step.buttons[i], skipped) }
  whole_scale = largest_scale(uncut, room)
  scale: Scale = whole_scale else 1
  var screen = if whole_scale is none { try shortened(uncut, unbroken, room) } else { copy uncut }

  for index, button in step.buttons {
    invariant screen.size == step.buttons.size

    // Shortened or lengthened, each button's ends still stand for its own label.
    invariant every i, own in screen {
      own.is_empty() or are_ends_of(own, menu, step.buttons[i], skipped)
    }

    if button.range.size() == 1 and not button.label.is_to_exact {
      key = menu.shown_key(button.range.start)
      if leading_words(key[skipped..], room.columns, scale) is some(words)
          and words.size >= uncut[index][0].text.size {
        screen[index] = [End.whole(words)]
      }
    }
  }

  if ends.is_any_unclear(screen) { screen = told_apart(screen, unbroken, room, scale) }
  prove every i, own in screen {
    own.is_empty() or are_ends_of(own, menu, step.buttons[i], skipped)
  }

  Signs { scale, lines: screen.map(own => arrange(own, room, scale) else []) }
}

// Returns the words that the signs leave out.
pub fn shared_words(menu: Menu, step: Step) -> Text {
  claim if step.range.end <= menu.keys.size {
    every item in step.range.start..step.range.end {
      result.bytes.is_prefix_of(menu.keys[item].bytes)
    }
  }

  if step.range.size() == 1 { "" } else { labels.shared_words(menu.keys, menu.order, step.range) }
}

// Returns what a label says before it's fitted: its two ends, or one if they're the same.
fn whole_ends(menu: Menu, button: Button, skipped: Size) -> List<End> {
  label = menu.shown_label(button)
  from = label.from[skipped..]
  to = label.to[skipped..] + if label.is_to_exact { ends.exact_mark } else { "" }
  if button.label.from == button.label.to {
    [End.whole(to)]
  } else {
    [End.whole(from), End.whole(to)]
  }
}

fn largest_scale(uncut: [List<End>], room: Room) -> Scale? {
  for scale in reverse 1..=room.rows {
    if uncut.all(own => arrange(own, room, scale) is not none) { return scale }
  }

  none
}

// Puts the two ends on one line, or else on two.
fn arrange(own: [End], room: Room, scale: Scale) -> List<Text>? {
  claim if result is some(lines) and own.size <= 2 { is_layout(lines, own) }

  if own.is_empty() or font.height(scale) > room.rows { return none }

  one_line: List<Text> = [own.map(end => end.shown).join(" {arrow} ")]
  if fits(one_line, room, scale) { return one_line }

  [from, to] = own else return none
  two_lines: List<Text> = [from.shown, "{arrow} {to.shown}"]
  if fits(two_lines, room, scale) { two_lines } else { none }
}

fn fits(lines: [Text], room: Room, scale: Scale) -> Bool {
  font.height(scale, lines.size) <= room.rows
    and lines.all(line => font.width(line, scale) <= room.columns)
}

// A label gets no ends if it's only its numbers that don't fit. Returns none if the room is too
// small whatever is cut.
fn shortened(uncut: [List<End>], unbroken: Unbroken, room: Room) -> List<List<End>>? {
  claim if result is some(screen) {
    screen.size == uncut.size and every i, own in screen {
      have_same_texts(own, uncut[i]) or (unbroken is not :letters and own.is_empty())
    }
  }

  var screen = List<List<End>>()
  for own in uncut {
    short = shorten_to_fit(own, unbroken, room)
    if short is none and shorten_to_fit(own, :letters, room) is none { return none }
    screen.push(short else [])
  }

  screen
}

// The first letter, and the last with its mark.
const fewest_letters = 3

// A letter takes at least two columns, with the gap after it.
fn Room.most_letters(self) -> Size { @columns / 2 }

// Shows as many letters of each end as there's room for. The first ones place the name in the
// alphabet, and the last is the one that differs from the neighboring label.
fn shorten_to_fit(own: [End], unbroken: Unbroken, room: Room) -> List<End>? {
  claim if result is some(short) { have_same_texts(short, own) }

  for letters in reverse fewest_letters..=room.most_letters() {
    short = own.map(end => ends.shorten(end.text, unbroken, letters))
    if arrange(short, room, 1) is not none { return short }
  }

  none
}

// Shortens the labels again, on a screen where the usual way left some of their ends alike. That
// includes those with a rival, or A → COACH…M6 X 2 would stand beside C…S…2 and seem to cover it.
fn told_apart(usual: [List<End>], unbroken: Unbroken, room: Room, scale: Scale) -> List<List<End>> {
  claim result.size == usual.size
  claim every i, own in result { own.is_empty() or have_same_texts(own, usual[i]) }
  claim every i in 0..result.size { ends.stands_out(result, i) }

  texts = usual.map(own => own.map(end => end.text))
  outlines = usual.map(own => own.map(end => telling.outline(end.text, unbroken)))
  var screen = telling.tell_apart(texts, unbroken, unbroken, room.most_letters(), (_, own) => {
    arrange(own, room, scale) is not none
  })

  for index, edit own in screen {
    has_rival = outlines[index].any(
      outline => outlines.sum(others => others.count(other => other == outline)) > 1
    )
    if not ends.is_unclear(usual, index) and (own.is_empty() or not has_rival) {
      own = usual[index]
    }
  }

  // A label that was kept as it was could happen to read like a new one.
  List.filled_by(screen.size, index => {
    if ends.is_unclear(screen, index) { [] } else { screen[index] }
  })
}

// A button that leads straight to an item shows as many whole words of its name as fit.
fn leading_words(name: Str, columns: Size, scale: Scale) -> Text? {
  claim if result is some(words) { words.bytes.is_prefix_of(name.bytes) }

  var words: Text? = none
  for end in 1..=name.size {
    if end < name.size and name[end] != ' ' { continue }
    if font.width(name[..end], scale) > columns { break }
    words = name[..end].trim_end()
  }

  words
}
