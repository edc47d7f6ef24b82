// Fits the buttons' labels into the room that they have, in the largest letters that it can.
import unicode
import ./font { Scale }
import ./labels
import ./lookup { Step }
import ./menu { Button, Menu }

// Follows the end of a range that stops at exactly that name.
pub const exact_mark = "■"

const arrow = "→"

pub data Room { columns: Size, rows: Size }

// The lines of large text on each button. They leave out the words that all the names begin with.
pub data Signs { scale: Scale, lines: List<List<Text>> }

// What a label says, before it's fitted. `to` is none if the two ends are the same.
data Wording { from: Text, to: Text? }

// Returns none if there's no room for large letters. All the buttons get letters of one size, so
// that none looks more important than the others.
pub fn fit(menu: Menu, step: Step, room: Room) -> Signs? {
  skipped = shared_words(menu, step).size
  wordings = step.buttons.map(button => wording(button, skipped))
  var signs = try (largest(wordings, room) else shortened(wordings, room))
  for index, button in step.buttons {
    if button.range.size() == 1 and not button.label.is_to_exact {
      name = menu.keys[button.range.start][skipped..]
      if leading_words(name, room.columns, signs.scale) is some(words)
          and words.size >= wordings[index].from.size {
        signs.lines[index] = [words]
      }
    }
  }

  signs
}

// Returns the words that the signs leave out.
pub fn shared_words(menu: Menu, step: Step) -> Text {
  if step.range.size() == 1 { "" } else { labels.shared_words(menu.keys, step.range) }
}

fn wording(button: Button, skipped: Size) -> Wording {
  label = button.label
  from = label.from[skipped..]
  to = label.to[skipped..] + if label.is_to_exact { exact_mark } else { "" }
  if label.from == label.to { Wording { from: to, to: none } } else { Wording { from, to } }
}

fn largest(wordings: [Wording], room: Room) -> Signs? {
  for scale in reverse 1..=room.rows {
    lines = wordings.filter_map(words => arrange(words, room, scale))
    if lines.size == wordings.size { return Signs { scale, lines } }
  }

  none
}

// Puts the two ends on one line, or else on two.
fn arrange(words: Wording, room: Room, scale: Scale) -> List<Text>? {
  if font.height(scale) > room.rows { return none }

  one_line: List<Text> = [
    if words.to is some(to) { "{words.from} {arrow} {to}" } else { words.from },
  ]
  if fits(one_line, room, scale) { return one_line }

  two_lines: List<Text> = [words.from, "{arrow} {try words.to}"]
  if fits(two_lines, room, scale) { two_lines } else { none }
}

fn fits(lines: [Text], room: Room, scale: Scale) -> Bool {
  font.height(scale, lines.size) <= room.rows
    and lines.all(line => font.width(line, scale) <= room.columns)
}

fn shortened(wordings: [Wording], room: Room) -> Signs? {
  var lines = List<List<Text>>()
  for words in wordings { lines.push(try shorten_to_fit(words, room)) }
  Signs { scale: 1, lines }
}

// The first letter, and the last with its mark.
const fewest_letters = 3

// Shows as many letters of each end as there's room for.
fn shorten_to_fit(words: Wording, room: Room) -> List<Text>? {
  var best: List<Text>? = none

  // A letter takes at least two columns, with the gap after it.
  for letters in fewest_letters..=room.columns / 2 {
    short = Wording {
      from: shorten(words.from, letters),
      to: words.to.map(to => shorten(to, letters)),
    }

    if arrange(short, room, 1) is some(lines) { best = lines }
  }

  best
}

// Keeps that many letters, and drops the middle. The first ones place the name in the alphabet, and
// the last is the one that differs from the neighboring label.
fn shorten(text: Str, kept: Size) -> Text {
  letters = unicode.graphemes(text).list()
  if letters.size <= kept + 1 { return text }

  head = letters.first_items(kept / 2).join("")
  tail = letters.last_items(kept - kept / 2).join("")
  "{head.trim_end()}…{tail.trim_start()}"
}

// A button that leads straight to an item shows as many whole words of its name as fit.
fn leading_words(name: Str, columns: Size, scale: Scale) -> Text? {
  var words: Text? = none
  for end in 1..=name.size {
    if end < name.size and name[end] != ' ' { continue }
    if font.width(name[..end], scale) > columns { break }
    words = name[..end].trim_end()
  }

  words
}
