// Breaks an item's name, or what's shown of a bin, into lines of ordinary letters.
import unicode
import extra/tui
import ./ends { End }
import ./pieces { Letters, Piece, Unbroken }

pub data Room { columns: Size, rows: Size, splits_words: Bool = false }

// What's shown of a text, and the lines that it's broken into.
pub type Wrapped { pub readonly end: End, pub readonly lines: List<Text> }

pub fn Wrapped.new(take end: End, room: Room) -> Wrapped {
  claim result.end.text == end.text and result.end.shown == end.shown

  lines = room.wrap(end.shown)
  Wrapped { end, lines }
}

// If there are more lines than rows, an ellipsis is drawn over the last row's last column.
pub fn Wrapped.of_name(name: Str, unbroken: Unbroken, room: Room) -> Wrapped {
  require room.columns > 0, room.rows > 0

  claim result.end.shown == name

  lines = if unbroken is :numbers { room.wrap_around_numbers(name) } else { room.wrap(name) }
  Wrapped { end: End.whole(name), lines }
}

// If that ellipsis would split a number, the lines end before the number, with one of their own.
fn Room.wrap_around_numbers(self, name: Str) -> List<Text> {
  letters = Letters(name, :numbers)
  rows = @rows_around_numbers(name, letters)
  if rows.size > @rows {
    last = rows[@rows - 1]
    cut = last.start + unicode.truncate(name[last.start..last.end], @columns - 1, "").size
    if letters.stop_before_number(cut) is some(end) {
      return rows.filter(row => row.start <= end).map(row => {
        name[row.start..min(row.end, end)].trim_end() + if end < row.end { "…" } else { "" }
      })
    }
  }

  rows.map(row => Text(name[row.start..row.end].trim_end()))
}

// A row only ends inside a number that fills it. This stops at the first row that doesn't fit.
fn Room.rows_around_numbers(self, name: Str, letters: Letters) -> List<Piece> {
  var rows = List<Piece>(), start = 0
  while start < name.size {
    for runs in tui.wrap([tui.Run { text: name[start..] }], @columns) {
      usual = start + runs.sum(run => run.text.size)
      sooner = letters.stop_before_number(usual) else usual
      end = if sooner > start { sooner } else { usual }
      rows.push(Piece { start, end })
      if rows.size > @rows { return rows }
      start = end
      if end < usual { break }  // A number has moved down, so the rest is wrapped again.
    }
  }

  rows
}

fn Room.wrap(self, text: Str) -> List<Text> {
  if @splits_words { return wrap_by_letters(text, @columns) }
  tui.wrap([tui.Run { text }], @columns)
    .map(runs => { Text(runs.map(run => run.text).join("").trim_end()) })
}

// Fills each line to its edge. No line ends in a space, which couldn't be seen there.
fn wrap_by_letters(text: Str, columns: Size) -> List<Text> {
  var lines = List<Text>(), line = "", next = ""
  for letter in unicode.graphemes(text) {
    next.add(letter)
    if letter == " " { continue }
    if not line.is_empty() and unicode.display_width(line + next) > columns {
      lines.push(replace(edit line, ""))
    }

    line.add(replace(edit next, ""))
  }

  lines + [line]
}

pub fn Room.holds(self, text: Str) -> Bool { @wrap(text).size <= @rows }

pub fn Room.most_letters(self) -> Size { @columns * @rows }
