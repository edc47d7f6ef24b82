// Fits a page's bins into the room that each has for ordinary letters, so that no two read the
// same or show part of a number, and wraps the item's name above them.
import unicode
import extra/tui
import ./ends { End }
import ./pieces { Letters, Piece, Unbroken }

pub data Room { columns: Size, rows: Size, splits_words: Bool = false }

// What's shown of a text, and the lines that it's broken into.
pub type Wrapped { pub readonly end: End, pub readonly lines: List<Text> }

pub fn Wrapped.new(take end: End, room: Room) -> Wrapped {
  claim result.end.text == end.text and result.end.shown == end.shown

  lines = room.wrap(end.shown)
  Wrapped { end, lines }
}

// If there are more lines than rows, an ellipsis is drawn over the last row's last column.
pub fn Wrapped.of_name(name: Str, unbroken: Unbroken, room: Room) -> Wrapped {
  require room.columns > 0, room.rows > 0

  claim result.end.shown == name

  lines = if unbroken is :numbers { room.wrap_around_numbers(name) } else { room.wrap(name) }
  Wrapped { end: End.whole(name), lines }
}

// If that ellipsis would split a number, the lines end before the number, with one of their own.
fn Room.wrap_around_numbers(self, name: Str) -> List<Text> {
  letters = Letters(name, :numbers)
  rows = @rows_around_numbers(name, letters)
  if rows.size > @rows {
    last = rows[@rows - 1]
    cut = last.start + unicode.truncate(name[last.start..last.end], @columns - 1, "").size
    end = letters.back_out_of_number(cut)
    if end < cut {
      return rows.filter(row => row.start <= end).map(row => {
        name[row.start..min(row.end, end)].trim_end() + if end < row.end { "…" } else { "" }
      })
    }
  }

  rows.map(row => Text(name[row.start..row.end].trim_end()))
}

// A row only ends inside a number that fills it. This stops at the first row that doesn't fit.
fn Room.rows_around_numbers(self, name: Str, letters: Letters) -> List<Piece> {
  var rows = List<Piece>(), start = 0
  while start < name.size {
    for runs in tui.wrap([tui.Run { text: name[start..] }], @columns) {
      usual = start + runs.sum(run => run.text.size)
      sooner = letters.back_out_of_number(usual)
      end = if sooner > start { sooner } else { usual }
      rows.push(Piece { start, end })
      if rows.size > @rows { return rows }
      start = end
      if end < usual { break }  // A number has moved down, so the rest is wrapped again.
    }
  }

  rows
}

fn Room.wrap(self, text: Str) -> List<Text> {
  if @splits_words { return wrap_by_letters(text, @columns) }
  tui.wrap([tui.Run { text }], @columns)
    .map(runs => { Text(runs.map(run => run.text).join("").trim_end()) })
}

// Fills each line to its edge. No line ends in a space, which couldn't be seen there.
fn wrap_by_letters(text: Str, columns: Size) -> List<Text> {
  var lines = List<Text>(), line = "", next = ""
  for letter in unicode.graphemes(text) {
    next.add(letter)
    if letter == " " { continue }
    if not line.is_empty() and unicode.display_width(line + next) > columns {
      lines.push(replace(edit line, ""))
    }

    line.add(replace(edit next, ""))
  }

  lines + [line]
}

fn Room.holds(self, text: Str) -> Bool { @wrap(text).size <= @rows }

// A bin that's shown whole may have an ellipsis of its own, so no cut may spell one.
fn Room.holds_cut(self, cut: End, bins: [Text]) -> Bool {
  @holds(cut.shown) and not bins.has(cut.shown)
}

fn Room.most_letters(self) -> Size { @columns * @rows }

pub fn fit(bins: [Text], room: Room) -> List<Wrapped> {
  // **Own bin.** Whatever is cut, each place on the page shows pieces of its own bin.
  claim result.size == bins.size and every i, own in result { own.end.text == bins[i] }

  page = shortened(bins, room).map(end => Wrapped(end, room))

  // Two bins may differ only by a space, which is lost if their lines break there.
  hides_a_space = page.any(a => page.any(b => a.lines == b.lines and a.end.shown != b.end.shown))
  if not hides_a_space { return page }

  exact = Room { ..room, splits_words: true }
  shortened(bins, exact).map(end => Wrapped(end, exact))
}

// The ways to cut a page again with fewer split runs of digits, from the most helpful.
type Remedy = drop_runs | complete_runs | other_differences

// A cut is only given up for one that splits fewer runs and still reads like no other.
fn shortened(bins: [Text], room: Room) -> List<End> {
  claim ends.stand_for(result, bins)
  claim every i, bin in bins {
    if room.holds(bin) { result[i].shown == bin }
  }

  var page = distinct_cuts(bins, room)
  for remedy in Remedy.all {
    if page.all(end => end.count_split_runs() == 0) { break }

    others = remedy.apply(bins, room)
    for i, own in others {
      [end] = own else continue
      if room.holds(bins[i]) or not room.holds_cut(end, bins) or ends.is_unclear(others, i) {
        continue
      }

      if end.count_split_runs() >= page[i].count_split_runs() { continue }

      earlier = replace(edit page[i], end)
      if ends.is_unclear(page.map(cut => [cut]), i) { page[i] = earlier }
    }
  }

  page
}

// A bin gets no end if there's no room for it.
fn Remedy.apply(self, bins: [Text], room: Room) -> List<List<End>> {
  claim result.size == bins.size and every i, own in result { own.all(end => end.text == bins[i]) }

  most = room.most_letters()
  match self {
    // A run may be all that tells a bin from a rival, so such a bin waits for the next remedy.
    :drop_runs => bins.map(bin => {
      rivals = bins.count(other => ends.outline(other, :letters) == ends.outline(bin, :letters)) - 1
      if rivals > 0 { [] } else { [without_middle(bin, room).without_split_runs()] }
    })

    // A number is made of whole runs.
    :complete_runs => ends.tell_apart(
      bins.map(bin => [bin]),
      :letters,
      :numbers,
      most,
      (_, own) => room.holds_cut(own[0], bins),
    )
    :other_differences =>
      ends.tell_apart_briefly(bins, most, (_, own) => room.holds_cut(own[0], bins))
  }
}

// These cuts take no notice of digits, so they need the least room.
fn distinct_cuts(bins: [Text], room: Room) -> List<End> {
  claim ends.stand_for(result, bins)
  claim every i, bin in bins {
    if room.holds(bin) { result[i].shown == bin }
  }

  usual = bins.map(bin => without_middle(bin, room))
  if not ends.is_any_unclear(usual.map(end => [end])) { return usual }

  told = ends.tell_apart(
    bins.map(bin => [bin]),
    :letters,
    :letters,
    room.most_letters(),
    (_, own) => { room.holds_cut(own[0], bins) },
  )

  // With no room even for the telling letters, a bin shows what fits.
  List.filled_by(bins.size, i => {
    if told[i] is [end] and not room.holds(bins[i]) { end } else { usual[i] }
  })
}

// Keeps as much of the start and the end as there's room for.
fn without_middle(bin: Str, room: Room) -> End {
  claim result.text == bin

  if room.holds(bin) { return End.whole(bin) }

  counts = List.filled_by(room.most_letters(), i => i + 1)
  most = counts.partition_point(kept => room.holds(ends.shorten(bin, :letters, kept).shown))
  ends.shorten(bin, :letters, most)
}
