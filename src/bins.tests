// These tests draw the whole screen, and read the name and bins back from its ordinary letters.
import random
import unicode
import ./screens { screen_from_start }
import ./size_model
import ./stock { Item }

// One item that has all the bins.
fn tape_in(bins: [Text]) -> List<Item> {
  [Item { name: "Tape", bins: bins.map(bin => Words(bin)) }]
}

// Returns each bin's rows. Every bin in these tests begins with N, and has no other.
fn read_bins(screen: Str) -> List<List<Text>> {
  lines = screen.lines()
  ordinary = lines[1..lines.size - 1].filter(line => not line.chars.any(c => c is '█' | '▀' | '▄'))
  page = ordinary.map(line => line.trim_prefix("  ")).join("\n")
  page.split('N').list()[1..].map(rest => {
    "N{rest.trim_end()}".lines().map(row => Text(row.trim_end()))
  })
}

// Returns the bins on a page, each with its rows joined by spaces.
fn page(number: Size, bins: [Text], size: (Int, Int)) -> List<Text> {
  read_bins(screen_from_start(tape_in(bins), "1".repeat(number), size)).map(rows => rows.join(" "))
}

fn shelves(count: Size) -> List<Text> {
  List.filled_by(count, i => "North warehouse mezzanine level aisle 14 bay 3 shelf {i + 1}")
}

fn far_aisle(number: Int) -> Text {
  "North warehouse mezzanine level over the packing hall aisle {number} left hand side by the "
    + "loading dock door top shelf"
}

test "a bin that has to be cut loses its middle, and one that fits is whole" {
  shown = page(1, shelves(4), (90, 6))
  expect shown.size == 4
  for i, bin in shown {
    expect bin.starts_with("North") and bin.count("…") == 1 and bin.ends_with("bay 3 shelf {i + 1}")
  }

  expect page(1, shelves(4), (80, 24)) == shelves(4)
}

test "bins that differ only in their middles keep what tells them apart" {
  shown = page(1, List.filled_by(4, i => far_aisle(11 + i)), (90, 6))
  expect shown.size == 4
  for i, bin in shown {
    expect bin.starts_with("North") and bin.contains("{11 + i}") and bin.ends_with("top shelf")
  }
}

test "a page has four bins whether or not they're cut, and the fifth is on the next" {
  size = each((90, 6), (80, 24))
  expect page(1, shelves(5), size).map(bin => Text(bin.last_bytes(7)))
    == ["shelf 1", "shelf 2", "shelf 3", "shelf 4"]
  expect page(2, shelves(5), size) == shelves(5)[4..]
  tape = tape_in(shelves(5))
  expect screen_from_start(tape, "111", size) == screen_from_start(tape, "", size)
}

// Few letters and many repeats make bins that are hard to tell apart.
const fragments: List<Str> = [
  "a", "aaaaaaaaaaaa", "A", "å", " ", " bay 1", " shelf ", "-", "1", "…",
]

// Returns up to four bins, each of which is an earlier one with a little added somewhere.
fn similar_bins(edit rng: random.Rng, parts: [Str]) -> List<Text> {
  first = List.filled_by(rng.below([8, 30, 150][rng.below(3)]), _ => parts[rng.below(parts.size)])
  var drafts: List<List<Str>> = [first]
  for _ in 0..3 {
    var draft = copy drafts[rng.below(drafts.size)]
    for _ in 0..=rng.below(2) {
      draft.insert(rng.below(draft.size + 1), parts[rng.below(parts.size)])
    }

    drafts.push(draft)
  }

  Set.of(drafts.map(draft => unicode.words("N" + draft.join("")).join(" "))).keys()
}

// Whether it's the whole bin, or else its start and its end, with any other pieces in order and an
// ellipsis between each two. A space can't be seen where a row ends, so spaces are left out.
fn is_cut_from_bin(rows: [Text], bin: Str) -> Bool {
  shown = rows.join("").replace(" ", "")
  whole = bin.replace(" ", "")
  if shown == whole { return true }

  parts = shown.split_text("…").map(part => Text(part))
  if parts.size == 1 or not whole.starts_with(parts[0]) { return false }

  var rest = whole[..]
  for part in parts[..parts.size - 1] {
    at = rest.find_bytes(part) else return false
    rest = rest[at + part.size..]
  }

  rest.ends_with(parts[parts.size - 1]) and shown.char_list().last() == whole.char_list().last()
}

fn expect_clear_page(bins: [Text], size: (Int, Int)) {
  shown = read_bins(screen_from_start(tape_in(bins), "1", size))
  expect shown.size == bins.size and Set.of(shown).size == bins.size
  for i, bin in bins {
    expect is_cut_from_bin(shown[i], bin)
    if unicode.display_width(bin) <= size.0 / side_by_side(size.1) - 2 { expect shown[i] == [bin] }
  }
}

// How many bins of a full page share a row, on a terminal of that height.
table side_by_side(rows: Int) -> Int {
  4     => 4
  5..=6 => 2
  else  => 1
}

test "no two bins on a page read the same, and each is taken in order from its own" (seed: u64) {
  var rng = random.new(seed)
  for _ in 0..10 {
    has_wide = rng.below(4) == 0
    bins = similar_bins(
      edit rng,
      if has_wide { fragments + ["棚", "棚棚棚棚", "段"] } else { fragments },
    )

    // README.md gives these limits.
    rows = 4 + rng.below([4, 40][rng.below(2)])
    narrowest = side_by_side(rows) * if has_wide { 40 } else { 21 }
    for size in [(80, 24), (90, 6), (narrowest, rows), (narrowest + rng.below(80), rows)] {
      expect_clear_page(bins, size)
    }
  }
}

test "bins that differ only by a space don't read the same, wherever their rows break" {
  word = each("a", "a-", "棚")
  size = each((80, 24), (90, 6), (40, 12))
  for before in 1..90 {
    (start, end) = ("N" + word.repeat(before), word.repeat(20))
    expect_clear_page([start + end, start + " " + end], size)
  }
}

test "a bin that's cut doesn't read like another that's spelled with an ellipsis" {
  long = each(far_aisle(11), "N" + "…".repeat(100) + "1")
  [cut, ..] = page(1, [long, "N1", "N2", "N3"], (90, 6)) else panic("there are four")
  expect_clear_page([long, cut, "N2", "N3"], (90, 6))
}

test "any bins can be drawn on a screen of any size" (seed: u64) {
  var rng = random.new(seed)
  bins = similar_bins(edit rng, fragments + ["棚", "\u{301}", "👍🏽", "🇸"])
  for _ in 0..10 {
    _ = screen_from_start(tape_in(bins), "1", (rng.below(30), rng.below(30)))
  }
}

// Returns the rows of ordinary letters above the item's only bin.
fn name_rows(name: Str, order: Order, size: (Int, Int)) -> List<Text> {
  screen = screen_from_start([Item { name, bins: ["Q1"] }], "1", size, order)
  rows = screen.cut_text("Q1").0.lines()[1..].map(line => Text(line.trim()))
  rows.filter(row => row != "" and not row.chars.any(c => c is '█' | '▀' | '▄'))
}

test "by size, a name that's too long ends before the number that doesn't fit" {
  start = "Socket cap screw stainless A2 DIN 912 M12 x"
  expect name_rows("{start} 100 mm", :by_size, (49, 6)) == ["{start}…"]
  expect name_rows("{start} 100 mm", :by_letter, (49, 6)) == ["{start} 10…"]
  expect name_rows("{start} 100 mm", :by_size, (50, 6)) == ["{start} 100…"]
  expect name_rows("{start} 100", :by_size, (49, 6)) == ["{start} 100"]
}

test "by size, a name's row only breaks inside a number that's longer than a row" {
  expect name_rows("Screw_M12x100", :by_size, (14, 8)) == ["Screw_M12x", "100"]
  expect name_rows("Screw_M12x100", :by_letter, (14, 8)) == ["Screw_M12x10", "0"]
  expect name_rows("Shim 12345678901234", :by_size, (14, 11)) == ["Shim", "123456789012", "34"]
  expect name_rows("Shim {"9".repeat(25)}", :by_size, (14, 11)) == ["Shim", "…"]
  expect name_rows("9".repeat(25), :by_size, (14, 8)) == ["…"]
}

const plain_parts: List<Str> = ["a", "screw", " ", " x ", "-", "/", ".", "(", "å", "棚", "👍🏽"]
const number_parts: List<Str> = ["1", "20", " 100", "4.5", "3/8", " 1-1/2", "M12", "1234567"]

fn long_name(edit rng: random.Rng, parts: [Str]) -> Text {
  drawn = List.filled_by(1 + rng.below(40), _ => parts[rng.below(parts.size)])
  unicode.words(drawn.join("") + "z").join(" ")
}

fn expect_name_wraps_around_numbers(name: Str, size: (Int, Int)) {
  rows = name_rows(name, :by_size, size).map(row => row.replace(" ", ""))
  (shown, after) = rows.join("").cut_text("…")
  whole = name.replace(" ", "")
  expect if after is none { shown == whole } else { after == "" and whole.starts_with(shown) }

  // The name never stops inside a number, and only one that's longer than a row is read in parts.
  breaks = List.filled_by(rows.size, count => rows[..count].sum(row => row.size))
  var start = 0
  for piece in size_model.pieces_of(name).filter(piece => piece != " ") {
    end = start + piece.size
    if piece[0].is_digit() {
      expect not (start < shown.size < end)
      expect piece.size > size.0 - 2 or not breaks.any(at => start < at < end)
    }

    start = end
  }
}

test "by size, the name above the bins is whole, or is its start with only whole numbers" (
  seed: u64,
) {
  var rng = random.new(seed)
  name = long_name(edit rng, plain_parts + number_parts)
  for _ in 0..10 {
    expect_name_wraps_around_numbers(name, (6 + rng.below(50), 4 + rng.below(14)))
  }
}

test "by size, a number that's longer than a row can break just before a slash and a digit" {
  name = "12345673/8ascrewscrew 100/1234567 100"
  expect name_rows(name, :by_size, (9, 15))[..2] == ["1234567", "3/8ascr"]
  expect_name_wraps_around_numbers(name, (9, 15))
}

test "a name with no numbers is drawn the same in both orders" (seed: u64) {
  var rng = random.new(seed)
  name = long_name(edit rng, plain_parts)
  size = (4 + rng.below(80), 4 + rng.below(24))
  expect name_rows(name, :by_size, size) == name_rows(name, :by_letter, size)
}

fn runs_in(text: Str) -> List<Text> {
  spaced = text.char_list().map(char => if unicode.is_digit(char) { "{char}" } else { " " })
  spaced.join("").words().map(run => Text(run))
}

test "a cut bin never shows part of its aisle's number" {
  order = each(Order.all)
  bins = shelves(4).map(bin => bin.replace("aisle 14 bay 3", "aisle 114 bay 23"))
  for columns in 42..=90 {
    shown = read_bins(screen_from_start(tape_in(bins), "1", (columns, 6), order))
      .map(rows => rows.join(" "))
    expect shown.size == 4
    for i, bin in shown {
      expect bin.ends_with(" {i + 1}")
      for run in runs_in(bin[..bin.size - 1]) { expect run is "114" | "23" }
    }
  }
}

test "on one page, a bin keeps the run of digits that tells it apart, and another drops its run" {
  aisles = [114, 214].map(
    aisle => "North warehouse mezzanine level aisle {aisle} left hand side top shelf"
  )
  bins = aisles + ["South yard cage 123456 behind the loading dock door 7", "B01-5"]
  rope = Item { name: "Rope", bins: bins.map(bin => Words(bin)) }
  screen = screen_from_start([rope], "1", (37, 7), each(Order.all))
  expect screen.lines()[2..6].map(line => line.trim()) == [
    "North warehouse…114…side top shelf",
    "North warehouse…214…side top shelf",
    "South yard cage…ading dock door 7",
    "B01-5",
  ]
}

// A serial number is long, and has only the digits 0 and 9.
type Field = word | number | serial

fn Field.draw(self, edit rng: random.Rng) -> Text {
  match self {
    :word => ["aisle", "bay", "level", "mezzanine"][rng.below(4)]
    :number => ["114", "115", "214", "23", "７７８"][rng.below(5)]
    :serial => List.filled_by(60, _ => ["0", "0", "9"][rng.below(3)]).join("")
  }
}

fn without_serials(bin: Str) -> Text { bin.replace("9", "0") }

test "a cut bin only splits a run of digits that it can neither fit nor do without" (seed: u64) {
  var rng = random.new(seed)
  fields = List.filled_by(4 + rng.below(20), _ => Field.all[rng.below(15) / 7])
  var drafts: List<List<Text>> = [fields.map(field => field.draw(edit rng))]
  for _ in 0..3 {
    var draft = copy drafts[rng.below(drafts.size)]
    for _ in 0..=rng.below(2) {
      at = rng.below(fields.size)
      draft[at] = fields[at].draw(edit rng)
    }

    drafts.push(draft)
  }

  gap = [" ", "-"][rng.below(2)]
  bins = Set.of(drafts.map(draft => "N{gap}{draft.join(gap)}")).keys()

  // Each bin has one row, of at least 33 columns.
  size = (140 + rng.below(80), 4)
  expect_clear_page(bins, size)
  for i, rows in read_bins(screen_from_start(tape_in(bins), "1", size)) {
    needs_serial = fields.last() == :serial
      or bins.count(other => without_serials(other) == without_serials(bins[i])) > 1
    for run in runs_in(rows.join(" ")) {
      expect runs_in(bins[i]).has(run) or (needs_serial and run[0] is '0' | '9')
    }
  }
}

// Returns what's shown of each bin, on one row of that many columns.
fn cut_to(columns: Size, bins: [Text]) -> List<Text> {
  locations.fit(bins, Room { columns, rows: 1 }).map(bin => bin.end.shown)
}

test "bins that differ only in a number keep all of it" {
  bins = [far_aisle(1114), far_aisle(1115), far_aisle(2114), far_aisle(14)]
  for columns in 19..=60 {
    for i, bin in cut_to(columns, bins) { expect runs_in(bin) == runs_in(bins[i]) }
  }
}

test "a number that tells two bins apart isn't dropped because the cut falls in it" {
  bins = [5, 114].map(aisle => "North warehouse mezzanine level aisle {aisle} top shelf")
  for columns in 19..=60 {
    for i, bin in cut_to(columns, bins) { expect runs_in(bin) == runs_in(bins[i]) }
  }
}

test "a run that starts or ends a bin is whole if it fits, and is the only one split if not" {
  expect cut_to(19, ["123456789012 aisle 114 bay 23"]) == ["123456789012…bay 23"]
  expect cut_to(19, ["{"1234567890".repeat(3)} bay 11423 shelf 1"]) == ["123456789…shelf 1"]
  expect cut_to(19, ["1234567890".repeat(3)]) == ["123456789…234567890"]
}

test "a run that's too long is left out if something else tells the bins apart" {
  zeros = "0".repeat(30)
  bins = [(1, "left"), (2, "right")].map(((serial, side)) => {
    "North rack {zeros}{serial}{zeros} {side} of the loading dock door"
  })

  shown = cut_to(19, bins)
  expect shown[0].contains("left") and shown[1].contains("right")
  expect shown.all(bin => runs_in(bin).is_empty())
}
