// These tests draw the whole screen and read it back, large letters included, as a picker does.
import random
import extra/tui { Run }
import ./app { App }
import ./orders { Order }
import ./screens { app_for, example_stock, frame_after, screen_after, screen_from_start }
import ./size_model
import ./stock { Item }

// The digit on one button, the ends that it shows in large letters, and those in ordinary ones.
data Face { digit: Text, large: List<Text>, ordinary: List<Text>, is_bold: Bool }

fn first_screen(items: [Item], size: (Int, Int), order: Order = :by_letter) -> List<Face> {
  var state = app_for(items, order)
  read_faces(frame_after(edit state, "", size))
}

fn read_faces(frame: Frame) -> List<Face> {
  screen = frame.runs()

  // The heading and the status line take a row each.
  rows = (frame.rows - 2) / 4
  top = 1 + (frame.rows - 2) % 4 / 2
  places = List.filled_by(4, index => copy screen[top + index * rows..][..rows])
  places.filter(place => place[0].any(run => run.style.reverse)).map(place => read_face(place))
}

// A key is the part of a button that's in reverse video.
fn read_digit(rows: [List<Run>]) -> Text {
  key = rows.map(runs => runs.filter(run => run.style.reverse).map(run => run.text).join(""))
  drawn = key.filter(row => not row.is_blank())
  if drawn is [only] { return only.trim() }

  indent = drawn.map(row => row.size - row.trim_start().size).min() else 0
  read_large(drawn.map(row => Text(row[indent..]))).join("")
}

fn read_face(rows: [List<Run>]) -> Face {
  left = rows[0].filter(run => run.style.reverse).sum(run => run.text.char_count()) + 2
  var blocks = List<Text>(), names = List<Text>(), is_bold = false
  for runs in rows {
    text = runs.flat_map(run => run.text.char_list()).map(char => "{char}")
    line = text.last_items(max(text.size - left, 0)).join("")
    if line.is_blank() { continue }

    // Only the names have a color.
    style = runs[runs.size - 1].style
    if style.color == :usual {
      blocks.push(line)
    } else {
      names.push(line)
      is_bold = style.bold
    }
  }

  Face {
    digit: read_digit(rows),
    large: split_ends(read_large(blocks)),
    ordinary: split_ends(names),
    is_bold,
  }
}

fn split_ends(lines: [Text]) -> List<Text> {
  if lines.is_empty() { return [] }
  lines.join(" ").split_text("→").map(end => Text(end.trim()))
}

fn read_large(rows: [Text]) -> List<Text> {
  for scale in 1..=rows.size {
    height = font.height(scale)
    if rows.size == height { return [read_line(rows, scale)] }
    if rows.size == font.height(scale, 2) {
      return [read_line(rows.first_items(height), scale), read_line(rows.last_items(height), scale)]
    }
  }

  expect rows.is_empty()
  []
}

const alphabet = " …→■,ABCDEFGHIJKLMNOPQRSTUVWXYZ0123456789./-"

fn read_line(rows: [Text], scale: Scale) -> Text {
  shapes = alphabet.char_list().map(letter => (letter, font.render("{letter}", scale)))
  padded = rows.map(row => row + " ".repeat(6 * scale))
  var rest = padded.map(row => row[..]), text = ""
  while not rest.all(row => row.is_blank()) {
    (letter, shape) = shapes.first_where(((_, blocks)) => {
      every i, row in rest { row.starts_with(blocks[i]) and row[blocks[i].size] == ' ' }
    }) else panic("the letter after {text} can't be read")

    text.push_char(letter)
    for i, edit row in rest { row = row[shape[i].size + scale..] }
  }

  text
}

fn large_labels(faces: [Face]) -> List<Text> { faces.map(face => face.large.join(" → ")) }

fn captions(faces: [Face]) -> List<Text> { faces.map(face => face.ordinary.join(" → ")) }

fn all_differ(ends: [Text]) -> Bool { Set.of(ends.map(end => end.upper_ascii())).size == ends.size }

// Puts the items in bins B1, B2 and so on.
fn stocked(names: [Str], lookups: [Size] = []) -> List<Item> {
  List.filled_by(names.size, i => {
    Item { name: names[i], bins: ["B{i + 1}"], lookups: lookups.get(i) else 0 }
  })
}

fn coach_bolts() -> List<Item> {
  stocked([
    "Awl",
    "Coach bolt galvanised M6 x 20",
    "Coach bolt galvanised M6 x 40",
    "Coach bolt stainless M6 x 20",
    "Coach bolt stainless M6 x 40",
    "Coach bolt zinc plated M6 x 20",
    "Coach bolt zinc plated M6 x 40",
    "Washer",
  ])
}

fn cap_screws() -> List<Item> {
  stocked(
    [
      "Awl",
      "Socket cap screw stainless A2 fine thread M8 x 20",
      "Socket cap screw stainless A2 fine thread M8 x 30",
      "Socket cap screw stainless A4 fine thread M8 x 20",
      "Socket cap screw stainless A4 fine thread M8 x 30",
    ],
    lookups: [0, 0, 50, 50, 50],
  )
}

test "ranges that differ only in the finish show the finish, in large letters" {
  faces = first_screen(coach_bolts(), each((80, 24), (80, 34)))
  ends = faces.flat_map(face => face.large)
  expect ends.size == 8 and all_differ(ends)
  expect ends[2].contains("G") and ends[3].contains("S")
  expect ends[4].contains("S") and ends[5].contains("Z")
  expect captions(faces)
    == coach_bolts().map(item => item.name).chunks(2).map(two => two.join(" → "))
}

test "single items that differ only in the grade show the grade, in large letters" {
  labels = large_labels(first_screen(cap_screws(), (80, 24)))
  expect labels[1].contains("A2") and labels[3].contains("A4")
  expect screen_from_start(cap_screws(), "2", (80, 24)).contains("B3")
  expect screen_from_start(cap_screws(), "4", (80, 24)).contains("B5")
}

test "a screen on which nothing reads alike has its usual labels" {
  expect large_labels(first_screen(coach_bolts(), (200, 24))) == [
    "A → COACH BOLT GALVANISED M6 X 2",
    "COACH BOLT…ISED M6 X 4 → COACH BOLT…LESS M6 X 2",
    "COACH BOLT…LESS M6 X 4 → COACH BOLT…ATED M6 X 2",
    "COACH BOLT ZINC PLATED M6 X 4 → W",
  ]
  expect captions(first_screen(coach_bolts(), (40, 8)))[1] == "…LVANISED M6 X 4 → …TAINLESS M6 X 2"

  expect large_labels(first_screen(stock.parse(example_stock()), (80, 24)))
    == ["A → GLOVES, L", "GLOVES, N → O", "PACKING TAPE", "PAD → Z"]
}

test "the same presses reach the same item on a terminal of any size" {
  screen = screen_from_start(coach_bolts(), "31", each((80, 24), (80, 34), (40, 8)))
  expect screen.contains("Coach bolt stainless M6 x 40") and screen.contains("B5")
}

test "ordinary letters that are cut show the finish and the grade too" {
  ends = first_screen(coach_bolts(), (24, 6)).flat_map(face => face.ordinary)
  expect ends.size == 8 and all_differ(ends)
  for i, finish in ["g", "g", "s", "s", "z", "z"] { expect ends[i + 1].contains("…{finish}") }

  names = captions(first_screen(cap_screws(), (24, 6)))
  expect names[1].contains("A2") and names[3].contains("A4")
}

const kinds: [Str; 4] = ["Bolt", "Coach bolt", "Coach screw", "Coach screw anchor"]
const finishes: [Str; 4] = ["stainless A2", "stainless A4", "galvanised", "zinc"]
const sizes: [Str; 4] = ["M6 x 2", "M6 x 20", "M6 x 40", "M8 x 20"]

// Names like a supplier's: long stretches that they share, between a few words that differ.
fn catalog(edit rng: random.Rng, most_filler: Size = 4) -> List<Item> {
  filler = " with a fine thread".repeat(rng.below(most_filler + 1))
  var items = Map<Text, Item>()
  for _ in 0..=rng.below(24) {
    finish = rng.below(4)
    spelled = "{kinds[rng.below(4)]}{filler} {finishes[finish]}{filler} {sizes[rng.below(4)]}"

    // Whoever types a stock file isn't consistent about capitals.
    name = if finish == 1 { spelled.upper_ascii() } else { spelled }
    items[name] = Item { name, bins: ["A1"], lookups: rng.below(3).pow(4) }
  }

  items.values()
}

// Whether the pieces between the ellipses are all in the name, in order.
fn has_only_pieces_of(end: Str, name: Str) -> Bool {
  capitals = name.upper_ascii()
  var rest = capitals[..]
  for piece in end.upper_ascii().trim_suffix("■").split_text("…") {
    at = rest.find_bytes(piece) else return false
    rest = rest[at + piece.size..]
  }

  true
}

// Returns the ends that each button shows, once they're known to come from its own names. A range
// may show the same letters twice, as in H → H, where its label's two ends are the same text.
fn checked_ends(items: [Item], shown: [List<Text>]) -> List<Text> {
  stock_menu = Menu.new(items)
  checked_ends_of(stock_menu, stock_menu.buttons(stock_menu.everything()), shown)
}

fn checked_ends_of(stock_menu: Menu, buttons: [menu.Button], shown: [List<Text>]) -> List<Text> {
  expect shown.size == buttons.size
  var all_ends = List<Text>()
  for index, button in buttons {
    ends = shown[index]
    if ends.is_empty() { continue }
    expect has_only_pieces_of(ends[0], stock_menu.items[button.range.start].name)
    expect has_only_pieces_of(ends[ends.size - 1], stock_menu.items[button.range.end - 1].name)

    has_one_text = button.label.from == button.label.to
    expect ends.size == 2 or (ends.size == 1 and has_one_text)
    all_ends.extend(if has_one_text and not all_differ(ends) { ends[..1] } else { ends[..] })
  }

  all_ends
}

test "no two ends read the same in large letters" (seed: u64) {
  var rng = random.new(seed)
  items = catalog(edit rng)
  faces = first_screen(items, (40 + rng.below(100), each(20, 24, 34)))
  expect all_differ(checked_ends(items, faces.map(face => face.large)))

  // A button that loses its large label has its names in bold.
  if faces.any(face => not face.large.is_empty()) {
    for face in faces { expect face.is_bold == face.large.is_empty() }
  }
}

test "no two ends read the same in ordinary letters" (seed: u64) {
  var rng = random.new(seed)
  items = catalog(edit rng)
  faces = first_screen(items, (60 + rng.below(60), each(6, 12, 20, 24)))
  expect faces.all(face => not face.ordinary.is_empty())
  expect all_differ(checked_ends(items, faces.map(face => face.ordinary)))
}

// Presses buttons at random until an item is reached, and checks each screen on the way. Every
// button has to have its own digit.
fn walk_down(
  edit rng: random.Rng,
  stock_menu: Menu,
  size: (Int, Int),
  check: fn([menu.Button], [Face]),
) {
  var state = App.new(stock_menu)
  var frame = frame_after(edit state, "", size)
  while state.item() is none {
    faces = read_faces(frame)
    for index, face in faces { expect face.digit == "{index + 1}" }
    check(state.lookup.step().buttons, faces)
    frame = frame_after(edit state, faces[rng.below(faces.size)].digit, size)
  }
}

test "on later screens too, each digit has its own button's ends, and none read the same" (
  seed: u64,
) {
  var rng = random.new(seed)
  stock_menu = Menu.new(catalog(edit rng))
  size = (80 + rng.below(60), [6, 12, 24, 34, 50][rng.below(5)])
  walk_down(edit rng, stock_menu, size, (buttons, faces) => {
    for face in faces { expect not face.ordinary.is_empty() }
    for shown in [faces.map(face => face.large), faces.map(face => face.ordinary)] {
      expect all_differ(checked_ends_of(stock_menu, buttons, shown))
    }
  })
}

// Whether a picker who has read the heading would take the name to be under this large label.
fn Face.reads_as_covering(self, heading: Str, name: Str) -> Bool {
  (start, rest) = heading.cut_text("…")
  words = if rest is none { "" } else { start }
  last = words + @large[@large.size - 1]
  is_before_end = if last.strip_suffix("■") is some(exact) {
    name <= exact
  } else {
    name.first_bytes(last.size) <= last
  }

  words + @large[0].trim_suffix("■") <= name and is_before_end
}

// This picker sees only the screen, which is wide enough for whole labels, and can only type.
test "a picker who types the digit beside a name's label is shown that item's bins, and no others" (
  seed: u64,
) {
  var rng = random.new(seed)
  var items = catalog(edit rng, most_filler: 0)
  for i, edit item in items {
    item.bins = List.filled_by(1 + rng.below(9), bin => stock.Words("bay-{i}-{bin}"))
  }

  wanted = items[rng.below(items.size)]
  var state = app_for(items)
  var frame = frame_after(edit state, "", (400, 24))
  while frame.text().contains("1-4 choose") {
    heading = Text(frame.text().lines()[0])
    covering =
      read_faces(frame).filter(face => face.reads_as_covering(heading, wanted.name.upper_ascii()))
    expect covering.size == 1
    frame = frame_after(edit state, covering[0].digit, (400, 24))
  }

  size = each((80, 24), (90, 6))
  var page = screen_after(edit state, "", size), seen = List<Text>()
  while not page.contains("1-4 choose") {
    expect page.lines().any(line => line.trim() == wanted.name)
    seen.append(page.words().filter(word => word.starts_with("bay-")).map(word => Text(word)))
    page = screen_after(edit state, "{1 + rng.below(4)}", size)
  }

  expect seen == wanted.bins.map(bin => Text(bin)) and state.unsaved == [wanted.name]
}

test "where the telling letters don't fit in large ones, just those buttons have bold names" {
  faces = first_screen(coach_bolts(), (66, 24))
  expect large_labels(faces) == ["A → COA…GAL…2", "", "", "CO…ZIN…4 → W"]
  expect faces.map(face => face.is_bold) == [false, true, true, false]
  expect captions(faces)[1] == "Coach bolt galvanised M6 x 40 → Coach bolt stainless M6 x 20"
}

test "bold names that are too long keep what tells them apart" {
  tail = " with a square neck and a hexagon nut, in boxes of 100"
  items = coach_bolts().map(item => Item { ..item, name: item.name + tail })
  faces = first_screen(items, (60, 24))
  expect faces[1].is_bold and faces[2].is_bold
  expect faces[1].ordinary[0].contains("galvanised") and faces[1].ordinary[1].contains("stainless")
  expect faces[2].ordinary[0].contains("stainless") and faces[2].ordinary[1].contains("zinc")
}

test "bold names keep what tells them apart, even if their last words would differ anyway" {
  tail = " with a square neck and a hexagon nut, in boxes of 100, lot "
  items = List.filled_by(8, i => {
    Item { ..coach_bolts()[i], name: "{coach_bolts()[i].name}{tail}{i}0" }
  })

  faces = first_screen(items, (60, 24))
  expect faces[1].is_bold
  expect faces[1].ordinary[0].contains("galvanised") and faces[1].ordinary[1].contains("stainless")
}

test "a terminal with no room for the telling letters shows what fits" {
  expect captions(first_screen(coach_bolts(), (16, 6)))[1] == "…X 4 → …X 2"
}

test "a label that wasn't alike stays large, even with no room for its telling letters" {
  expect large_labels(first_screen(coach_bolts(), (48, 24))) == ["A → CO…2", "", "", "CO…4 → W"]
}

test "by size, a label that stops at a number needs no mark to rule out longer numbers" {
  screws = stocked(["Screw M1", "Screw M1.6", "Screw M2", "Screw M10"])
  var state = app_for(screws, :by_size)
  frame = frame_after(edit state, "", (80, 24))
  expect large_labels(read_faces(frame)) == ["M1", "M1.6", "M2", "M10"]
  expect not frame.text().contains("■")
}

fn galvanised_bolts() -> List<Item> {
  ["Coach bolt galvanised M12", "Hex bolt galvanised M16"].flat_map(kind => {
    [8, 16, 40, 100].map(length => Item { name: "{kind} x {length}", bins: ["A1"] })
  })
}

test "by size, shortened large ends finish with their whole numbers" {
  ends = first_screen(galvanised_bolts(), (80, 24), :by_size).flat_map(face => face.large)
  expect ends.filter_map(end => size_model.pieces_of(end).last()).join(" ")
    == "8 16 40 100 8 16 40 100"
}

const shims: List<Str> = [
  "Shim 08 mm",
  "Shim 8 in",
  "Shim 8.0 cm",
  "Shim 9 cm",
  "Shim 99999999999999999999",
  "Shim 100000000000000000000",
  "Shim 100000000000000000001",
]

test "by size, only a button whose number is too long for large letters has bold names" {
  faces = first_screen(stocked(shims), (80, 24), :by_size)
  expect large_labels(faces) == ["08 MM", "8 → 8.0", "", ""]
  expect faces.map(face => face.is_bold) == [false, false, true, true]
  expect faces.flat_map(face => face.ordinary) == shims.map(name => Text(name))
  for i, keys in ["1", "21", "22", "31", "32", "41", "42"] {
    expect screen_from_start(stocked(shims), keys, (80, 24), :by_size).contains("B{i + 1}")
  }
}

const measures: List<Str> = [
  "1", "8", "08", "8.0", "12", "40", "100", "1.6", "3/8", "1-1/2", "1/4-20", "12/24",
  "1000000000000",
]

// Names with numbers at the start, in the middle and at the end, and long stretches between them.
fn sized_catalog(edit rng: random.Rng) -> Menu {
  few = List.filled_by(3, _ => measures[rng.below(measures.size)])
  filler = " with a fine thread".repeat(rng.below(3))
  var items = Map<Text, Item>()
  for _ in 0..=rng.below(24) {
    kind = ["", "Coach bolt M"][rng.below(2)]
    unit = ["", "", "mm", " mm"][rng.below(4)]
    name = "{kind}{few[rng.below(3)]}{filler} x {few[rng.below(3)]}{unit}"
    items[name] = Item { name, bins: ["A1"], lookups: rng.below(3).pow(4) }
  }

  Menu.new(items.values(), :by_size)
}

// Expects each number that a button shows to be all of one in its first or last name.
fn expect_own_numbers(stock_menu: Menu, button: menu.Button, ends: [Text]) {
  for side, end in ends {
    item = if side == 0 { button.range.start } else { button.range.end - 1 }
    own = size_model.numbers_in(stock_menu.items[item].name)
    for number in size_model.numbers_in(end) { expect own.has(number) }
  }
}

test "by size, large letters never show part of a number, and no two ends read the same" (
  seed: u64,
) {
  var rng = random.new(seed)
  stock_menu = sized_catalog(edit rng)
  size = (40 + rng.below(100), [20, 24, 34][rng.below(3)])
  walk_down(edit rng, stock_menu, size, (buttons, faces) => {
    large = faces.map(face => face.large)
    for index, button in buttons { expect_own_numbers(stock_menu, button, large[index]) }
    expect all_differ(checked_ends_of(stock_menu, buttons, large))
    if large.any(ends => not ends.is_empty()) {
      for face in faces { expect face.is_bold == face.large.is_empty() }
    }
  })
}

test "by size, ordinary letters show no part of a number, however they're cut" {
  for size in [(80, 24)] + List.filled_by(51, extra => (40 + extra, 6)) {
    var state = app_for(galvanised_bolts(), :by_size)
    for keys in ["", "1", "02", "03", "04"] {
      faces = read_faces(frame_after(edit state, keys, size))
      expect all_differ(faces.flat_map(face => face.ordinary))
      for end in faces.flat_map(face => face.large + face.ordinary) {
        numbers = size_model.numbers_in(end)
        expect not numbers.is_empty()
        for number in numbers { expect number is "8" | "12" | "16" | "40" | "100" }
      }
    }
  }
}

test "by size, a long number is only cut on a button that has no room for it" {
  for columns in 31..=90 {
    faces = first_screen(stocked(shims), (columns, 6), :by_size)
    expect all_differ(faces.flat_map(face => face.ordinary))
    expect faces[2].ordinary[1].ends_with("99999999999999999999")

    numbers = faces[3].ordinary.flat_map(end => size_model.numbers_in(end))
    expect (numbers == ["100000000000000000000", "100000000000000000001"]) == (columns >= 52)
  }
}

test "by size, numbers that are longer than the screen is wide are still told apart" {
  zeros = "0".repeat(100)
  items = List.filled_by(8, i => Item { name: "Shim 1{zeros}{i + 2}{zeros}", bins: ["A1"] })
  faces = first_screen(items, each((80, 24), (90, 6)), :by_size)
  expect faces.all(face => face.large.is_empty())
  for i, end in faces.flat_map(face => face.ordinary) { expect end.contains("{i + 2}") }
}

test "by size, ordinary letters never read the same, and have whole numbers where there's room" (
  seed: u64,
) {
  var rng = random.new(seed)
  stock_menu = sized_catalog(edit rng)
  size = (50 + rng.below(60), [6, 6, 12, 24][rng.below(4)])
  walk_down(edit rng, stock_menu, size, (buttons, faces) => {
    shown = faces.map(face => face.ordinary)
    expect all_differ(checked_ends_of(stock_menu, buttons, shown))

    // The most that one of these names can need is its numbers and C…M w…x mm.
    for index, button in buttons {
      needed = [button.range.start, button.range.end - 1].sum(item => {
        12 + size_model.numbers_in(stock_menu.items[item].name).join(" ").size
      })

      if needed + " → ".char_count() <= size.0 - 5 {
        expect_own_numbers(stock_menu, button, shown[index])
      }
    }
  })
}

test "names with no numbers are drawn the same in both orders" (seed: u64) {
  var rng = random.new(seed)
  items = catalog(edit rng).map(item => {
    letters = item.name.bytes.map(byte => if byte.is_digit() { byte - '0' + 'a' } else { byte })
    Item { ..item, name: letters.utf8_lossy() }
  })

  size = (16 + rng.below(100), 6 + rng.below(30))
  expect screen_from_start(items, "", size, :by_size) == screen_from_start(items, "", size)
}

// Twelve items, whose long names are decided by their second word.
fn long_screws(middle: Str, short: Str) -> List<Item> {
  thread = "stainless steel A4-80 passivated fully threaded metric coarse pitch M12 x"
  long = [("cap", 40), ("cap", 60), (middle, 70), (middle, 80), ("set", 20), ("set", 30)]
  names = ["Anchor", "Awl", "Screw hook", "Screw {short}", "Tape", "Washer"].map(name => Text(name))
    + long.map(((kind, length)) => "Screw {kind} {thread} {length}")
  stocked(names.map(name => name[..]))
}

test "long names keep the word that shows which button an item is under" {
  (middle, short, keys) = each(("machine", "pin", "22"), ("grub", "eye", "32"))
  size = each((80, 24), (90, 6))
  var state = app_for(long_screws(middle, short), each(Order.all))
  faces = read_faces(frame_after(edit state, "", size))
  shown = faces[1].ordinary + faces[2].ordinary
  for i, kind in ["cap", middle, middle, "set"] {
    expect shown[i].lower_ascii().starts_with("screw {kind}")
  }

  expect screen_after(edit state, keys, size).contains("Screw hook")
  expect state.item()?.name == "Screw hook"
}

const choices: [Str; 6] = ["cap", "caps", "machine", "set", "m8", "m12"]

// Names that may part at any of three words, before, between and after two long stretches.
fn wordy_catalog(edit rng: random.Rng, order: Order) -> Menu {
  fillers = List.filled_by(2, _ => " with a fine thread".repeat(rng.below(5)))
  var names = Set<Text>()
  for _ in 0..=rng.below(24) {
    words = List.filled_by(3, _ => choices[rng.below(choices.size)])
    names.add("{words[0]}{fillers[0]} {words[1]}{fillers[1]} {words[2]} x {10 * rng.below(12)}")
  }

  Menu.new(stocked(names.keys().map(name => name[..])), order)
}

// Returns the words that a name, or a label that's the start of it, should keep when it's cut.
fn words_to_keep(text: Str, name: Str, names: [Text]) -> List<Text> {
  own = name.words().list()
  others = names.map(other => other.words().list())
  words = text.words().map(word => Text(word))
  List
    .filled_by(words.size, i => i)
    .filter(i => {
      i == words.size - 1
        or others.any(other => other.first_items(i) == own[..i] and other.get(i) != own[i])
    })
    .map(i => words[i])
}

test "a cut name or label keeps each word at which it parts from another, if there's room" (
  seed: u64,
) {
  var rng = random.new(seed)
  stock_menu = wordy_catalog(edit rng, each(Order.all))
  size = (40 + rng.below(70), [6, 6, 12, 24][rng.below(4)])
  walk_down(edit rng, stock_menu, size, (buttons, faces) => {
    names = buttons
      .flat_map(button => [button.range.start, button.range.end - 1])
      .map(item => Text(stock_menu.items[item].name))
    for index, face in faces {
      // These names have no capitals, so an end that has one is a label.
      label = buttons[index].label
      is_label = face.ordinary.any(end => end != end.lower_ascii())
      needed = List.filled_by(face.ordinary.size, side => {
        name = names[2 * index + side]
        words_to_keep(if is_label { [label.from, label.to][side] } else { name }, name, names)
      })

      // The key takes up to 9 columns, and the arrow 3.
      if needed.sum(words => words.sum(word => word.size + 1)) + 12 > size.0 { continue }
      for side, end in face.ordinary {
        var rest = end.replace("…", " ").words().map(word => Text(word))
        expect rest.last() == needed[side].last()
        for word in needed[side] {
          expect rest.has(word)
          rest = rest.split_off((rest.find(word) else 0) + 1)
        }
      }
    }
  })
}

test "where the words that decide don't fit, just that name loses its start" {
  long = "stainless steel A4-80 passivated fully threaded"
  items = stocked([
    "Awl",
    "Bolt",
    "Screw cap {long} 40",
    "Screw {"machine".repeat(9)} {long} 70",
    "Tape",
    "Twine",
    "Vise",
    "Washer",
  ])

  expect captions(first_screen(items, (50, 10)))[1]
    == "Screw cap…A4-80 passivated fully threaded 40 → … steel A4-80 passivated fully threaded 70"
}

test "a last word that's too long keeps its end, beside the words that decide" {
  code = "stainless-steel-A4-80-passivated-fully-threaded"
  items = stocked(["Screw cap {code}-40", "Screw set {code}-20"])
  expect captions(first_screen(items, (37, 6)))
    == ["…cap…assivated-fully-threaded-40", "…set…assivated-fully-threaded-20"]
}

test "on a button's only row, a label keeps the words that decide, and its arrow closes up to fit" {
  items = stocked([
    "Awl",
    "Bolt",
    "Cable tie black nylon 300",
    "Cable tie natural nylon 300",
    "Cable tie natural nylon 300 releasable",
    "Cable tie natural nylon 1200",
    "Tape",
    "Washer",
  ])

  expect screen_from_start(items, "", (40, 6), :by_letter).lines()[2..4]
    == [" 2   CABLE TIE B → CABLE…NATURAL NYLON 1", " 3   CABLE…NATURAL…3  →  CABLE…NATURAL…3"]
  expect screen_from_start(items, "", (40, 6), :by_size).lines()[2..4]
    == [" 2   CABLE TIE B  →  CABLE…NATURAL…300■", " 3   …RAL NYLON 300 R → …URAL NYLON 1200"]
}

test "a label's end that spells a whole name keeps the word in which only a capital differs" {
  wound = "WIRE WOUND ON A CERAMIC CORE"
  items = stocked([
    "Awl",
    "RESISTOR 10 MΩ {wound} 4",
    "RESISTOR 10 MΩ {wound} 5",
    "RESISTOR 10 mΩ {wound} 5",
    "Tape",
    "Twine",
    "Vise",
    "Washer",
  ])

  expect first_screen(items, (50, 6))[1].ordinary[0].starts_with("RESISTOR…MΩ…")
}
