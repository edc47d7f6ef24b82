import random
import ./font
import ./menu { Menu }
import ./orders { Order }
import ./screens { app_for, example_stock, frame_after, screen_after, screen_from_start }
import ./size_model
import ./stock

const backspace = "\x7f"

// Eight items that are wanted equally, so each is two presses away.
const tools = """
  name,bin,lookups
  Awl,A1,0
  Bolt,B1,0
  Bolt cutter,B2,0
  Clamp,C1,0
  Hex nut M4,H4,0
  Hex nut M5,H5,0
  Rope,R1,0
  Saw,S1,0
  """

fn tools_after(keys: Str, size: (Int, Int) = (80, 24)) -> Text {
  screen_from_start(stock.parse(tools), keys, size)
}

fn has_large(screen: Str, text: Str, scale: font.Scale = 1) -> Bool {
  rows = font.render(text, scale)
  lines = screen.lines()
  for top in 0..=lines.size - rows.size {
    if every offset, row in rows { lines[top + offset].contains(row.trim_end()) } { return true }
  }

  false
}

test "the first screen has four labels in large letters, with their names below" {
  screen = tools_after("")
  for label in ["A → BOLT■", "BOLT C → C", "H", "R → S"] { expect has_large(screen, label) }
  expect screen.contains("Awl  →  Bolt") and screen.contains("Rope  →  Saw")
  expect screen.contains("8 items") and screen.contains("■ the name ends there")
}

test "a larger screen has larger letters" {
  expect has_large(tools_after("", (160, 50)), "R → S", 3)
}

test "the words that the labels leave out are in the heading" {
  screen = tools_after("3")
  expect screen.lines()[0].contains("HEX NUT …") and screen.lines()[0].contains("Pressed 3")
  expect has_large(screen, "M5", 1) and screen.contains("Hex nut M5")
}

test "by size, a heading that's too long has all of a number or none of it" {
  rows = List.filled_by(48, i => "Pipe 1-1/2 x 1000 grade {i},A1,0\n").join("")
  items = stock.parse("name,bin,lookups\n{rows}")
  var state = app_for(items)
  expect screen_after(edit state, "", (16, 6)).starts_with("PIPE 1-1/2 X 10…\n")
  expect screen_after(edit state, "11", (13, 6)).starts_with("…  Pressed 1…\n")
  _ = screen_after(edit state, "00")

  // The heading shares its row with NEW SHIFT, or the presses, or nothing.
  state.receive_shift(Menu.new(items, :by_size))
  state.begin_shift()
  for keys in ["", "1", "0"] {
    expect screen_after(edit state, keys).starts_with("PIPE 1-1/2 X 1000 GRADE …")
    for columns in 0..80 {
      screen = screen_after(edit state, "", (columns, 6))
      (top, _) = screen.cut('\n').0.cut_text("Pressed")
      for number in size_model.numbers_in(top) { expect number is "1-1/2" | "1000" | "48" | "12" }
    }
  }

  expect screen_after(edit state, "", (16, 6)).starts_with("PIPE 1-1/2 X …\n")
}

test "by size, a heading only ends sooner where the usual cut would split a number" {
  items = ["axial", "radial"].map(leads => stock.Item {
    name: "Capacitor 4.7 \u{b5}F 1000 V {leads}",
    bins: ["A1"],
  })

  (columns, by_letter, by_size) = each(
    (13, "CAPACITOR 4.…", "CAPACITOR …"),
    (21, "CAPACITOR 4.7 \u{b5}F 100…", "CAPACITOR 4.7 \u{b5}F …"),
    (22, "CAPACITOR 4.7 \u{b5}F 1000…", "CAPACITOR 4.7 \u{b5}F 1000…"),
  )

  expect screen_from_start(items, "", (columns, 6), :by_letter).lines()[0] == by_letter
  expect screen_from_start(items, "", (columns, 6), :by_size).lines()[0] == by_size
}

test "a screen that's too small for large letters has ordinary ones" {
  expect tools_after("", (40, 8)).contains(" 4   Rope  →  Saw")
  expect tools_after("", (24, 6)).contains(" 2   BOLT C → C")
}

test "Backspace and 0 go back, and other keys do nothing" {
  expect tools_after("32" + each(backspace, "0")) == tools_after("3")
  expect tools_after(each("3" + backspace, backspace, "q5 \r\t")) == tools_after("")
}

test "Backspace goes back on a terminal that sends it as Ctrl-H" {
  expect tools_after("32\x08") == tools_after("3")
}

test "every ASCII byte does what README.md's table of keys says, or else nothing" {
  byte = each(u8(0)..128)
  var state = app_for(stock.parse(tools))
  _ = screen_after(edit state, "3")
  _ = screen_after(edit state, "{Char(byte)}")

  // This range has two items, so 3 and 4 do nothing.
  expected: List<Int> = match byte {
    '1' => [2, 0]
    '2' => [2, 1]
    '0' | 8 | 127 => []
    else => [2]
  }

  expect state.lookup.presses.map(press => Int(press)) == expected
}

test "any of the four buttons clears an item for the next picker" {
  expect tools_after("32").contains("H5")
  expect tools_after("32" + each("1", "2", "3", "4")) == tools_after("")
}

test "any presses can be drawn on a screen of any size" (columns: u8, rows: u8, presses: List<u8>) {
  var state = app_for(stock.parse(example_stock()))
  for press in presses.first_items(8) {
    _ = screen_after(edit state, "{press % 5}", (Int(columns), Int(rows % 64)))
  }
}

// Parts of names that are awkward to cut: twins, marks with no letter, wide and joined characters,
// and the signs that the screen uses itself.
const awkward: List<Str> = [
  "a",
  "A",
  "á",
  " ",
  " a",
  "aaaaaaaaaaaa",
  "ß",
  "\u{301}",
  "棚",
  "🇸",
  "🇪",
  "👍🏽",
  "…",
  "■",
  "→",
  " → ",
  "(",
  "\u{600}",
]

// Digits that share a letter with a mark before or after them, and numbers beside the screen's
// signs.
const awkward_numbers: List<Str> = [
  "1",
  "20",
  "/2",
  "-1/2",
  ".5",
  "1\u{20e3}",
  "\u{d4e}12",
  "1234567890123456",
]

// Returns a stock file in which each name begins as an earlier one does.
fn awkward_stock(edit rng: random.Rng, parts: [Str]) -> Text {
  var names: List<Text> = [""], rows = "name,bin,lookups\n"
  for i in 0..=rng.below(12) {
    var name = copy names[rng.below(names.size)]
    for _ in 0..=rng.below(3) { name.add(parts[rng.below(parts.size)]) }

    // A blank name is refused, and U+0600 can't be seen.
    if not name.replace("\u{600}", "").is_blank() {
      rows.add("{name},Bay {i},{rng.below(3).pow(4)}\n")
    }

    names.push(name)
  }

  rows + "a,Bay,0\n"
}

test "awkward names can be followed to a bin, on a screen of any size" (seed: u64) {
  var rng = random.new(seed)
  order = each(Order.all)
  parts = if order is :by_size { awkward + awkward_numbers } else { awkward }
  var state = app_for(stock.parse(awkward_stock(edit rng, parts)), order)
  while state.item() is none {
    _ = screen_after(edit state, "", (rng.below(120), rng.below(40)))
    _ = screen_after(edit state, "{1 + rng.below(state.lookup.step().buttons.size)}")
  }

  for _ in 0..5 {
    _ = screen_after(edit state, "", (rng.below(30), rng.below(15)))
  }

  expect screen_after(edit state, "").contains(state.shown_bins()[0])
}

test "by size, awkward names have only whole numbers in large letters" (seed: u64) {
  var rng = random.new(seed)
  items = stock.parse(awkward_stock(edit rng, awkward + awkward_numbers + awkward_numbers))
  lookup = app_for(items, :by_size).lookup
  room = signs.Room { columns: 40 + rng.below(60), rows: 3 + rng.below(4) }
  fitted = signs.fit(lookup.menu.value, lookup.step(), room) else return
  for press, button in lookup.step().buttons {
    outer = [button.range.start, button.range.end - 1]
    own = outer.flat_map(item => size_model.numbers_in(lookup.menu.items[item].name))
    for number in size_model.numbers_in(fitted.lines[press].join(" ")) { expect own.has(number) }
  }
}

test "an item's name and bins are shown in large letters, and as they're spelled" {
  var state = app_for(stock.parse("name,bin,lookups\nTape,a-1,0\nAwl,Z-9,0\nTape,B-22,0\n"))
  screen = screen_after(edit state, "2")
  expect has_large(screen, "TAPE", 2)
    and has_large(screen, "A-1", 2)
    and has_large(screen, "B-22", 2)
  expect screen.contains("Tape") and screen.contains("a-1") and screen.contains("2 bins")
  expect not screen.contains("Z-9")
}

test "a name or a bin that's too long for large letters is wrapped" {
  long = "very ".repeat(20)
  var state = app_for(stock.parse("name,bin,lookups\n{long}long name,{long}far shelf,0\n"))
  screen = screen_after(edit state, "1")
  expect screen.contains("long name") and screen.contains("far shelf")
}

test "each of an item's bins is on one of its pages" {
  count = each(1, 3, 4, 5, 8, 9)
  size = each((80, 24), (40, 8), (200, 60), (90, 6), (90, 7))
  var state = app_for(
    stock.parse("name,bin,lookups\n" + List.filled_by(count, i => "Tape,Bay {i},0\n").join(""))
  )
  var pages = ""
  for _ in 0..count.ceil_div(4) { pages += screen_after(edit state, "1", size) }
  for i in 0..count { expect pages.count("Bay {i}") == 1 }
  expect screen_after(edit state, "1").contains("1 item")
}

test "a page has all of its bins and the item's name, on a terminal of any height" {
  count = each(1..=4)
  name = "Tape" + each("", " for parcels".repeat(40))
  stock_file = "name,bin,lookups\n" + List.filled_by(count, i => "{name},Bay {i},0\n").join("")
  for rows in 4..=40 {
    var state = app_for(stock.parse(stock_file))
    screen = screen_after(edit state, "1", (40, rows))
    expect screen.contains("Tape")
    for i in 0..count { expect screen.count("Bay {i}") == 1 }
  }
}

test "Back turns back a page before it leaves the item" {
  var state =
    app_for(stock.parse("name,bin,lookups\n" + List.filled_by(6, i => "Tape,Bay {i},0\n").join("")))
  expect screen_after(edit state, "13").contains("Bins 5-6 of 6")
  expect screen_after(edit state, "0").contains("Bins 1-4 of 6")
  expect screen_after(edit state, "0").contains("1 item")
}

test "a name that would fill the screen leaves room for the bins" {
  var state = app_for(stock.parse("name,bin,lookups\n{"very ".repeat(900)},A1,0\n"))
  screen = screen_after(edit state, "1")
  expect screen.contains("…") and has_large(screen, "A1", 5)
}

test "an accent isn't dropped from a bin" {
  var state = app_for(stock.parse("name,bin,lookups\nTape,Å1,0\n"))
  expect has_large(screen_after(edit state, "1"), "Å1", 5)
}

// These add up to just under 5 seconds, to exactly that, and to more.
const pauses: [Duration; 6] = [1ms, 33ms, 2s, 3s, 4999ms, 1h]

// The first item has two pages, and a new shift puts another in its place.
const shifts: [Str; 2] = [
  "name,bin,lookups\nBolt,B1,\nBolt,B2,\nBolt,B3,\nBolt,B4,\nBolt,B5,\nSaw,S1,\n",
  "name,bin,lookups\nAwl,A1,\nBolt,B1,\nSaw,S1,\n",
]

test "only a repeat goes uncounted, and pauses never change where the presses lead" (seed: u64) {
  var rng = random.new(seed), session = ui.Session.new((60, 6))

  // The second picker makes the same presses, with no pause between them.
  var state = app_for(stock.parse(shifts[0]))
  var hurried = app_for(stock.parse(shifts[0]))
  var now = 0s, reaches = List<(Text, Duration)>(), counted = List<Text>()
  for _ in 0..60 {
    pause = if rng.below(2) == 0 { 0s } else { pauses[rng.below(pauses.size)] }
    session.advance(pause)
    now += pause

    if state.is_between_lookups() and rng.below(4) == 0 {
      next = Menu.new(stock.parse(shifts[rng.below(2)]))
      state.receive_shift(next)
      hurried.receive_shift(next)
    }

    if state.can_begin_shift() and rng.below(2) == 0 {
      state.begin_shift()
      hurried.begin_shift()
    }

    if rng.below(8) == 0 {
      state.mark_saved()
      counted.clear()
    }

    key = ["0", "1", "1", "2", "4"][rng.below(5)]
    was_choosing = state.item() is none
    session.send_keys(key)
    frame = screens.render(edit session, edit state)
    expect frame.text() == screen_after(edit hurried, key, (60, 6))

    if was_choosing and state.item() is some(item) {
      is_repeat = reaches.last() is some((name, at)) and name == item.name and now - at < 5s
      if not is_repeat { counted.push(item.name) }
      reaches.push((item.name, now))
    }

    expect state.unsaved == counted
  }
}

test "each page of an item that's gone has its warning highlighted, however full the screen is" {
  // Each item is wanted twice as often as the one before it, so the first is many presses away.
  items = List.filled_by(50, i => stock.Item {
    name: "Part {i.zero_pad(2)}",
    bins: List.filled_by(5, bin => stock.Words("Bay {bin}")),
    lookups: Size(1 << i),
    is_gone: true,
  })

  var state = app_for(items, each(Order.all))
  state.save_problem = "the disk is full"
  state.shift_problem = "no such file"
  while state.item() is none {
    expect not screen_after(edit state, "").contains("NOT IN")
    state.press(0, 0s)
  }

  for _ in 0..2 {
    for size in [(80, 24), (90, 6), (22, 7), (42, 5), (84, 4)] {
      frame = frame_after(edit state, "", size)
      expect ui.highlighted_text(frame).contains("NOT IN THE STOCK FILE")
      for bin in state.shown_bins() { expect frame.text().contains(bin) }
    }

    state.press(0, 0s)
  }
}

// The micro sign and the Greek letter. The capital of both looks like M.
const small_mus: [Str; 2] = ["\u{b5}", "\u{3bc}"]
const capital_mu = "\u{39c}"

test "micro doesn't read as milli, on a button, in the heading or above the bins" {
  mu = small_mus[each(0, 1)]
  size = each((90, 6), (80, 24))
  rows = ["10 m", "10 {mu}", "22 m", "22 {mu}"].flat_map(value => {
    [5, 10].map(percent => "Inductor {value}H radial ferrite core shielded {percent}%,A1,0\n")
  })

  var state = app_for(stock.parse("name,bin,lookups\n{rows.join("")}"))
  first = screen_after(edit state, "", size)

  // The label is on a button's only row, or on the second of its five.
  for button in 0..4 {
    row = if size.1 == 6 { 1 + button } else { 3 + 5 * button }
    expect first.lines()[row].contains(mu) == (button % 2 == 1)
  }

  expect not first.contains(capital_mu)
  expect screen_after(edit state, "2", size).starts_with("INDUCTOR 10 {mu}H RADIAL")
  expect not screen_after(edit state, "", size).contains(capital_mu)
  expect screen_after(edit state, "1", size).contains("10 {mu}H radial ferrite core shielded 10%")

  var alone = app_for(stock.parse("name,bin,lookups\nCapacitor 10 {mu}F,A1,0\n"))
  expect has_large(screen_after(edit alone, "1"), "CAPACITOR 10 {mu}F")
}

test "no screen or page has a kind of mu that no name has" (seed: u64) {
  var rng = random.new(seed)
  mu = small_mus[rng.below(2)]
  parts: List<Str> = [mu, " 10 {mu}", "m", "F", "f", " ", "é", " wound on a ferrite core"]
  stock_file = awkward_stock(edit rng, parts)
  var state = app_for(stock.parse(stock_file), each(Order.all))
  loop {
    for size in [(80, 24), (90, 6), (20 + rng.below(200), 6 + rng.below(40))] {
      others = screen_after(edit state, "", size).replace(mu, "")
      expect not others.contains(capital_mu) and not small_mus.any(small => others.contains(small))
    }

    if state.item() is not none { break }
    _ = screen_after(edit state, "{1 + rng.below(state.lookup.step().buttons.size)}")
  }
}
