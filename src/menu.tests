import random
import ./size_model { is_before, pieces_of }

fn menu_of(names: [Str], order: Order = :by_letter) -> Menu {
  Menu.new(names.map(name => Item { name, bins: ["A1"] }), order)
}

// Returns how many presses each item takes.
fn depths(menu: Menu, range: Range) -> List<Int> {
  menu.buttons(range).flat_map(button => {
    if button.range.size() == 1 { [1] } else { depths(menu, button.range).map(depth => depth + 1) }
  })
}

test "capitals and accents don't affect the order" {
  menu = menu_of(["zip tie", "Fuse", "Équerre", "anchor", "Epoxy", "6 V battery"])
  expect menu.keys == ["6 V BATTERY", "ANCHOR", "EPOXY", "EQUERRE", "FUSE", "ZIP TIE"]
  expect menu.items[3].name == "Équerre"
}

test "the letters of other alphabets keep their marks" {
  expect capitals("йод") == "ЙОД" and capitals("ガス") == "ガス"
}

test "names that differ only in capitals or accents stay apart, and side by side" {
  expect menu_of(["Pâté", "Pate knife", "Pâte"]).keys
    == ["PATE  (Pâte)", "PATE  (Pâté)", "PATE KNIFE"]
}

test "a menu needs items, with different names" {
  expect menu_of([]) fails Problem.no_items
  expect menu_of(["Bolt", "Nut", "Bolt"], each(Order.all)) fails Problem.repeated_name
}

test "any names that a stock file can hold make a menu, whatever their order" (names: List<Text>) {
  rows = names.map(name => "\"x{name.replace("\"", "\"\"")}\",A1,1\n").join("")
  items = stock.parse("name,bin,lookups\nx,A1,0\nX,A1,0\n{rows}")
  expect Menu.new(items).items == Menu.new(items.reversed()).items
}

// How each is spelled, and where it belongs in the alphabet. A space and the punctuation that twins
// have in their keys are the ones that could upset the order.
table Letter | spelled: Str | plain: Str {
  small      | "e"          | "E"
  capital    | "E"          | "E"
  accented   | "é"          | "E"
  later      | "f"          | "F"
  word       | " e"         | " E"
  bracket    | " ("         | " ("
  lowest     | " !"         | " !"
}

test "items are in the order of their names, even among names that differ only in accents" (
  words: List<List<Letter>>,
) {
  plain = Map.of(words + [[]], word => {
    letters = word.first_items(3)
    (
      "x" + letters.map(letter => letter.spelled).join(""),
      "X" + letters.map(letter => letter.plain).join(""),
    )
  })

  menu = menu_of(plain.keys().map(name => name[..]))
  in_order = menu.items.map(item => plain[item.name])
  expect in_order == plain.values().sorted()
  for i, key in menu.keys {
    has_twin = in_order.count(other => other == in_order[i]) > 1
    expect key == if has_twin { "{in_order[i]}  ({menu.items[i].name})" } else { in_order[i] }
  }
}

test "lookups that add up to more than can be counted are refused" {
  items = List.filled_by(128, i => Item { name: "Part {i}", bins: ["A1"], lookups: 1 << 56 })
  expect Menu.new(items) fails Problem.too_many_lookups
}

test "popular items are fewer presses away" {
  // The item of rank r is wanted in proportion to 1 / r, and the ranks are scattered over the list.
  items = List.filled_by(1024, i => {
    Item { name: "Part {i.zero_pad(4)}", bins: ["A1"], lookups: 100_000 / (1 + i * 389 % 1024) }
  })

  menu = Menu.new(items)
  presses = depths(menu, menu.everything())
  expect presses.size == 1024 and presses[0] <= 2

  // A menu that ignored demand would take 5 presses for every item.
  var total = 0
  for i, item in items { total += item.lookups * presses[i] }
  expect 10 * total < 44 * items.sum(item => item.lookups)
}

test "by size, the items are in the order of their numbers" {
  (kind, sizes) = each(
    ("Pipe", "1/16,0.1,1/4,1/4-20,3/8,0.5,1/2,1,1-1/2,1.75,2,3/7,10,12/24,A"),
    (
      "Shim",
      "08 mm,8 in,8.0 cm,9 cm,99999999999999999999,100000000000000000000,100000000000000000001",
    ),
    ("Resistor", "4.7 MΩ,4.7 mΩ,4.7 mΩ wound,10 MΩ,10 mΩ"),
  )

  names = sizes.split(',').map(size => "{kind} {size}")
  menu = menu_of(names.map(name => name[..]).reversed(), :by_size)
  expect menu.items.map(item => Text(item.name)) == names
}

// Reads each label under the range as the model does, and expects it to cover just its own items.
fn expect_clear_labels(menu: Menu, readings: [List<Text>], range: Range) {
  for button in menu.buttons(range) {
    from = pieces_of(button.label.from)
    to = pieces_of(button.label.to)
    expect readings[button.range.start].first_items(from.size) == from
    expect readings[button.range.end - 1].first_items(to.size) == to
    for item in range.start..range.end {
      name = readings[item]
      compared = if button.label.is_to_exact { name[..] } else { name.first_items(to.size) }
      expect (not is_before(name, from) and not is_before(to, compared)) == button.range.has(item)
    }

    if button.range.size() > 1 { expect_clear_labels(menu, readings, button.range) }
  }
}

test "by size, every label has whole numbers, and leads to the names that fall under it" (
  seed: u64,
) {
  var rng = random.new(seed)
  names = size_model.similar_names(edit rng, 20)
  menu = Menu.new(names.map(name => Item { name, bins: ["A1"], lookups: rng.below(9) }), :by_size)
  readings = menu.keys.map(key => pieces_of(key))
  for i in 1..readings.size { expect is_before(readings[i - 1], readings[i]) }
  expect_clear_labels(menu, readings, menu.everything())
}

// Some of a few names, with few bins, so that two such lists have much in common.
fn some_stock(edit rng: random.Rng) -> List<Item> {
  var names: List<Str> = ["Awl", "AWL", "Åwl", "Bolt M4", "Bolt M10", "Rope", "Saw", "Tape"]
  rng.shuffle(edit names)
  names[..=rng.below(names.size)].map(name => {
    var bins: List<stock.Words> = ["A1", "B1", "C1"]
    rng.shuffle(edit bins)
    Item { name, bins: copy bins[..=rng.below(bins.size)], lookups: rng.below(50) }
  })
}

test "new bins go to the items of those very names, and move no button" (seed: u64) {
  var rng = random.new(seed)
  running = Menu.new(some_stock(edit rng), each(Order.all))
  stocked = some_stock(edit rng)
  refreshed = running.refreshed_from(Menu.new(stocked))

  var expected = copy running.items, changed = 0
  for edit item in expected {
    item.is_gone = not stocked.any(listed => listed.name == item.name)
    if item.is_gone { changed += 1 }
    for listed in stocked {
      if listed.name == item.name and listed.bins != item.bins {
        item.bins = listed.bins
        changed += 1
      }
    }
  }

  expect refreshed.items == expected and refreshed.count_changed_since(running) == changed

  // A screen builds its menu again from the saved items.
  reloaded = Menu.new(refreshed.items, refreshed.order)
  expect reloaded.items == expected and reloaded.is_arranged_as(running)
  expect reloaded.buttons(reloaded.everything()) == running.buttons(running.everything())
}

test "each kind of mu goes where the Greek capital does" {
  names: List<Str> = ["Z", "Ø", "λ", "\u{3bc}A", "\u{b5}B", "\u{39c}C", "\u{b5}D", "ν"]
  menu = menu_of(names.reversed(), each(Order.all))
  expect menu.items.map(item => Text(item.name)) == names.map(name => Text(name))
}

test "a key is shown with its name's own kinds of mu, and with its spelling as it is" {
  menu = menu_of(["\u{b5}m \u{3bc}m", "\u{39c}1", "\u{3bc}1"])
  expect List.filled_by(3, item => menu.shown_key(item))
    == ["\u{3bc}1  (\u{39c}1)", "\u{3bc}1  (\u{3bc}1)", "\u{b5}M \u{3bc}M"]
}
