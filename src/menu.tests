fn menu_of(names: [Str]) -> Menu { Menu.new(names.map(name => Item { name, bins: ["A1"] })) }

// Returns how many presses each item takes.
fn depths(menu: Menu, range: Range) -> List<Int> {
  menu.buttons(range).flat_map(button => {
    if button.range.size() == 1 { [1] } else { depths(menu, button.range).map(depth => depth + 1) }
  })
}

test "capitals and accents don't affect the order" {
  menu = menu_of(["zip tie", "Fuse", "Équerre", "anchor", "Epoxy", "6 V battery"])
  expect menu.keys == ["6 V BATTERY", "ANCHOR", "EPOXY", "EQUERRE", "FUSE", "ZIP TIE"]
  expect menu.items[3].name == "Équerre"
}

test "the letters of other alphabets keep their marks" {
  expect capitals("йод") == "ЙОД" and capitals("ガス") == "ガス"
}

test "names that differ only in capitals or accents stay apart, and side by side" {
  expect menu_of(["Pâté", "Pate knife", "Pâte"]).keys
    == ["PATE  (Pâte)", "PATE  (Pâté)", "PATE KNIFE"]
}

test "a menu needs items, with different names" {
  expect menu_of([]) fails Problem.no_items
  expect menu_of(["Bolt", "Nut", "Bolt"]) fails Problem.repeated_name
}

test "any names that a stock file can hold make a menu, whatever their order" (names: List<Text>) {
  rows = names.map(name => "\"x{name.replace("\"", "\"\"")}\",A1,1\n").join("")
  items = stock.parse("name,bin,lookups\nx,A1,0\nX,A1,0\n{rows}")
  expect Menu.new(items).items == Menu.new(items.reversed()).items
}

// How each is spelled, and where it belongs in the alphabet. A space and the punctuation that twins
// have in their keys are the ones that could upset the order.
table Letter | spelled: Str | plain: Str {
  small      | "e"          | "E"
  capital    | "E"          | "E"
  accented   | "é"          | "E"
  later      | "f"          | "F"
  word       | " e"         | " E"
  bracket    | " ("         | " ("
  lowest     | " !"         | " !"
}

test "items are in the order of their names, even among names that differ only in accents" (
  words: List<List<Letter>>,
) {
  plain = Map.of(words + [[]], word => {
    letters = word.first_items(3)
    (
      "x" + letters.map(letter => letter.spelled).join(""),
      "X" + letters.map(letter => letter.plain).join(""),
    )
  })

  menu = menu_of(plain.keys().map(name => name[..]))
  in_order = menu.items.map(item => plain[item.name])
  expect in_order == plain.values().sorted()
  for i, key in menu.keys {
    has_twin = in_order.count(other => other == in_order[i]) > 1
    expect key == if has_twin { "{in_order[i]}  ({menu.items[i].name})" } else { in_order[i] }
  }
}

test "lookups that add up to more than can be counted are refused" {
  items = List.filled_by(128, i => Item { name: "Part {i}", bins: ["A1"], lookups: 1 << 56 })
  expect Menu.new(items) fails Problem.too_many_lookups
}

test "popular items are fewer presses away" {
  // The item of rank r is wanted in proportion to 1 / r, and the ranks are scattered over the list.
  items = List.filled_by(1024, i => {
    Item { name: "Part {i.zero_pad(4)}", bins: ["A1"], lookups: 100_000 / (1 + i * 389 % 1024) }
  })

  menu = Menu.new(items)
  presses = depths(menu, menu.everything())
  expect presses.size == 1024 and presses[0] <= 2

  // A menu that ignored demand would take 5 presses for every item.
  var total = 0
  for i, item in items { total += item.lookups * presses[i] }
  expect 10 * total < 44 * items.sum(item => item.lookups)
}
