const header = "name,bin,lookups\n"

test "rows with one name are one item, with each bin once" {
  expect parse(header + "Tape,B2,5\nBolt,A1,0\nTape,C3,2\nTape,B2,\n")
    == [Item { name: "Tape", bins: ["B2", "C3"], lookups: 7 }, Item { name: "Bolt", bins: ["A1"] }]
}

test "it reads what a spreadsheet writes" {
  text = "\u{feff}SKU, Lookups ,Bin,Name\r\n17, 3 ,A1,\"Pipe, 1/2\"\"\"\r\n,,,\r\n"
  expect parse(text) == [Item { name: `Pipe, 1/2"`, bins: ["A1"], lookups: 3 }]
}

test "other columns may share a heading, and an empty row may be anywhere" {
  text = each(
    "name,bin,lookups,notes,Notes\nAwl,A1,3,new,sharp\n",
    ",,\nname,bin,lookups\nAwl,A1,3\n",
    "name,bin,lookups\nAwl,A1,3\n \n",
  )

  expect parse(text) == [Item { name: "Awl", bins: ["A1"], lookups: 3 }]
}

test "differences that can't be seen don't make a second item" {
  twin = each(" Café  cup ", "Cafe\u{301}\u{a0}cup", "\"Café\r\ncup\"", "Ca\u{200b}fé\x1b\tcup")
  expect parse(header + "Café cup,A1,1\n{twin},A2,1\n")
    == [Item { name: "Café cup", bins: ["A1", "A2"], lookups: 2 }]
}

test "capitals can tell two items apart" {
  expect parse(header + "10 mΩ,A1,1\n10 MΩ,A2,1\n").map(item => item.bins) == [["A1"], ["A2"]]
}

// Word's Symbol font writes µ and Ω like this.
test "a character from a private font can tell two items apart" {
  items = parse(header + "Part 10 \u{f06d},A1,1\nPart 10 \u{f057},A2,1\nPart 10,A3,1\n")
  expect items.map(item => item.bins) == [["A1"], ["A2"], ["A3"]]
}

test "a mistake is refused, with its line" {
  expect parse(each("", "name,bin\n", "Bolt,A1,3\n")) fails BadRow {
    line: 1,
    problem: :missing_column,
  }

  expect parse(header + "Bolt,A1,3\n \u{200b},A2,1\n") fails BadRow {
    line: 3,
    problem: :blank_name,
  }

  expect parse(header + "Bolt,,3\n") fails BadRow { line: 2, problem: :blank_bin }
  expect parse(header + "Bolt,A1,{each("-1", "2.5", "many")}\n") fails BadRow {
    line: 2,
    problem: :bad_count,
  }

  expect parse(header + "Bolt,A1\n") fails csv.ParseError { line: 2, kind: :wrong_cell_count }
}

test "a count that's too large is refused, alone or added to another" {
  expect parse(header + "Bolt,A1,{"9".repeat(each(18, 30))}\n") fails BadRow {
    line: 2,
    problem: :too_many_lookups,
  }

  expect parse(header + "Bolt,A1,{1 << 56}\nBolt,A2,1\n") fails BadRow {
    line: 3,
    problem: :too_many_lookups,
  }
}

type Name = bolt | nut | tape
type Bin = a1 | a2 | b1

test "an item has the bins and lookups of its own rows, and no others" (
  rows: List<(Name, Bin, u8)>,
) {
  items =
    parse(header + rows.map(((name, bin, count)) => "{name.name},{bin.name},{count}\n").join(""))
  expect items.size == Set.of(rows.map(row => row.0)).size
  for item in items {
    own = rows.filter(row => row.0.name == item.name)
    expect item.lookups == own.sum(row => Int(row.2))
    for bin in Bin.all {
      expect item.bins.has(bin.name) == own.any(row => row.1 == bin)
    }

    // Each is there once, in the file's order.
    expect item.bins.map(bin => Text(bin)) == Set.of(own.map(row => Text(row.1.name))).keys()
  }
}

table OtherColumn | heading: Str {
  notes           | "notes"
  capitalized     | "Notes"
  bins            | "bins"
  unnamed         | ""
  space           | " "
}

// Each addition begins with where it goes. An empty row then has how many cells it has, and whether
// they hold a space.
test "other columns and empty rows change nothing, wherever they are" (
  columns: List<(u8, OtherColumn)>,
  empty_rows: List<(u8, u8, Bool)>,
) {
  plain = header + "Tape,B2,5\nBolt,A1,\nTape,C3,2\n"
  var rows = csv.rows(plain, ',')
  for (place, other) in columns {
    for i, edit row in rows {
      row.insert(place % (row.size + 1), if i == 0 { other.heading } else { "7" })
    }
  }

  for (place, cells, has_space) in empty_rows {
    row = List.filled(cells % 8, Text(if has_space { " " } else { "" }))
    rows.insert(place % (rows.size + 1), row)
  }

  expect parse(rows.map(row => row.join(",") + "\n").join("")) == parse(plain)
}

test "it's refused if there's any doubt which cell is the name, the bin or the count" {
  repeated = each("name", " Bin", "LOOKUPS")
  expect parse("name,bin,lookups,{repeated}\nBolt,A1,3,4\n") fails csv.ParseError {
    line: 1,
    kind: :duplicate_column,
  }

  expect parse(header + "Carton, large,1,3\n") fails csv.ParseError {
    line: 2,
    kind: :wrong_cell_count,
  }
}

test "any cell is tidied into single spaces and printable characters" (cell: Text) {
  tidied = tidy(cell)
  expect not tidied.contains("  ") and tidied == tidied.trim()
  expect tidied.char_list().all(char => not char.is_unsafe_to_print())
}

// Whether Unicode calls it a space, a control or invisible. The few that stand for the bytes of a
// broken file name count as controls.
fn is_unseen(char: Char) -> Bool {
  label = unicode.category(char).label
  label.starts_with("Z")
    or label is "Cc" | "Cf"
    or unicode.is_default_ignorable(char)
    or char.is_unsafe_to_print()
}

test "every character that can be seen is kept in a name and in a bin, and no other is" {
  set_time_limit(120s)
  for plane in u32(0)..17 {
    var rows = Text(header), expected = List<Text>()
    for code in plane << 16..(plane + 1) << 16 {
      char = Char.of(code) else continue
      cell = "{code} {char}".replace("\"", "\"\"")
      rows.add("\"{cell}\",\"{cell}\",0\n")
      expected.push(if is_unseen(char) { "{code}" } else { unicode.nfc("{code} {char}") })
    }

    items = parse(rows)
    expect items.size == expected.size
    for i, item in items { expect item.name == expected[i] and item.bins == [item.name] }
  }
}
