import unicode
import ./stock { Item }

// What a button has on a screen of 80 by 24.
const usual = Room { columns: 70, rows: 3 }

fn signs_for(names: [Str], room: Room) -> Signs? {
  stocked = Menu.new(names.map(name => Item { name, bins: ["A1"] }))
  fit(
    stocked,
    Step { range: stocked.everything(), buttons: stocked.buttons(stocked.everything()) },
    room,
  )
}

// Returns the signs with | between buttons, and / between a button's lines.
fn shown(names: [Str], room: Room = usual) -> Text {
  signs = signs_for(names, room) else return "nothing"
  signs.lines.map(lines => lines.join(" / ")).join(" | ")
}

const tools: List<Str> = ["awl", "bit", "clamp", "cutter", "drill", "file", "fork", "saw"]

test "a range shows its two ends, or one if they're the same" {
  expect shown(tools) == "A → B | C | D → FI | FO → S"
}

test "the letters grow with the room" {
  expect signs_for(tools, usual)?.scale == 1
  expect signs_for(tools, Room { columns: 70, rows: 5 })?.scale == 2
  expect signs_for(tools, Room { columns: 190, rows: 11 })?.scale == 4
}

test "the words that every name begins with are left out" {
  expect shown(["Hex nut M3", "Hex nut M4", "Hex nut M5"]) == "M3 | M4 | M5"
}

test "a single item shows the whole words that fit" {
  expect shown(["Awl", "Safety glasses, clear, large"]) == "AWL | SAFETY GLASSES,"
  expect shown(["Hex nut"]) == "HEX NUT"
}

test "a name that the next one begins with is marked" {
  expect shown(["Bolt", "Bolt cutter"]) == "BOLT■ | BOLT CUTTER"
}

const long: List<Str> = [
  "awl", "cable tie 100", "cable tie 200", "wood screw 4 x 30", "wood screw 4 x 40", "x", "y", "z",
]

test "long ends take two lines, or else keep their first and last letters" {
  expect shown(long, Room { columns: 74, rows: 6 })
    == "A → CABLE TIE 1 | CABLE TIE 2 / → WOOD SCREW 4 X 3 | WOOD SCREW 4 X 4 / → X | Y → Z"
  expect shown(long) == "A → CABLE TIE 1 | CA…E 2 → WO…X 3 | WOOD S…4 X 4 → X | Y → Z"
}

test "there are no signs where large letters don't fit" {
  expect shown(tools, Room { columns: 70, rows: 2 }) == "nothing"
  expect shown(long, Room { columns: 20, rows: 3 }) == "nothing"
}

table Piece | text: Str {
  a         | "a"
  word      | "washer"
  space     | " 1"
  accent    | "Á"
  wide      | "棚"
}

test "signs always fit their room" (words: List<List<Piece>>, columns: u8, rows: u8) {
  names = Set.of(words.map(word => "x" + word.map(piece => piece.text).join("")) + ["x y"]).keys()
  room = Room { columns: Size(columns), rows: Size(rows % 16) }
  signs = signs_for(names.map(name => name[..]), room) else return
  for lines in signs.lines {
    expect font.height(signs.scale, lines.size) <= room.rows
    for line in lines {
      expect not line.is_blank()
        and unicode.display_width(font.render(line, signs.scale)[0]) <= room.columns
    }
  }
}

test "labels that would read alike keep what tells them apart, and the others stay as they are" {
  names: List<Str> = [
    "awl",
    "screw A2 fine thread M8 x 20",
    "screw A2 fine thread M8 x 30",
    "screw A4 fine thread M8 x 20",
    "screw A4 fine thread M8 x 30",
    "stud bolt 4 x 50",
    "stud bolt 4 x 60",
    "z",
  ]

  expect shown(names)
    == "A → SCREW A2…X 2 | S…A2…3 → S…A4…2 | SCR…A4…3 → STU…5 | STUD B…T 4 X 6 → Z"
}

test "a name with a mark of its own isn't taken for a marked one" {
  expect shown(["Awl", "Bolt", "Bolt■"]) == "AWL |  | "
}
