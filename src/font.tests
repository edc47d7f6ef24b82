test "letters are drawn in half blocks, with a column between them" {
  expect render("A-1", 1) == ["▄▀▄    ▄█ ", "█▀█ ▀▀  █ ", "▀ ▀    ▀▀▀"]
}

fn picture(text: Str) -> List<Text> { render(text, 1).map(row => Text(row.trim_end())) }

// The tests that read a screen back use this font too, so they'd miss two shapes that were swapped.
test "each character has its own shape" {
  expect picture("ABCDEFGHIJKLM") == [
    "▄▀▄ █▀▄ ▄▀▀ █▀▄ █▀▀ █▀▀ ▄▀▀▀ █ █ ▀█▀   █ █ ▄▀ █   █▄ ▄█",
    "█▀█ █▀▄ █   █ █ █▀  █▀  █ ▀█ █▀█  █  ▄ █ █▀▄  █   █ ▀ █",
    "▀ ▀ ▀▀   ▀▀ ▀▀  ▀▀▀ ▀    ▀▀  ▀ ▀ ▀▀▀  ▀  ▀  ▀ ▀▀▀ ▀   ▀",
  ]

  expect picture("NOPQRSTUVWXYZ") == [
    "█▄ █ ▄▀▀▄ █▀▄ ▄▀▀▄ █▀▄ ▄▀▀ ▀█▀ █ █ █   █ █   █ █ █ █ █ ▀▀█",
    "█ ▀█ █  █ █▀  █ ▄▀ █▀▄  ▀▄  █  █ █  █ █  █▄▀▄█ ▄▀▄  █  ▄▀",
    "▀  ▀  ▀▀  ▀    ▀ ▀ ▀ ▀ ▀▀   ▀  ▀▀▀   ▀   ▀   ▀ ▀ ▀  ▀  ▀▀▀",
  ]

  expect picture("0123456789") == [
    "█▀█ ▄█  ▀▀█ ▀▀█ █ █ █▀▀ █▀▀ ▀▀█ █▀█ █▀█",
    "█ █  █  █▀▀  ▀█ ▀▀█ ▀▀█ █▀█   █ █▀█ ▀▀█",
    "▀▀▀ ▀▀▀ ▀▀▀ ▀▀▀   ▀ ▀▀▀ ▀▀▀   ▀ ▀▀▀ ▀▀▀",
  ]

  expect picture(`-.,:/+=_()'"!?*#%&…→■`) == [
    "        ▄   █  ▄  ▄▄▄     ▄▀ ▀▄ █ █ █ █ ▀▀▄ ▀▄▀ ▄█▄█▄ ▀ █ ▄▀▄          ▀▄  ▄▄▄",
    "▀▀    ▄ ▄ ▄▀  ▀█▀ ▄▄▄     █   █       ▀  ▀  ▀ ▀ ▄█▄█▄ ▄▀  ▄▀▄        ▀▀▀█▀ ███",
    "   ▀ ▀    ▀           ▀▀▀  ▀ ▀        ▀  ▀       ▀ ▀  ▀ ▀  ▀ ▀ ▀ ▀ ▀   ▀",
  ]
}

test "a letter with a mark isn't drawn as the plain letter" {
  expect picture("Q\u{303}") == ["", "Q\u{303}", ""]
}

test "a larger scale enlarges each pixel" {
  expect render("T", 2) == ["██████", "  ██  ", "  ██  ", "  ██  ", "  ██  "]
}

test "a letter that the font lacks is still shown" {
  expect render("1Ω", 1) == ["▄█   ", " █  Ω", "▀▀▀  "]
}

test "every capital and digit has a shape, and no two characters look alike" {
  for char in "ABCDEFGHIJKLMNOPQRSTUVWXYZ0123456789".chars { expect pattern(char) is not none }

  var shapes = Set<List<Text>>()
  for code in u8(32)..u8(127) {
    shape = render("{Char(code)}", 1)
    expect not shapes.has(shape)
    expect shape.all(row => row.char_count() == shape[0].char_count())
    shapes.add(shape)
  }
}

test "text takes the room that's measured for it" (codes: List<u8>) {
  text = codes.map(code => "{Char(32 + code % 95)}").join("") + "…→■棚"
  scale = each(1, 2, 3)
  rows = render(text, scale)
  expect rows.size == height(scale)
  for row in rows { expect unicode.display_width(row) == width(text, scale) }
}
