test "a name that's too wide loses just its start" (text: Text) {
  for columns in -2..12 {
    for name in [text, "…{text}", "{text}棚e\u{301}"] {
      expect keep_end(name, :letters, columns).shown == unicode.truncate_start(name, columns)
    }
  }
}

test "with no columns, only what takes none is kept" {
  unbroken = each(Unbroken.all)
  expect keep_end("Awl", unbroken, 0).shown == "" and keep_end("Awl\t", unbroken, 0).shown == "\t"
}

test "by size, a name loses all of a number that's cut, unless it finishes with it" {
  expect keep_end("Pipe 1-1/2 x 100", :numbers, 12).shown == "…1-1/2 x 100"
  expect keep_end("Pipe 1-1/2 x 100", :numbers, each(7..=11)).shown == "… x 100"
  expect keep_end("PIPE 1000■", :numbers, 4).shown == "…00■"
}
