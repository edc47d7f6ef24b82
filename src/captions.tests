test "a name that's too wide loses just its start" (text: Text) {
  for columns in -2..12 {
    for name in [text, "…{text}", "{text}棚e\u{301}"] {
      expect keep_end(name, :by_letter, columns).shown == unicode.truncate_start(name, columns)
    }
  }
}

test "with no columns, only what takes none is kept" {
  order = each(Order.all)
  expect keep_end("Awl", order, 0).shown == "" and keep_end("Awl\t", order, 0).shown == "\t"
}

test "by size, a name loses all of a number that's cut, unless it finishes with it" {
  expect keep_end("Pipe 1-1/2 x 100", :by_size, 12).shown == "…1-1/2 x 100"
  expect keep_end("Pipe 1-1/2 x 100", :by_size, each(7..=11)).shown == "… x 100"
  expect keep_end("PIPE 1000■", :by_size, 4).shown == "…00■"
}
