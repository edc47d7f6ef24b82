test "a name that's too wide loses just its start" (text: Text) {
  for columns in -2..12 {
    for name in [text, "…{text}", "{text}棚e\u{301}"] {
      expect keep_end(name, columns).shown == unicode.truncate_start(name, columns)
    }
  }
}

test "with no columns, only what takes none is kept" {
  expect keep_end("Awl", 0).shown == "" and keep_end("Awl\t", 0).shown == "\t"
}
