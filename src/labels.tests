// Labels a screen whose buttons have these names, with a ! after an exact end.
fn labels_for(buttons: [List<Text>], order: Order = :by_letter) -> Text {
  keys = buttons.flat_map(names => names)
  var start = 0, texts = List<Text>()
  for names in buttons {
    part = Range { start, end: start + names.size }
    label = Label.of(keys, order, Range { start: 0, end: keys.size }, part)
    texts.push("{label.from}-{label.to}{if label.is_to_exact { "!" } else { "" }}")
    start = part.end
  }

  texts.join(" | ")
}

test "one letter is enough where the first letters differ" {
  expect labels_for([["ANCHOR", "BOLT"], ["CLAMP", "DOWEL"], ["FUSE"]]) == "A-B | C-D | F-F"
}

test "an end goes as far as the letter that tells it from its neighbor" {
  expect labels_for([["ANCHOR", "CABLE"], ["CASTER", "DOWEL"]]) == "A-CAB | CAS-D"
}

test "a range doesn't seem to run backward" {
  expect labels_for([["ANCHOR", "BOLT"], ["BOX", "BRUSH"], ["CLAMP"]]) == "A-BOL | BOX-BR | C-C"
}

test "a name that the next one begins with is an exact end" {
  expect labels_for([["ANCHOR", "BOLT"], ["BOLT CUTTER", "CLAMP"]]) == "A-BOLT! | BOLT C-C"
}

test "a label doesn't end with a space, or inside a character" {
  expect labels_for([["A", "BOLT M8"], ["BOLTS", "C"]]) == "A-BOLT M | BOLTS-C"
  expect labels_for([["БОЛТ"], ["ГАЙКА"]]) == "Б-Б | Г-Г"
}

test "every end goes past what the whole screen shares" {
  expect labels_for([["NUT M3", "NUT M4"], ["NUT M6", "NUT M8"]]) == "NUT M3-NUT M4 | NUT M6-NUT M8"
}

test "by size, an end goes to the end of its number, and no further" {
  expect labels_for([["M4 X 8", "M16 X 8"], ["M20 X 8", "M100 X 8"]], :by_size)
    == "M4-M16 | M20-M100"
  expect labels_for([["A", "M4"], ["N4", "N40"]], :by_size) == "A-M | N-N"
}

test "by size, an end is only exact if the next name goes on from that very number" {
  next = each("M10", "M1.6", "M1.0", "M1-1/2")
  expect labels_for([["A", "M1"], [next, "N"]], :by_size) == "A-M1 | {next}-N"
  expect labels_for([["A", "M1"], ["M1 X 5", "N"]], :by_size) == "A-M1! | M1 X-N"
}

test "only whole words count as shared" {
  keys: List<Text> = ["HEX NUT", "HEX NUT M3", "HEX NUT M4", "HOOK"]
  order = each(Order.all)
  expect shared_words(keys, order, Range { start: 1, end: 3 }) == "HEX NUT "
  expect shared_words(keys, order, Range { start: 0, end: 3 }) == "HEX "
  expect shared_words(keys, order, Range { start: 0, end: 4 }) == ""
}

type Letter = a | b | c

test "a letter fewer wouldn't tell an end from a neighboring one" (
  words: List<List<Letter>>,
  cut: u8,
) {
  names = words.map(word => word.map(letter => letter.name).join("")) + ["a", "cc"]
  keys = Set.of(names.filter(name => not name.is_empty())).keys().sorted()
  middle = 1 + cut % (keys.size - 1)
  whole = Range { start: 0, end: keys.size }
  left = Label.of(keys, :by_letter, whole, Range { start: 0, end: middle })
  right = Label.of(keys, :by_letter, whole, Range { start: middle, end: keys.size })
  expect keys[middle].starts_with(left.to[..left.to.size - 1])
  expect keys[middle - 1].starts_with(right.from[..right.from.size - 1])
  expect keys[middle - 1].starts_with(left.from[..left.from.size - 1])
  expect keys[middle].starts_with(right.to[..right.to.size - 1])
}
