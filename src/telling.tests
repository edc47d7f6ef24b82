import random

// Cuts each text to a button of its own.
fn cut_to(
  columns: Size,
  texts: [Str],
  required: Unbroken = :letters,
  preferred: Unbroken = :letters,
) -> List<Text> {
  buttons: List<List<Text>> = texts.map(text => [Text(text)])
  screen = tell_apart(buttons, required, preferred, columns, (_, own) => {
    unicode.display_width(own[0].shown) <= columns
  })

  screen.map(own => own.map(end => end.shown).join(""))
}

const grades: List<Str> = ["Cap screw A2 fine thread M8", "Cap screw A4 fine thread M8"]

test "an end keeps its first letter, its last, and those that tell it from a rival" {
  expect cut_to(7, grades) == ["C…A2…M8", "C…A4…M8"]
  expect cut_to(6, grades) == ["", ""]
}

test "more room goes to the telling words, and then to the start and the end" {
  expect cut_to(9, grades)[0] == "Cap…A2…M8"
  expect cut_to(22, grades)[0] == "Cap screw A2…thread M8"
  expect cut_to(27, grades) == grades.map(grade => Text(grade))
}

test "a capital tells two texts apart only if nothing else does" {
  expect cut_to(6, ["Hex Bolt brass M8", "Hex bolt steel M8"]) == ["H…b…M8", "H…s…M8"]
  expect cut_to(7, ["Resistor 10 MΩ wound", "Resistor 10 mΩ wound"]) == ["R…MΩ…nd", "R…mΩ…nd"]
}

test "a text that another begins with, or that differs by a space, is told from it" {
  expect cut_to(5, ["Cable tie 100", "Cable tie 1000"]) == ["Ca…00", "C…000"]
  expect cut_to(8, ["Steel hack saw blade", "Steel hacksaw blade"]) == ["S…k s…de", "S…ksa…de"]
}

test "by size, an end keeps all of a number that tells it from a rival, and needs no other" {
  expect cut_to(9, ["Bolt M120 zinc 40", "Bolt M160 zinc 40"], :numbers, :numbers)
    == ["B…M120…40", "B…M160…40"]
  expect cut_to(7, ["Bolt M120 zinc 40", "Bolt M160 zinc 40"], :numbers, :numbers) == ["", ""]
  expect cut_to(5, ["Bolt M120 zinc 40", "Bolt M160 zinc 140"], :numbers, :numbers)
    == ["B…40", "B…140"]
}

// Few letters and many repeats make texts that are hard to tell apart.
const fragments: List<Str> = ["a", "a", "aaaa", "A", "á", "b", " a", " b", "…", "■"]
const number_fragments: List<Str> = ["0", "0", "1", "0000000000", "-1", "/2", ".", " 1", "a", "■"]

// Returns up to eight texts, each of which begins as an earlier one does.
fn similar_texts(edit rng: random.Rng, parts: [Str]) -> List<Text> {
  var texts: List<Text> = ["a".repeat(1 + rng.below(30))]
  for _ in 0..7 {
    earlier = texts[rng.below(texts.size)].char_list().map(char => "{char}")
    var text = Text(earlier[..1 + rng.below(earlier.size)].join("").trim())
    for _ in 0..rng.below(8) { text.add(parts[rng.below(parts.size)]) }
    texts.push_unique(text)
  }

  texts
}

// README.md gives this limit.
test "any texts are told apart in four columns, and five for each rival" (seed: u64) {
  var rng = random.new(seed)
  preferred = each(Unbroken.letters, Unbroken.numbers)
  for _ in 0..20 {
    texts =
      similar_texts(edit rng, if preferred is :numbers { number_fragments } else { fragments })
    outlines = texts.map(text => outline(text, :letters))
    rivals = outlines.map(own => outlines.count(other => other == own) - 1)
    shown = cut_to(4 + 5 * (rivals.max() else 0), texts.map(text => text[..]), :letters, preferred)
    expect not shown.has("") and Set.of(shown).size == texts.size
  }
}
