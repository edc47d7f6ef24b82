import random

// Cuts each text to a button of its own.
fn cut_to(columns: Size, texts: [Str]) -> List<Text> {
  buttons: List<List<Text>> = texts.map(text => [Text(text)])
  screen = tell_apart(buttons, columns, (_, own) => unicode.display_width(own[0].shown) <= columns)
  screen.map(own => own.map(end => end.shown).join(""))
}

const grades: List<Str> = ["Cap screw A2 fine thread M8", "Cap screw A4 fine thread M8"]

test "an end keeps its first letter, its last, and those that tell it from a rival" {
  expect cut_to(7, grades) == ["C…A2…M8", "C…A4…M8"]
  expect cut_to(6, grades) == ["", ""]
}

test "more room goes to the telling words, and then to the start and the end" {
  expect cut_to(9, grades)[0] == "Cap…A2…M8"
  expect cut_to(22, grades)[0] == "Cap screw A2…thread M8"
  expect cut_to(27, grades) == grades.map(grade => Text(grade))
}

test "a capital tells two texts apart only if nothing else does" {
  expect cut_to(6, ["Hex Bolt brass M8", "Hex bolt steel M8"]) == ["H…b…M8", "H…s…M8"]
  expect cut_to(7, ["Resistor 10 MΩ wound", "Resistor 10 mΩ wound"]) == ["R…MΩ…nd", "R…mΩ…nd"]
}

test "a text that another begins with, or that differs by a space, is told from it" {
  expect cut_to(5, ["Cable tie 100", "Cable tie 1000"]) == ["Ca…00", "C…000"]
  expect cut_to(8, ["Steel hack saw blade", "Steel hacksaw blade"]) == ["S…k s…de", "S…ksa…de"]
}

// Few letters and many repeats make texts that are hard to tell apart.
const fragments: List<Str> = ["a", "a", "aaaa", "A", "á", "b", " a", " b", "…", "■"]

// Returns up to eight texts, each of which begins as an earlier one does.
fn similar_texts(edit rng: random.Rng) -> List<Text> {
  var texts: List<Text> = ["a".repeat(1 + rng.below(30))]
  for _ in 0..7 {
    earlier = texts[rng.below(texts.size)].char_list().map(char => "{char}")
    var text = Text(earlier[..1 + rng.below(earlier.size)].join("").trim())
    for _ in 0..rng.below(8) { text.add(fragments[rng.below(fragments.size)]) }
    texts.push_unique(text)
  }

  texts
}

// README.md gives this limit.
test "any texts are told apart in four columns, and five for each rival" (seed: u64) {
  var rng = random.new(seed)
  for _ in 0..20 {
    texts = similar_texts(edit rng)
    rivals = texts.map(text => texts.count(other => outline(other) == outline(text)) - 1)
    shown = cut_to(4 + 5 * (rivals.max() else 0), texts.map(text => text[..]))
    expect not shown.has("") and Set.of(shown).size == texts.size
  }
}
