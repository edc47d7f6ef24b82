import ./stock { Item }

// The items are named 0000, 0001 and so on, so an item's number is also its position.
fn lookup_in(counts: [u16]) -> Lookup {
  items = List.filled_by(counts.size, i => Item {
    name: i.zero_pad(4),
    bins: ["A1"],
    lookups: Size(counts[i]),
  })

  Lookup.new(Frozen.of(Menu.new(items)))
}

test "two presses reach one of sixteen items, and Back undoes one at a time" {
  var lookup = lookup_in([0; 16])
  lookup.press(2)
  expect lookup.found() is none
  lookup.press(1)
  expect lookup.found() == 9

  lookup.back()
  lookup.press(3)
  expect lookup.found() == 11

  for _ in 0..3 { lookup.back() }
  expect lookup.presses.is_empty() and lookup.step().range == Range { start: 0, end: 16 }
}

test "a lone item takes one press, and the empty buttons do nothing" {
  var lookup = lookup_in([3])
  lookup.press(each(1, 2, 3))
  expect lookup.presses.is_empty() and lookup.found() is none
  lookup.press(0)
  expect lookup.found() == 0
}

// Reads a label as a picker would, by comparing as many letters as it shows.
fn reads_as_covering(button: Button, name: Str) -> Bool {
  label = button.label
  label.from <= name
    and (if label.is_to_exact { name } else { name.first_bytes(label.to.size) }) <= label.to
}

test "a picker who follows the labels finds each item, and soon if it's popular" (
  first: u16,
  rest: List<u16>,
) {
  counts = [first] + rest.first_items(60)
  total = counts.sum(count => Int(count) + 1)
  var lookup = lookup_in(counts)
  for item, count in counts {
    while lookup.found() is none {
      buttons = lookup.step().buttons
      expect buttons.count(button => reads_as_covering(button, item.zero_pad(4))) == 1
      lookup.press(
        buttons.find_where(button => reads_as_covering(button, item.zero_pad(4)))
          else panic("there's one")
      )
    }

    expect lookup.found() == item
    expect (Int(count) + 1) << (lookup.presses.size - 1) <= total
    lookup.start_over()
  }
}
