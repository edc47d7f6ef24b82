type Key = button(Press) | back

// All that a picker could tell of the state.
data Place { presses: List<Press>, names: List<Text>, bins: List<Words> }

fn App.place(self) -> Place {
  range = @lookup.step().range
  names = @lookup.menu.items[range.start..range.end].map(item => Text(item.name))
  Place {
    presses: @lookup.presses,
    names: if @item() is some(item) { [item.name] } else { names },
    bins: @shown_bins(),
  }
}

// Item 03 has four bins, 03-0 to 03-3.
fn stocked(count: Size) -> Menu {
  Menu.new(List.filled_by(count, i => Item {
    name: i.zero_pad(2),
    bins: List.filled_by(1 + i % 10, bin => Words("{i.zero_pad(2)}-{bin}")),
    lookups: i * i % 7,
  }))
}

test "Back retraces the screens and pages that the presses went through" (keys: List<Key>) {
  var app = App.new(stocked(each(1, 3, 10, 40)))
  var trail: List<Place> = [app.place()], counted = List<Text>()
  for index, key in keys {
    here = app.place()
    match key {
      :back => {
        app.back()
        if trail.size > 1 { _ = trail.pop() }
      }
      :button(press) => {
        // The presses are too far apart for any to be a repeat.
        app.press(press, 5s * index)
        next = app.place()
        if next.presses.is_empty() { trail.truncate(1) } else if next != here { trail.push(next) }
        if here.bins.is_empty() and not next.bins.is_empty() { counted.push(next.names[0]) }
      }
    }

    expect trail.last() == app.place() and app.unsaved == counted
  }
}
