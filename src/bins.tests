// These tests draw the whole screen, and read the bins back from its ordinary letters.
import extra/term_ui as ui
import ./app { App }
import ./menu { Menu }
import ./stock { Item }
import ./view

// Returns the screen after that many presses, when one item has all the bins.
fn screen_after(presses: Size, bins: [Text], size: (Int, Int)) -> Text {
  var state = App.new(Menu.new([Item { name: "Tape", bins: bins.map(bin => Words(bin)) }]))
  var session = ui.Session.new(size)
  session.send_keys("1".repeat(presses))
  session.render((edit provider) => with ui.View = edit provider { view.show(edit state) }).text()
}

// Returns each bin's rows. Every bin in these tests begins with N, and has no other.
fn read_bins(screen: Str) -> List<List<Text>> {
  lines = screen.lines()
  ordinary = lines[1..lines.size - 1].filter(line => not line.chars.any(c => c is '█' | '▀' | '▄'))
  page = ordinary.map(line => line.trim_prefix("  ")).join("\n")
  page.split('N').list()[1..].map(rest => {
    "N{rest.trim_end()}".lines().map(row => Text(row.trim_end()))
  })
}

// Returns the bins on a page, each with its rows joined by spaces.
fn page(number: Size, bins: [Text], size: (Int, Int)) -> List<Text> {
  read_bins(screen_after(number, bins, size)).map(rows => rows.join(" "))
}

fn shelves(count: Size) -> List<Text> {
  List.filled_by(count, i => "North warehouse mezzanine level aisle 14 bay 3 shelf {i + 1}")
}

fn far_aisle(number: Int) -> Text {
  "North warehouse mezzanine level over the packing hall aisle {number} left hand side by the "
    + "loading dock door top shelf"
}

test "a bin that has to be cut loses its middle, and one that fits is whole" {
  shown = page(1, shelves(4), (90, 6))
  expect shown.size == 4
  for i, bin in shown {
    expect bin.starts_with("North") and bin.count("…") == 1 and bin.ends_with("bay 3 shelf {i + 1}")
  }

  expect page(1, shelves(4), (80, 24)) == shelves(4)
}

test "bins that differ only in their middles keep what tells them apart" {
  shown = page(1, List.filled_by(4, i => far_aisle(11 + i)), (90, 6))
  expect shown.size == 4
  for i, bin in shown {
    expect bin.starts_with("North") and bin.contains("{11 + i}") and bin.ends_with("top shelf")
  }
}

test "a page has four bins whether or not they're cut, and the fifth is on the next" {
  size = each((90, 6), (80, 24))
  expect page(1, shelves(5), size).map(bin => Text(bin.last_bytes(7)))
    == ["shelf 1", "shelf 2", "shelf 3", "shelf 4"]
  expect page(2, shelves(5), size) == shelves(5)[4..]
  expect screen_after(3, shelves(5), size) == screen_after(0, shelves(5), size)
}
