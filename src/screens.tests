// What the tests of the screen share. A Session runs the view with no terminal.
import extra/term_ui as ui
import extra/tui { Frame }
import ./app { App }
import ./menu { Menu }
import ./orders { Order }
import ./stock { Item }
import ./view

const example_bytes: [u8] = embed "../example/stock.csv"

pub fn example_stock() -> Text { example_bytes.utf8_lossy() }

pub fn app_for(items: [Item], order: Order = :by_letter) -> App { App.new(Menu.new(items, order)) }

pub fn render(edit session: ui.Session, edit state: App) -> Frame {
  session.render((edit provider) => with ui.View = edit provider { view.show(edit state) })
}

// Types the keys on a new terminal with that many columns and rows, and returns what it shows.
pub fn frame_after(edit state: App, keys: Str, size: (Int, Int) = (80, 24)) -> Frame {
  var session = ui.Session.new(size)
  session.send_keys(keys)
  render(edit session, edit state)
}

pub fn screen_after(edit state: App, keys: Str, size: (Int, Int) = (80, 24)) -> Text {
  frame_after(edit state, keys, size).text()
}

// Returns where the keys lead from the first screen of a shift with these items.
pub fn screen_from_start(
  items: [Item],
  keys: Str,
  size: (Int, Int) = (80, 24),
  order: Order = :by_letter,
) -> Text {
  var state = app_for(items, order)
  screen_after(edit state, keys, size)
}
