// What the screen shows, and what each key does.
import extra/term_ui as ui
import extra/tui { Style }
import ./app { App }
import ./buttons
import ./lookup { Lookup }
import ./signs

// This runs again after every key or timer, so it changes the state only inside a handler.
pub fn show(edit app: App) {
  heading(app.lookup)
  if app.lookup.found() is some(position) {
    item = app.lookup.menu.items[position]
    ui.text("{item.name}: {item.bins.join(", ")}")
    ui.spacer()
  } else {
    ui.canvas((edit frame) => buttons.draw(edit frame, app.lookup.menu.value, app.lookup.step()))
  }

  ui.label(help(app.lookup), style: Style { dim: true })

  for press, key in ['1', '2', '3', '4'] {
    if ui.is_pressed(:char(key)) { app.press(press) }
  }

  if ui.is_pressed(:backspace) or ui.is_pressed(:char('0')) { app.back() }

  // No single key quits, since a glove would hit it sooner or later.
  if ui.is_pressed(:char('c'), mods: :ctrl) { ui.quit() }
}

// The presses are shown so that pickers can learn the ones that they use most.
fn heading(current: Lookup) {
  ui.row(gap: 2, () => {
    ui.label(title(current), style: Style { bold: true }, width: :fill)
    if not current.presses.is_empty() {
      ui.label("Pressed {current.presses.map(press => "{press + 1}").join(" ")}")
    }
  })
}

fn title(current: Lookup) -> Text {
  if current.found() is not none { return "Found" }

  count = current.step().range.size().with_noun("item", "items")
  words = signs.shared_words(current.menu.value, current.step())
  if words.is_empty() { count } else { "{words}…  ({count})" }
}

fn help(current: Lookup) -> Text {
  if current.found() is not none { return "1-4 next lookup   Backspace back   Ctrl-C quit" }

  keys = "1-4 choose   Backspace back   Ctrl-C quit"
  has_mark = current.step().buttons.any(button => button.label.is_to_exact)
  if has_mark { "{keys}   {signs.exact_mark} the name ends there" } else { keys }
}
