// What the screen shows, and what each key does.
import unicode
import extra/term_ui as ui
import extra/tui { Style }
import ./app { App }
import ./bins
import ./buttons
import ./ends
import ./menu { with_small_mus }
import ./pieces { Letters, Unbroken }
import ./signs

const gone_warning = "NOT IN THE STOCK FILE"

// This runs again after every key or timer, so it changes the state only inside a handler.
pub fn show(edit app: App) {
  // **The right key.** A button is only pressed by the digit that's drawn on it, and Back only by 0
  // or Backspace.
  claim before App.press(_, press, _) {
    last ui.is_pressed(key, _, _) returned true
      and key is :char(digit)
      and Int(digit) == Int('1') + press
  }

  // Repeats are timed by how long the screen has been running, which setting the clock can't upset.
  claim before App.press(_, _, now) { last ui.elapsed() returned time and now == time }

  claim before App.back(_) {
    last ui.is_pressed(key, mods, _) returned true
      and (key is :backspace | :char('0') or (key is :char('h') and mods == :ctrl))
  }

  // The buttons that are drawn are the ones that the next press chooses from.
  claim before buttons.draw(_, menu, step) {
    (old app).lookup.found() is none
      and identical(menu, (old app).lookup.menu.value)
      and step == (old app).lookup.step()
  }

  // **Own bins.** The name and the bins that are drawn are those of the item that was reached.
  claim before bins.draw(_, name, page, order) {
    (old app).lookup.found() is some(position)
      and name == (old app).lookup.menu.items[position].name
      and (old app).is_page(page)
      and order == (old app).lookup.menu.order
  }

  claim identical(app.lookup.menu, old app.lookup.menu)

  heading(app)
  ui.canvas((edit frame) => {
    if app.item() is some(item) {
      bins.draw(edit frame, item.name, app.shown_bins(), app.lookup.menu.order)
    } else {
      buttons.draw(edit frame, app.lookup.menu.value, app.lookup.step())
    }
  })

  status_line(app)

  for press, key in ['1', '2', '3', '4'] {
    if ui.is_pressed(:char(key)) { app.press(press, ui.elapsed()) }
  }

  // Some terminals send Backspace as Ctrl-H.
  if ui.is_pressed(:backspace)
      or ui.is_pressed(:char('h'), mods: :ctrl)
      or ui.is_pressed(:char('0')) {
    app.back()
  }

  // No single key quits, since a glove would hit it sooner or later.
  if ui.is_pressed(:char('c'), mods: :ctrl) { ui.quit() }
}

// The presses are shown so that pickers can learn the ones that they use most.
fn heading(app: App) {
  presses = app.lookup.presses.map(press => "{press + 1}")
  ui.row(gap: 2, () => {
    // This comes first and keeps its width, so that nothing else on the row can crowd it out.
    if app.item() is some(item) and item.is_gone {
      alarm = Style { color: :red, bold: true, reverse: true }
      ui.label(gone_warning, alarm, width: :fixed(gone_warning.size))
    }

    style = Style { bold: true, reverse: app.has_more_bins() }
    if Unbroken.in_shift(app.lookup.menu.order) is :numbers and app.item() is none {
      ui.with_size(height: :fixed(1), (columns, _) => {
        ui.label(without_split_number(title(app), columns), style)
      })
    } else {
      ui.label(title(app), style, width: :fill)
    }

    if app.announces_new_shift {
      ui.label(" NEW SHIFT: read the buttons ", style: Style { bold: true, reverse: true })
    }

    if not presses.is_empty() { ui.label("Pressed {presses.join(" ")}") }
  })
}

fn title(app: App) -> Text {
  if app.item() is some(item) {
    shown = app.shown_bins().size
    if shown == item.bins.size { return shown.with_noun("bin", "bins") }
    return "Bins {app.bins_passed + 1}-{app.bins_passed + shown} of {item.bins.size}"
  }

  count = app.lookup.step().range.size().with_noun("item", "items")
  words = signs.shared_words(app.lookup.menu.value, app.lookup.step())
  if words.is_empty() { return count }

  first = app.lookup.menu.items[app.lookup.step().range.start]
  "{with_small_mus(words, first.name)}…  ({count})"
}

// A label that's too long loses its end. If that would split a number, this cuts it sooner.
fn without_split_number(text: Str, columns: Size) -> Text {
  cut = unicode.truncate(text, columns).trim_suffix("…").size
  end = Letters(text, :numbers).stop_before_number(cut) else return text
  text[..end] + "…"
}

fn status_line(app: App) {
  warning = match (app.shift_problem, app.save_problem) {
    (none, none) => return ui.label(help(app), style: Style { dim: true })
    (some(reading), none) => "This may be an old shift: {reading}"
    (none, some(saving)) => "Lookups aren't being saved: {saving}"
    (some(reading), some(saving)) => {
      "This may be an old shift, and lookups aren't being saved: {reading}; {saving}"
    }
  }

  ui.label(warning, style: Style { color: :red, bold: true })
}

fn help(app: App) -> Text {
  others = "0 back   Ctrl-C quit"
  if app.has_more_bins() { return "1-4 more bins   {others}" }
  if app.item() is not none { return "1-4 next lookup   {others}" }

  has_mark = app.lookup.step().buttons.any(button => button.label.is_to_exact)
  "1-4 choose   {others}" + if has_mark { "   {ends.exact_mark} the name ends there" } else { "" }
}
