// Draws the item that was found: its name, and below that its bins in the largest letters that fit.
import extra/tui { Frame, Style }
import ./font { Scale }
import ./menu
import ./stock { Words }

const margin = 2
const name_style = Style { bold: true }
const bin_style = Style { color: :yellow, bold: true }

// A text in large letters, and below them just as the stock file spells it.
data Entry { large: Text, spelled: Text }

pub fn draw(edit frame: Frame, name: Str, bins: [Words]) {
  require not bins.is_empty()

  heading = Entry { large: menu.capitals(name), spelled: name }
  name_rows = max(frame.rows / (if bins.size <= 2 { 3 } else { 4 }), 1)
  name_scale = largest_scale([heading], frame.columns - margin, name_rows)
  used = draw_entry(edit frame, name_rows, heading, name_scale, name_style)

  // On a short terminal the blank row below the name is given up, and then the bins share rows.
  top = if frame.rows - used > bins.size { used + 1 } else { used }
  across = bins.size.ceil_div(max(frame.rows - top, 1))
  columns = frame.columns / across
  rows = max((frame.rows - top) / bins.size.ceil_div(across), 1)

  // A bin keeps its accents, since aisle Å isn't aisle A.
  entries = bins.map(bin => Entry { large: bin.upper_ascii(), spelled: bin })
  scale = largest_scale(entries, columns - margin, rows)
  for index, entry in entries {
    var cell = Frame.new((columns, rows))
    _ = draw_entry(edit cell, rows, entry, scale, bin_style)
    frame.put_frame(index % across * columns, top + index / across * rows, cell)
  }
}

// Returns the largest scale at which each entry fits, with a row to spare below it.
fn largest_scale(entries: [Entry], columns: Int, rows: Size) -> Scale? {
  for scale in reverse 1..=rows {
    if font.height(scale) >= rows { continue }
    if entries.all(entry => font.width(entry.large, scale) <= columns) { return scale }
  }

  none
}

// Draws in at most the first `rows` rows, and returns how many it used.
fn draw_entry(edit frame: Frame, rows: Size, entry: Entry, scale: Scale?, style: Style) -> Int {
  var used = 0
  if scale is some(large) {
    font.draw(edit frame, margin, 0, [entry.large], large, style)
    used = font.height(large)
  }

  for line in tui.wrap([tui.Run { text: entry.spelled, style }], max(frame.columns - margin, 1)) {
    if used == rows {
      frame.put(frame.columns - 1, used - 1, "…", style)
      break
    }

    frame.put_row(margin, used, line)
    used += 1
  }

  used
}
