// Draws the four buttons, one above another. Each has a colored key, its label in large letters,
// and its first and last names in ordinary ones.
import unicode
import extra/tui { Color, Frame, Style }
import ./font { Scale }
import ./lookup { Step }
import ./menu { Button, Menu }
import ./ranges
import ./signs { Room }

const colors: [Color; 4] = [:cyan, :yellow, :green, :magenta]

pub fn draw(edit frame: Frame, menu: Menu, step: Step) {
  rows = frame.rows / ranges.button_count
  top = frame.rows % ranges.button_count / 2

  // The last row parts one button from the next, unless large letters need it.
  key_rows = if rows > font.height(1) + 1 { rows - 1 } else { rows }
  key_scale: Scale = max(key_rows / 4, 1)
  has_large_key = key_rows > font.height(1) and frame.columns >= 40 * key_scale
  key_columns = if has_large_key { 7 * key_scale } else { 3 }
  left = key_columns + 2

  room = Room { columns: max(frame.columns - left, 0), rows: max(key_rows - 1, 0) }
  fitted = signs.fit(menu, step, room)
  for index, button in step.buttons {
    var face = Frame.new((frame.columns, rows))
    var row = 0
    draw_key(edit face, index, key_columns, key_rows, if has_large_key { key_scale } else { none })
    is_bold = fitted is some(large) and large.lines[index].is_empty()
    if fitted is some(large) and not is_bold {
      lines = large.lines[index]
      row = (room.rows - font.height(large.scale, lines.size)) / 2
      font.draw(edit face, left, row, lines, large.scale, Style { bold: true })
      row += font.height(large.scale, lines.size)
    }

    for offset, line in caption(menu, button, room.columns, rows - row) {
      face.put(left, row + offset, line, Style { color: colors[index], bold: is_bold })
    }

    frame.put_frame(0, top + index * rows, face)
  }
}

fn draw_key(edit face: Frame, index: Size, columns: Size, rows: Size, scale: Scale?) {
  style = Style { color: colors[index], reverse: true }
  digit = "{index + 1}"
  for row in 0..rows { face.put(0, row, " ".repeat(columns), style) }
  large = scale else return face.put(columns / 2, 0, digit, style)
  column = (columns - font.width(digit, large)) / 2
  font.draw(edit face, column, (rows - font.height(large) + 1) / 2, [digit], large, style)
}

// Returns the first and last names in full, or as much of them as fits in that many rows.
fn caption(menu: Menu, button: Button, columns: Size, rows: Int) -> List<Text> {
  first = menu.items[button.range.start].name
  if button.range.size() == 1 { return [unicode.truncate_start(first, columns)] }

  last = menu.items[button.range.end - 1].name
  both = "{first}  →  {last}"
  if unicode.display_width(both) <= columns { return [both] }
  if rows >= 2 {
    return [
      unicode.truncate_start(first, columns),
      "→  {unicode.truncate_start(last, columns - 3)}",
    ]
  }

  // A label's last letter is the one that decides, so its start is what's given up.
  half = (columns - 3) / 2
  mark = if button.label.is_to_exact { signs.exact_mark } else { "" }
  [
    "{unicode.truncate_start(button.label.from, half)} → {unicode.truncate_start(button.label.to + mark, half)}",
  ]
}
