// Draws the four buttons, one above another. Each has a colored key, its label in large letters,
// and its first and last names in ordinary ones.
import extra/tui { Color, Frame, Style }
import ./captions { Space }
import ./font { Scale }
import ./lookup { Step }
import ./menu { Menu }
import ./ranges
import ./signs { Room }

const colors: [Color; 4] = [:cyan, :yellow, :green, :magenta]

pub fn draw(edit frame: Frame, menu: Menu, step: Step) {
  rows = frame.rows / ranges.button_count
  top = frame.rows % ranges.button_count / 2

  // The last row parts one button from the next, unless large letters need it.
  key_rows = if rows > font.height(1) + 1 { rows - 1 } else { rows }
  key_scale: Scale = max(key_rows / 4, 1)
  has_large_key = key_rows > font.height(1) and frame.columns >= 40 * key_scale
  key_columns = if has_large_key { 7 * key_scale } else { 3 }
  left = key_columns + 2

  room = Room { columns: max(frame.columns - left, 0), rows: max(key_rows - 1, 0) }
  fitted = signs.fit(menu, step, room)
  var faces = List<Frame>(), spaces = List<Space>()
  for index in 0..step.buttons.size {
    var face = Frame.new((frame.columns, rows))
    var row = 0
    draw_key(edit face, index, key_columns, key_rows, if has_large_key { key_scale } else { none })
    replaces_label = fitted is some(large) and large.lines[index].is_empty()
    if fitted is some(large) and not replaces_label {
      lines = large.lines[index]
      row = (room.rows - font.height(large.scale, lines.size)) / 2
      font.draw(edit face, left, row, lines, large.scale, Style { bold: true })
      row += font.height(large.scale, lines.size)
    }

    faces.push(face)
    spaces.push(Space { columns: room.columns, rows: rows - row, replaces_label })
  }

  for index, caption in captions.fit(menu, step, spaces) {
    space = spaces[index]
    style = Style { color: colors[index], bold: space.replaces_label }
    for offset, line in caption {
      faces[index].put(left, rows - space.rows + offset, line, style)
    }

    frame.put_frame(0, top + index * rows, faces[index])
  }
}

fn draw_key(edit face: Frame, index: Size, columns: Size, rows: Size, scale: Scale?) {
  style = Style { color: colors[index], reverse: true }
  digit = "{index + 1}"
  for row in 0..rows { face.put(0, row, " ".repeat(columns), style) }
  large = scale else return face.put(columns / 2, 0, digit, style)
  column = (columns - font.width(digit, large)) / 2
  font.draw(edit face, column, (rows - font.height(large) + 1) / 2, [digit], large, style)
}
