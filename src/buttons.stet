// Draws the four buttons, one above another. Each has a colored key, its label in large letters,
// and its first and last names in ordinary ones.
import extra/tui { Color, Frame, Style }
import ./captions { Space }
import ./font { Scale }
import ./lookup { Step }
import ./menu { Menu }
import ./ranges
import ./signs { Room }

const colors: [Color; 4] = [:cyan, :yellow, :green, :magenta]

// All that one button shows. `top` is its first row on the screen.
data Panel {
  press: Size,
  top: Size,
  label: List<Text>,
  label_scale: Scale,
  names: List<Text>,
  names_space: Space,
}

// What all the buttons have in common. A key with no scale has an ordinary digit.
data Layout { rows: Size, key_columns: Size, key_rows: Size, key_scale: Scale? }

fn Layout.new(columns: Size, all_rows: Size) -> Layout {
  rows = all_rows / ranges.button_count

  // The last row parts one button from the next, unless large letters need it.
  key_rows = if rows > font.height(1) + 1 { rows - 1 } else { rows }
  scale: Scale = max(key_rows / 4, 1)
  if key_rows > font.height(1) and columns >= 40 * scale {
    Layout { rows, key_columns: 7 * scale, key_rows, key_scale: scale }
  } else {
    Layout { rows, key_columns: 3, key_rows, key_scale: none }
  }
}

// The column at which the label and the names begin.
fn Layout.left(self) -> Size { @key_columns + 2 }

pub fn draw(edit frame: Frame, menu: Menu, step: Step) {
  require step.buttons.size <= ranges.button_count

  // **Beside its digit.** The label and the names that are drawn with a key are those of the button
  // that it presses.
  claim before draw_panel(_, _, panel) {
    step.buttons.get(panel.press) is some(button)
      and (panel.label.is_empty()
        or signs.is_sign_of(panel.label, menu, button, signs.shared_words(menu, step).size))
      and captions.is_caption_of(panel.names, menu, button)
  }

  // Every button is drawn, in order, on rows of its own that are on the screen. With four rows to
  // draw in, it has at least one.
  claim draw_panel.calls.size == step.buttons.size
  claim before draw_panel(_, layout, panel) {
    panel.press == draw_panel.calls.size
      and (layout.rows > 0 or (old frame).rows < 4)
      and panel.top + layout.rows <= (old frame).rows
      and every draw_panel(_, _, above) returned _ { above.top + layout.rows <= panel.top }
  }

  layout = Layout(frame.columns, frame.rows)
  top = frame.rows % ranges.button_count / 2
  room = Room { columns: max(frame.columns - layout.left(), 0), rows: max(layout.key_rows - 1, 0) }
  fitted = signs.fit(menu, step, room)
  scale: Scale = fitted?.scale else 1
  large = fitted?.lines else List.filled(step.buttons.size, List<Text>())

  // A label is centered in its room, and the names have the rows below it.
  spaces = large.map(lines => {
    used = if lines.is_empty() { 0 } else { (room.rows + font.height(scale, lines.size)) / 2 }
    Space {
      columns: room.columns,
      rows: layout.rows - used,
      replaces_label: fitted is not none and lines.is_empty(),
    }
  })

  for press, names in captions.fit(menu, step, spaces) {
    draw_panel(edit frame, layout, Panel {
      press,
      top: top + press * layout.rows,
      label: large[press],
      label_scale: scale,
      names,
      names_space: spaces[press],
    })
  }
}

fn draw_panel(edit frame: Frame, layout: Layout, panel: Panel) {
  claim before draw_key(_, _, digit, _) { digit == "{panel.press + 1}" }

  color = colors[panel.press]
  var cells = Frame.new((frame.columns, layout.rows))
  draw_key(edit cells, layout, "{panel.press + 1}", color)

  names_row = layout.rows - panel.names_space.rows
  label_row = names_row - font.height(panel.label_scale, panel.label.size)
  font.draw(edit cells, layout.left(), label_row, panel.label, panel.label_scale, Style {
    bold: true,
  })

  style = Style { color, bold: panel.names_space.replaces_label }
  for offset, line in panel.names { cells.put(layout.left(), names_row + offset, line, style) }

  frame.put_frame(0, panel.top, cells)
}

fn draw_key(edit cells: Frame, layout: Layout, digit: Str, color: Color) {
  style = Style { color, reverse: true }
  for row in 0..layout.key_rows { cells.put(0, row, " ".repeat(layout.key_columns), style) }
  scale = layout.key_scale else return cells.put(layout.key_columns / 2, 0, digit, style)
  column = (layout.key_columns - font.width(digit, scale)) / 2
  font.draw(
    edit cells,
    column,
    (layout.key_rows - font.height(scale) + 1) / 2,
    [digit],
    scale,
    style,
  )
}
