// Fits each button's first and last names into the space that it has for ordinary letters.
import unicode
import ./ends { End }
import ./lookup { Step }
import ./menu { Button, Menu }
import ./pieces { Piece }
import ./signs

// `replaces_label` is true on a button that lacks the large label that others have.
pub data Space { columns: Size, rows: Int, replaces_label: Bool }

data Caption { ends: List<End>, lines: List<Text> }

// Returns the lines for each button. Names that replace a label always keep their telling letters,
// since the picker has nothing else to go by.
pub fn fit(menu: Menu, step: Step, spaces: [Space]) -> List<List<Text>> {
  usual = List.filled_by(spaces.size, index => caption(menu, step.buttons[index], spaces[index]))
  if not ends.is_any_unclear(usual.map(own => own.ends))
      and not spaces.any(space => space.replaces_label) {
    return usual.map(own => own.lines)
  }

  texts = step.buttons.map(button => outer_names(menu, button))
  most = spaces.map(space => space.columns).max() else 0
  screen = ends.tell_apart(texts, most, (index, own) => arrange(own, spaces[index]) is not none)

  // With no room even for the telling letters, a button shows what fits.
  List.filled_by(
    spaces.size,
    index => arrange(screen[index], spaces[index]) else usual[index].lines,
  )
}

// Returns the first and last names, or the one name of a single item.
fn outer_names(menu: Menu, button: Button) -> List<Text> {
  first = menu.items[button.range.start].name
  if button.range.size() == 1 { [first] } else { [first, menu.items[button.range.end - 1].name] }
}

// Returns the first and last names in full, or as much of their ends as fits.
fn caption(menu: Menu, button: Button, space: Space) -> Caption {
  first = menu.items[button.range.start].name
  if button.range.size() == 1 {
    only = keep_end(first, space.columns)
    return Caption { ends: [only], lines: [only.shown] }
  }

  last = menu.items[button.range.end - 1].name
  both = "{first}  →  {last}"
  if unicode.display_width(both) <= space.columns {
    return Caption { ends: [End.whole(first), End.whole(last)], lines: [both] }
  }

  if space.rows >= 2 {
    upper = keep_end(first, space.columns)
    lower = keep_end(last, space.columns - 3)
    return Caption { ends: [upper, lower], lines: [upper.shown, "→  {lower.shown}"] }
  }

  // A label's last letter is the one that decides, so its start is what's given up.
  half = (space.columns - 3) / 2
  mark = if button.label.is_to_exact { signs.exact_mark } else { "" }
  from = keep_end(button.label.from, half)
  to = keep_end(button.label.to + mark, half)
  Caption {
    ends: if from.text == to.text { [to] } else { [from, to] },
    lines: ["{from.shown} → {to.shown}"],
  }
}

// Returns the text, or else an ellipsis and as much of its end as fits.
fn keep_end(text: Str, columns: Int) -> End {
  claim result.text == text

  fitted = unicode.truncate_start(text, columns)
  if fitted == text { return End.whole(text) }

  tail = fitted.strip_prefix("…") else return End(text, [])
  End(text, [Piece { start: 0, end: 0 }, Piece { start: text.size - tail.size, end: text.size }])
}

// Puts the ends on one line if they fit with room to spare, or else on two, or else close together.
fn arrange(own: [End], space: Space) -> List<Text>? {
  layouts: List<List<Text>> = match own {
    [only] => [[only.shown]]
    [from, to] => [
      ["{from.shown}  →  {to.shown}"],
      [from.shown, "→  {to.shown}"],
      ["{from.shown} → {to.shown}"],
    ]
    else => []
  }

  layouts.first_where(lines => {
    lines.size <= space.rows and lines.all(line => unicode.display_width(line) <= space.columns)
  })
}
