// Fits each button's first and last names into the space that it has for ordinary letters. There
// are three passes, and each only replaces the captions that it has room to improve:
// 1. `usual_caption` shows the names whole, or drops their starts.
// 2. `told_apart` cuts them to their telling letters instead, if the screen isn't clear without.
// 3. `with_keywords` cuts again any that lacks a word that decides, unless two would read alike.
import unicode
import ./ends { End }
import ./keywords
import ./lookup { Step }
import ./menu { Button, Menu }
import ./pieces { Letters, NumberPlaces, Piece, Unbroken }
import ./telling

// `replaces_label` is true on a button that lacks the large label that others have.
pub data Space { columns: Size, rows: Int, replaces_label: Bool }

fn Space.is_wide_enough(self, lines: [Text]) -> Bool {
  lines.all(line => unicode.display_width(line) <= @columns)
}

fn Space.holds(self, lines: [Text]) -> Bool { lines.size <= @rows and @is_wide_enough(lines) }

// What the arrow and its spaces take, when the ends are stacked or close.
const arrow_columns = 3

// The ways to lay out two ends, from the easiest to read.
type Layout = spaced | stacked | close

fn Layout.lines(self, from: Str, to: Str) -> List<Text> {
  match self {
    :spaced => ["{from}  →  {to}"]
    :stacked => [from, "→  {to}"]
    :close => ["{from} → {to}"]
  }
}

// What an end's text is: an item's name, or the start of its key.
type Source = name | key

data Caption { ends: List<End>, lines: List<Text>, sources: [Source; 2] = [:name, :name] }

fn Caption.of_one(take only: End) -> Caption {
  lines: List<Text> = [only.shown]
  Caption { ends: [only], lines }
}

fn Caption.of_two(take from: End, take to: End, layout: Layout) -> Caption {
  lines = layout.lines(from.shown, to.shown)
  Caption { ends: [from, to], lines }
}

// Gives the ends the first layout that fits. Returns none if none does, or there are no ends.
fn arrange(own: [End], space: Space) -> Caption? {
  claim if result is some(fitted) { is_layout(fitted.lines, own) and identical(fitted.ends, own) }

  match own {
    [only] if space.holds([only.shown]) => Caption.of_one(only)
    [from, to] => {
      layout = try Layout.all.first_where(layout => space.holds(layout.lines(from.shown, to.shown)))
      Caption.of_two(from, to, layout)
    }
    else => none
  }
}

// A label such as H → H has one text at both ends, and those are meant to read the same.
fn Caption.distinct_ends(self) -> List<End> {
  if @ends is [from, to] and from.text == to.text { [to] } else { @ends }
}

fn ends_on(screen: [Caption]) -> List<List<End>> { screen.map(own => own.distinct_ends()) }

// Whether the lines show that button's first and last names, or else its label, however much
// they're shortened.
pub spec fn is_caption_of(lines: [Text], menu: Menu, button: Button) -> Bool {
  any own: List<End> { is_layout(lines, own) and are_ends_of(own, menu, button) }
}

spec fn is_layout(lines: [Text], own: [End]) -> Bool {
  match own {
    [only] => lines == [only.shown]
    [from, to] => match lines {
      [line] => line.bytes == from.shown.bytes + "  →  " + to.shown.bytes
        or line.bytes == from.shown.bytes + " → " + to.shown.bytes
      [upper, lower] => upper == from.shown and lower.bytes == "→  " + to.shown.bytes
      else => false
    }
    else => false
  }
}

spec fn are_ends_of(own: [End], menu: Menu, button: Button) -> Bool {
  if button.range.end > menu.items.size { return false }

  first = menu.items[button.range.start].name
  last = menu.items[button.range.end - 1].name
  label = menu.shown_label(button)
  mark = if label.is_to_exact { "■" } else { "" }
  match own {
    [only] => button.range.size() == 1 and only.text == first
    [from, to] => (from.text == first and to.text == last)
      or (from.text == label.from and to.text.bytes == label.to.bytes + mark.bytes)
    else => false
  }
}

spec fn Caption.is_of(self, menu: Menu, button: Button) -> Bool {
  is_layout(@lines, @ends) and are_ends_of(@ends, menu, button)
}

spec fn are_captions_of(screen: [Caption], menu: Menu, step: Step) -> Bool {
  screen.size == step.buttons.size
    and every press, own in screen { own.is_of(menu, step.buttons[press]) }
}

// Returns the lines for each button.
pub fn fit(menu: Menu, step: Step, spaces: [Space]) -> List<List<Text>> {
  require spaces.size == step.buttons.size

  // **Own names.** Every button has ordinary letters, and they're its own.
  claim result.size == step.buttons.size
  claim every press, lines in result { is_caption_of(lines, menu, step.buttons[press]) }

  usual = List.filled_by(spaces.size, i => usual_caption(menu, step.buttons[i], spaces[i]))
  var screen = told_apart(usual, menu, step, spaces)
  for index, space in spaces {
    invariant are_captions_of(screen, menu, step)

    worded = with_keywords(screen[index], menu, step, step.buttons[index], space) else continue
    if ends.would_be_clear(worded.distinct_ends(), ends_on(screen), index) {
      screen[index] = worded
    }
  }

  screen.map(own => own.lines)
}

// Returns the first and last names in full, or as much of their ends as fits. A button with only
// one row for two long names shows its label instead.
fn usual_caption(menu: Menu, button: Button, space: Space) -> Caption {
  claim result.is_of(menu, button)

  unbroken = Unbroken.in_shift(menu.order)
  first = menu.items[button.range.start].name
  if button.range.size() == 1 {
    return Caption.of_one(keep_end(first, unbroken, space.columns))
  }

  last = menu.items[button.range.end - 1].name
  if space.is_wide_enough(Layout.spaced.lines(first, last)) {
    return Caption.of_two(End.whole(first), End.whole(last), :spaced)
  }

  if space.rows < 2 { return label_caption(menu, button, space.columns) }

  upper = keep_end(first, unbroken, space.columns)
  lower = keep_end(last, unbroken, space.columns - arrow_columns)
  Caption.of_two(upper, lower, :stacked)
}

// A label's last letter is the one that decides, so its start is what's given up.
fn label_caption(menu: Menu, button: Button, columns: Size) -> Caption {
  claim result.is_of(menu, button)

  unbroken = Unbroken.in_shift(menu.order)
  label = menu.shown_label(button)
  to = label.to + if label.is_to_exact { ends.exact_mark } else { "" }
  (left, right) = share(columns - arrow_columns, label.from, to, unbroken)
  Caption {
    ..Caption.of_two(keep_end(label.from, unbroken, left), keep_end(to, unbroken, right), :close),
    sources: [
      Source.of_label_end(label.from, menu.items[button.range.start].name),
      Source.of_label_end(to, menu.items[button.range.end - 1].name),
    ],
  }
}

// An end that spells a whole name counts as that name, so its capitals can tell it from a twin.
fn Source.of_label_end(text: Str, name: Str) -> Source {
  if text == name { :name } else { :key }
}

// Gives each end half of the columns, unless one needs more for its last number, and the other can
// spare them.
fn share(columns: Int, from: Str, to: Str, unbroken: Unbroken) -> (Int, Int) {
  half = columns / 2
  if unbroken is :letters { return (half, half) }

  left = fewest_columns(from, unbroken)
  right = fewest_columns(to, unbroken)
  if left + right > columns { return (half, half) }
  (half.clamp(left, columns - right), half.clamp(right, columns - left))
}

// Returns the width of the text's last letter or number, with any ellipsis and mark.
fn fewest_columns(text: Str, unbroken: Unbroken) -> Int {
  letters = Letters(text, unbroken)
  finish = letters.piece(ends.finish_start(text, letters), letters.count())
  unicode.display_width(text[finish.start..]) + if finish.start > 0 { 1 } else { 0 }
}

// Returns the text, or else an ellipsis and as much of its end as fits.
fn keep_end(text: Str, unbroken: Unbroken, columns: Int) -> End {
  claim result.text == text

  fitted = unicode.truncate_start(text, columns)
  if fitted == text { return End.whole(text) }

  start = past_number(text, unbroken, text.size - fitted.trim_prefix("…").size)
  tail = Piece { start, end: text.size }

  // With no columns at all, there's no ellipsis either.
  if fitted.starts_with("…") {
    End(text, [Piece { start: 0, end: 0 }, tail])
  } else {
    End(text, [tail])
  }
}

// Moves a cut past a number that it would split, unless the text finishes with that number.
fn past_number(text: Str, unbroken: Unbroken, byte: Size) -> Size {
  letters = Letters(text, unbroken)
  cut = letters.count_before(byte)
  if not letters.splits_number(cut) or cut > ends.finish_start(text, letters) { return byte }
  letters.piece(0, letters.round_up(cut)).end
}

// If a button needs its telling letters, or a usual cut splits a number, all the names are cut
// again. A button with no room for its telling letters keeps its usual caption.
fn told_apart(take usual: List<Caption>, menu: Menu, step: Step, spaces: [Space]) -> List<Caption> {
  require spaces.size == step.buttons.size
  proved require are_captions_of(usual, menu, step)

  claim are_captions_of(result, menu, step)

  // Names that replace a label always need them, since the picker has nothing else to go by.
  usual_ends = ends_on(usual)
  needs_telling =
    List.filled_by(spaces.size, i => spaces[i].replaces_label or ends.is_unclear(usual_ends, i))

  unbroken = Unbroken.in_shift(menu.order)
  if not needs_telling.has(true)
      and not usual.any(own => own.ends.any(end => begins_in_number(end, unbroken))) {
    return usual
  }

  whole = telling_captions(menu, step, spaces, required: unbroken)
  var screen = or_usual(whole, usual)
  if unbroken is :letters or (whole.all(own => own is not none) and is_clear(screen)) {
    return screen
  }

  // It's better to split a number than to go without the letters that a button needs.
  split = telling_captions(menu, step, spaces, required: :letters)
  for i, offer in split {
    if whole[i] is none and needs_telling[i] and offer is some(own) { screen[i] = own }
  }

  // Names are only sure to differ if they were all cut in one way.
  if is_clear(screen) { screen } else { or_usual(split, usual) }
}

// Cuts each button's names to their telling letters, and what more fits. Each is none if those
// letters don't fit.
fn telling_captions(menu: Menu, step: Step, spaces: [Space], required: Unbroken) -> List<Caption?> {
  require spaces.size == step.buttons.size

  claim result.size == spaces.size and every press, offer in result {
    if offer is some(own) { own.is_of(menu, step.buttons[press]) }
  }

  names = step.buttons.map(button => outer_items(button).map(item => Text(menu.items[item].name)))
  most = spaces.map(space => space.columns).max() else 0
  cuts = telling.tell_apart(names, required, Unbroken.in_shift(menu.order), most, (i, own) => {
    arrange(own, spaces[i]) is not none
  })

  List.filled_by(spaces.size, i => arrange(cuts[i], spaces[i]))
}

fn or_usual(offers: [Caption?], usual: [Caption]) -> List<Caption> {
  List.filled_by(usual.size, i => offers[i] else usual[i])
}

fn is_clear(screen: [Caption]) -> Bool { not ends.is_any_unclear(ends_on(screen)) }

// Whether an end that has lost its start was cut inside a number.
fn begins_in_number(end: End, unbroken: Unbroken) -> Bool {
  NumberPlaces(end.text, unbroken).has(end.text.size - end.shown.trim_prefix("…").size)
}

// Returns none if the caption has its keywords already, or has no room for them.
fn with_keywords(own: Caption, menu: Menu, step: Step, button: Button, space: Space) -> Caption? {
  claim if result is some(worded) and own.is_of(menu, button) { worded.is_of(menu, button) }

  if own.ends.all(end => end.shown == end.text) { return none }

  others = step.buttons.flat_map(other => outer_items(other))
  places = List.filled_by(own.ends.size, side => {
    item = outer_items(button)[side]
    match own.sources[side] {
      :name => keywords.places(menu.items[item].name, others.map(i => Text(menu.items[i].name)))
      :key => keywords.places(menu.keys[item], others.map(i => menu.keys[i]))
    }
  })

  worded = try keywords.restore(own.ends, places, space.columns, cut => {
    arrange(cut, space) is not none
  })

  Caption { ..(try arrange(worded, space)), sources: own.sources }
}

// Returns the first and last items, or the only one.
fn outer_items(button: Button) -> List<Size> {
  range = button.range
  if range.size() == 1 { [range.start] } else { [range.start, range.end - 1] }
}
