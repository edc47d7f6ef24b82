// A picker's way through the menu, from the first screen to an item.
import ./menu { Button, Menu }
import ./ranges { Range }

// A button, counted from 0 at the top of the screen.
pub type Press = Size where it < ranges.button_count

// One screen of buttons. They're kept because dividing a long list takes too long for every frame.
pub data Step { range: Range, buttons: List<Button> }

// `presses[i]` was made at `steps[i]`. The last step has a press only once an item is reached.
pub type Lookup {
  pub readonly menu: Frozen<Menu>,
  pub readonly steps: List<Step>,
  pub readonly presses: List<Press>,
}
  claim @steps.size > 0 and @steps.size - 1 <= @presses.size <= @steps.size
  claim @steps[0].range == @menu.everything()
  claim every step in @steps {
    step.range.end <= @menu.items.size and step.buttons == @menu.buttons(step.range)
  }
  claim every i, press in @presses {
    press < @steps[i].buttons.size
      and if i + 1 < @steps.size {
        @steps[i + 1].range == @steps[i].buttons[press].range and @steps[i + 1].range.size() > 1
      } else {
        @steps[i].buttons[press].range.size() == 1
      }
  }

pub fn Lookup.new(take menu: Frozen<Menu>) -> Lookup {
  claim identical(result.menu, menu) and result.is_at_start()

  first = Step { range: menu.everything(), buttons: menu.buttons(menu.everything()) }
  Lookup { menu, steps: [first], presses: [] }
}

pub fn Lookup.step(self) -> read Step { @steps[@steps.size - 1] }

// Returns the position in the menu of the item that the presses have reached.
pub fn Lookup.found(self) -> Size? {
  if @presses.size < @steps.size { return none }
  @step().buttons[@presses[@presses.size - 1]].range.start
}

// Whether the screen shows the buttons for that range, and no item.
pub spec fn Lookup.is_choosing_in(self, range: Range) -> Bool {
  @found() is none and @steps[@steps.size - 1].range == range
}

pub spec fn Lookup.is_at_start(self) -> Bool {
  @presses.is_empty() and @is_choosing_in(Range { start: 0, end: @menu.items.size })
}

// Whether the screen is the one that a button with that range leads to.
pub spec fn Lookup.has_opened(self, range: Range) -> Bool {
  if range.size() == 1 { @found() == some(range.start) } else { @is_choosing_in(range) }
}

// Whether this is `earlier` with its last press undone, and so on the screen where that was made.
pub spec fn Lookup.is_one_back_from(self, earlier: Lookup) -> Bool {
  earlier.presses.size > 0
    and @presses == earlier.presses[..earlier.presses.size - 1]
    and @is_choosing_in(earlier.steps[@presses.size].range)
}

// A button that has no range does nothing.
pub fn Lookup.press(edit self, press: Press) {
  require @found() is none

  claim identical(@menu, old @menu)
  claim @presses
    == if press < (old self).step().buttons.size { old @presses + [press] } else { old @presses }

  claim if (old self).step().buttons.get(press) is some(button) {
    @has_opened(button.range)
  } else {
    identical(self, old self)
  }

  button = @step().buttons.get(press) else return
  range = button.range
  if range.size() > 1 { @steps.push(Step { range, buttons: @menu.buttons(range) }) }
  @presses.push(press)
}

// Undoes the last press, if there is one.
pub fn Lookup.back(edit self) {
  claim identical(@menu, old @menu)
  claim @presses == (old @presses)[..max(old @presses.size - 1, 0)]
  claim if (old @presses).is_empty() {
    identical(self, old self)
  } else {
    @is_one_back_from(old self)
  }

  if @presses.is_empty() { return }
  @steps.truncate(@presses.size)
  @presses.truncate(@presses.size - 1)
}

pub fn Lookup.start_over(edit self) {
  claim identical(@menu, old @menu) and @is_at_start()

  @steps.truncate(1)
  @presses.clear()
}

// **Same presses.** The presses that haven't been undone decide which item is reached, whatever was
// looked up before, and whatever bins have changed since.
pub proof fn same_presses_reach_the_same_item(a: Lookup, b: Lookup) {
  require a.menu.is_arranged_as(b.menu.value), a.presses == b.presses

  claim a.found() == b.found()
  claim if a.found() is some(position) {
    a.menu.items[position].name == b.menu.items[position].name
  }

  same_totals(a.menu.value, b.menu.value, a.menu.items.size)
  same_steps(a, b, min(a.steps.size, b.steps.size) - 1)
}

// **Habits are safe.** A refresh never sends the presses that a picker knows to another item.
pub proof fn a_refresh_keeps_the_presses(earlier: Lookup, later: Lookup, stocked: Menu) {
  require later.menu.is_refreshed_from(earlier.menu.value, stocked)
  require later.presses == earlier.presses

  claim earlier.found().map(position => earlier.menu.items[position].name)
    == later.found().map(position => later.menu.items[position].name)

  same_presses_reach_the_same_item(earlier, later)
}

proof fn same_totals(a: Menu, b: Menu, count: Int) {
  require a.is_arranged_as(b), 0 <= count <= a.items.size

  claim every i in 0..=count { a.demand.totals[i] == b.demand.totals[i] }

  if count > 0 { same_totals(a, b, count - 1) }
}

proof fn same_steps(a: Lookup, b: Lookup, depth: Int) {
  require identical(a.menu.demand, b.menu.demand), a.presses == b.presses
  require 0 <= depth < min(a.steps.size, b.steps.size)

  claim a.steps[depth].range == b.steps[depth].range

  if depth > 0 { same_steps(a, b, depth - 1) }
}
