// A picker's way through the menu, from the first screen to an item.
import ./menu { Button, Menu }
import ./ranges { Range }

// A button, counted from 0 at the top of the screen.
pub type Press = Size where it < ranges.button_count

// One screen of buttons. They're kept because dividing a long list takes too long for every frame.
pub data Step { range: Range, buttons: List<Button> }

// `presses[i]` was made at `steps[i]`. The last step has a press only once an item is reached.
pub type Lookup {
  pub readonly menu: Frozen<Menu>,
  pub readonly steps: List<Step>,
  pub readonly presses: List<Press>,
}
  claim @steps.size > 0 and @steps.size - 1 <= @presses.size <= @steps.size
  claim @steps[0].range == @menu.everything()
  claim every step in @steps {
    step.range.end <= @menu.items.size and step.buttons == @menu.buttons(step.range)
  }
  claim every i, press in @presses {
    press < @steps[i].buttons.size
      and if i + 1 < @steps.size {
        @steps[i + 1].range == @steps[i].buttons[press].range and @steps[i + 1].range.size() > 1
      } else {
        @steps[i].buttons[press].range.size() == 1
      }
  }

pub fn Lookup.new(take menu: Frozen<Menu>) -> Lookup {
  first = Step { range: menu.everything(), buttons: menu.buttons(menu.everything()) }
  Lookup { menu, steps: [first], presses: [] }
}

pub fn Lookup.step(self) -> read Step { @steps[@steps.size - 1] }

// Returns the position in the menu of the item that the presses have reached.
pub fn Lookup.found(self) -> Size? {
  if @presses.size < @steps.size { return none }
  @step().buttons[@presses[@presses.size - 1]].range.start
}

// A button that has no range does nothing.
pub fn Lookup.press(edit self, press: Press) {
  require @found() is none

  claim identical(@menu, old @menu)
  claim @presses
    == if press < (old self).step().buttons.size { old @presses + [press] } else { old @presses }

  button = @step().buttons.get(press) else return
  range = button.range
  if range.size() > 1 { @steps.push(Step { range, buttons: @menu.buttons(range) }) }
  @presses.push(press)
}

// Undoes the last press, if there is one.
pub fn Lookup.back(edit self) {
  claim identical(@menu, old @menu)
  claim @presses == (old @presses)[..max(old @presses.size - 1, 0)]

  if @presses.is_empty() { return }
  @steps.truncate(@presses.size)
  @presses.truncate(@presses.size - 1)
}

pub fn Lookup.start_over(edit self) {
  claim identical(@menu, old @menu) and @presses.is_empty()

  @steps.truncate(1)
  @presses.clear()
}

// **Same presses.** On one menu, the presses that haven't been undone decide which item is reached,
// whatever was looked up before.
pub proof fn same_presses_reach_the_same_item(a: Lookup, b: Lookup) {
  require identical(a.menu, b.menu), a.presses == b.presses

  claim a.found() == b.found()

  same_steps(a, b, min(a.steps.size, b.steps.size) - 1)
}

proof fn same_steps(a: Lookup, b: Lookup, depth: Int) {
  require identical(a.menu, b.menu), a.presses == b.presses
  require 0 <= depth < min(a.steps.size, b.steps.size)

  claim a.steps[depth] == b.steps[depth]

  if depth > 0 { same_steps(a, b, depth - 1) }
}
