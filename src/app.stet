// The state of a picker's screen, and what the five buttons do to it. There are no ports here.
import ./lookup { Lookup, Press }
import ./menu { Menu }

pub type App { pub readonly lookup: Lookup }

pub fn App.new(take menu: Menu) -> App { App { lookup: Lookup.new(Frozen.of(menu)) } }

// Once an item is showing, any of the four buttons clears it for the next picker.
pub fn App.press(edit self, press: Press) {
  if @lookup.found() is not none { return @lookup.start_over() }
  @lookup.press(press)
}

pub fn App.back(edit self) { @lookup.back() }
