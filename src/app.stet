// The state of a picker's screen, and what the five buttons do to it. There are no ports here.
import ./lookup { Lookup, Press }
import ./menu { Menu }
import ./stock { Item, Words }

// As many as fit in large letters on a screen of 80 by 24.
const bins_per_page = 4

pub type App {
  pub readonly lookup: Lookup,
  // How many of the item's bins were on earlier pages.
  pub readonly bins_passed: Size = 0,
}

pub fn App.new(take menu: Menu) -> App { App { lookup: Lookup.new(Frozen.of(menu)) } }

pub fn App.item(self) -> read Item? { @lookup.menu.items[try @lookup.found()] }

pub fn App.shown_bins(self) -> List<Words> {
  item = @item() else return []
  copy item.bins[@bins_passed..].first_items(bins_per_page)
}

pub fn App.has_more_bins(self) -> Bool {
  @item() is some(item) and @bins_passed + bins_per_page < item.bins.size
}

// Once an item is showing, any of the four buttons turns the page, and after the last page it
// clears the screen for the next picker.
pub fn App.press(edit self, press: Press) {
  if @lookup.found() is none {
    @lookup.press(press)
  } else if @has_more_bins() {
    @bins_passed += bins_per_page
  } else {
    @bins_passed = 0
    @lookup.start_over()
  }
}

pub fn App.back(edit self) {
  if @bins_passed > 0 { @bins_passed -= bins_per_page } else { @lookup.back() }
}
