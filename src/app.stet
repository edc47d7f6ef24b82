// The state of a picker's screen, and what the five buttons do to it. There are no ports here.
import ./lookup { Lookup, Press }
import ./menu { Menu }
import ./stock { Item, Words }

// As many as fit in large letters on a screen of 80 by 24.
const bins_per_page = 4

// A key that's held down reaches one item again and again, well within this time.
const repeat_window = 5s

// An item that was reached, and how long the screen had been running. It goes by name, since a new
// shift moves the items.
pub data Reach { name: Text, at: Duration }

fn Reach.repeats(self, last: Reach) -> Bool { @name == last.name and @at - last.at < repeat_window }

// The first screen of a shift that's been read, and whether its names, counts or order are new.
pub data Arrival { lookup: Lookup, is_rearranged: Bool }

// How far the screen has got in moving to a new shift or a refresh. Keys that are hit while it's at
// the disk were meant for the old buttons, so they have to be read before the menu changes.
pub type Handover =
  | idle
  | loaded(Arrival)         // keys may be waiting
  | caught_up(Arrival)      // those have been read, so the shift begins at the next beat
  | finished(Frozen<Menu>)  // the old menu, which is slow to free, so the new one is drawn first

pub fn Handover.arrival(self) -> read Arrival? {
  match self {
    :loaded(next) | :caught_up(next) => next
    :idle | :finished(_) => none
  }
}

pub type App {
  pub readonly lookup: Lookup,
  pub readonly handover: Handover = :idle,
  // How many of the item's bins were on earlier pages.
  pub readonly bins_passed: Size = 0,
  // The name of the item for each lookup that isn't in the log yet.
  pub readonly unsaved: List<Text> = [],
  // Whether it was counted or was a repeat.
  pub readonly last_reach: Reach? = none,
  // True from when a rearranged shift begins until the next press, to warn those who go by habit.
  pub readonly announces_new_shift: Bool = false,
  pub save_problem: Text? = none,
  pub shift_problem: Text? = none,
}
  // An item always opens at its first bin, and no page is empty.
  claim @bins_passed % bins_per_page == 0
  claim if @lookup.found() is some(position) {
    @bins_passed < @lookup.menu.items[position].bins.size
  } else {
    @bins_passed == 0
  }
  claim if @handover.arrival() is some(next) {
    next.lookup.is_at_start()
      and next.is_rearranged == not @lookup.menu.is_arranged_as(next.lookup.menu.value)
  }
  // **A new shift waits.** Nothing changes the menu of a lookup that's under way.
  claim every method {
    if not (old @lookup.presses).is_empty() { identical(@lookup.menu, old @lookup.menu) }
  }

pub fn App.new(take menu: Menu) -> App {
  claim identical(result.lookup.menu.value, menu) and result.lookup.is_at_start()
  claim result.unsaved.is_empty() and result.last_reach is none and result.handover is :idle

  App { lookup: Lookup.new(Frozen.of(menu)) }
}

pub fn App.item(self) -> read Item? { @lookup.menu.items[try @lookup.found()] }

// Where the page that begins at `bins_passed` ends.
pub spec fn App.page_end(self, item: Item) -> Int { min(@bins_passed + 4, item.bins.size) }

// Whether these are the bins of the item that has been reached, from the page that it's open at.
pub spec fn App.is_page(self, bins: [Words]) -> Bool {
  position = @lookup.found() else return bins.is_empty()
  item = @lookup.menu.items[position]
  bins == item.bins[@bins_passed..@page_end(item)]
}

pub fn App.shown_bins(self) -> List<Words> {
  claim @is_page(result)

  item = @item() else return []
  copy item.bins[@bins_passed..].first_items(bins_per_page)
}

pub fn App.has_more_bins(self) -> Bool {
  @item() is some(item) and @bins_passed + bins_per_page < item.bins.size
}

// Once an item is showing, any of the four buttons turns the page, and after the last page it
// clears the screen for the next picker. `now` only decides whether a lookup is counted.
pub fn App.press(edit self, press: Press, now: Duration) {
  // **Counted once.** The press that reaches an item counts a lookup of it, unless it's a repeat,
  // and no other press does. The 5 seconds start again either way.
  claim if (old @lookup).found() is none and @lookup.found() is some(position) {
    name = @lookup.menu.items[position].name
    is_repeat = (old @last_reach) is some(last) and last.name == name and now - last.at < 5s
    @last_reach == Reach { name, at: now }
      and @unsaved == if is_repeat { old @unsaved } else { old @unsaved + [name] }
  } else {
    @last_reach == old @last_reach and @unsaved == old @unsaved
  }

  claim identical(@lookup.menu, old @lookup.menu) and identical(@handover, old @handover)

  // **Where a press leads.** It opens its own button's range, and an item opens at its first bin.
  claim if (old @lookup).found() is none {
    if (old @lookup).step().buttons.get(press) is some(button) {
      @lookup.has_opened(button.range)
        and @lookup.presses == old @lookup.presses + [press]
        and @bins_passed == 0
    } else {
      identical(@lookup, old @lookup)
    }
  }

  // **Never lost.** A picker who presses the label that an item's name falls under is shown that
  // item, or else fewer items that still include it.
  claim if (old @lookup).found() is none
      and (old @lookup).step().buttons.get(press) is some(button) {
    before = (old @lookup).step().range
    after = @lookup.step().range
    every item in before.start..before.end {
      if button.label.covers(@lookup.menu.keys[item]) {
        @lookup.found() == some(item)
          or (@lookup.found() is none and after.has(item) and after.size() < before.size())
      }
    }
  }

  // **No bin is skipped.** A page begins where the one before it ended, and only the last page
  // leads back to the first screen.
  claim if (old @lookup).found() is some(position) {
    item = @lookup.menu.items[position]
    shown_so_far = (old self).page_end(item)
    if shown_so_far < item.bins.size {
      identical(@lookup, old @lookup) and @bins_passed == shown_so_far
    } else {
      @lookup.is_at_start()
    }
  }

  @announces_new_shift = false
  if @lookup.found() is none {
    @lookup.press(press)
    item = @item() else return
    reach = Reach { name: item.name, at: now }
    if not (@last_reach is some(last) and reach.repeats(last)) { @unsaved.push(reach.name) }
    @last_reach = reach
  } else if @has_more_bins() {
    @bins_passed += bins_per_page
  } else {
    @bins_passed = 0
    @lookup.start_over()
  }
}

pub fn App.back(edit self) {
  claim @unsaved == old @unsaved and @last_reach == old @last_reach
  claim identical(@lookup.menu, old @lookup.menu) and identical(@handover, old @handover)

  // **Where Back leads.** It goes to the page before, or else to the screen of the last press.
  claim if old @bins_passed > 0 {
    identical(@lookup, old @lookup) and @bins_passed == old @bins_passed - 4
  } else if (old @lookup.presses).is_empty() {
    identical(@lookup, old @lookup)
  } else {
    @lookup.is_one_back_from(old @lookup)
  }

  if @bins_passed > 0 { @bins_passed -= bins_per_page } else { @lookup.back() }
}

// Whether both are at the same screen and page of the same menu.
pub spec fn App.is_showing_same_as(self, other: App) -> Bool {
  identical(@lookup, other.lookup) and @bins_passed == other.bins_passed
}

pub fn App.is_between_lookups(self) -> Bool { @lookup.presses.is_empty() }

// Does all the slow work for a new shift or a refresh, and changes nothing that a picker can see.
pub fn App.receive_shift(edit self, take menu: Menu) {
  claim @handover is :loaded(next) and identical(next.lookup.menu.value, menu)
  claim identical(self, App { ..old self, handover: @handover })

  is_rearranged = not @lookup.menu.is_arranged_as(menu)
  @handover = :loaded(Arrival { lookup: Lookup.new(Frozen.of(menu)), is_rearranged })
}

// A picker who has begun a lookup finishes it on the old menu.
pub fn App.can_begin_shift(self) -> Bool {
  @handover.arrival() is not none and @is_between_lookups()
}

// A timer that's due goes ahead of the keys that are waiting. So one beat only lets those through,
// to the old buttons, and the shift begins at the next. The disk or a lookup starts that over.
pub fn App.advance_handover(edit self, was_at_disk: Bool, is_beat: Bool) {
  may_advance = not was_at_disk and @is_between_lookups()
  match @handover {
    :loaded(next) if may_advance and is_beat => @handover = :caught_up(next)
    :caught_up(next) if not may_advance => @handover = :loaded(next)
    :caught_up(_) if is_beat => @begin_shift()
    else => {}
  }
}

pub fn App.begin_shift(edit self) {
  proved require @can_begin_shift()

  claim (old @handover).arrival() is some(next) and identical(@lookup, next.lookup)
  claim @lookup.is_at_start() and @handover.arrival() is none
  claim @unsaved == old @unsaved and @last_reach == old @last_reach

  // A change of order, names or counts is announced. Any other leaves the announcement as it was.
  claim @announces_new_shift
    == (old @announces_new_shift
      or @lookup.menu.order != old @lookup.menu.order
      or @lookup.menu.items.size != old @lookup.menu.items.size
      or any i, had in old @lookup.menu.items {
        @lookup.menu.items[i].name != had.name or @lookup.menu.items[i].lookups != had.lookups
      })

  earlier = replace(edit @handover, :finished(@lookup.menu))
  next = earlier.arrival() else panic("a shift has arrived")
  if next.is_rearranged { @announces_new_shift = true }
  @lookup = next.lookup
}

pub fn App.free_old_menu(edit self) {
  if @handover is :finished(_) { @handover = :idle }
}

pub fn App.mark_saved(edit self) {
  claim @unsaved.is_empty() and @is_showing_same_as(old self) and @last_reach == old @last_reach
  claim identical(@handover, old @handover)

  @unsaved.clear()
  @save_problem = none
}
