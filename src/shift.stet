// The current shift's items and their order, as they were when it began. Their bins, and which are
// gone, are as of the last refresh. They're saved so that every screen shows the same menu, however
// often it's restarted and whatever happens to the stock file.
import io
import json { Json }
import ./menu { Menu }
import ./orders { Order }
import ./stock { Item }

data Saved { items: List<Item>, order: Order = :by_letter }

Saved is Json { is_saved = true }

fn file_in(folder: Path) -> Path { "{folder}/shift.json" }

// Waits until no other command is changing the shift, and keeps them out until the result is
// dropped. Take it before reading the shift or the stock file, or what's saved could undo a newer
// change. Screens only read, and never wait for it.
pub fn take_turn(folder: Path) -> io.Lock { io.lock("{folder}/") }

// Replaces the current shift, all at once. `turn` is none if there was no folder to take one in.
pub fn begin(folder: Path, next: Menu, take turn: io.Lock?) {
  io.make_folders(folder)
  _turn = turn else take_turn(folder)
  save(folder, next)
}

// Gives the current shift the bins that are in `stocked`, and marks just the items that it lacks as
// gone, all at once. Returns how many items that changed. The caller has held its turn since it
// loaded `running`.
pub fn refresh(folder: Path, running: Menu, stocked: Menu) -> Size {
  claim before save(to, saved) { to == folder and saved.is_refreshed_from(running, stocked) }
  claim save.calls.size <= 1
  claim if succeeds {
    save returned _ or running.is_refreshed_from(running, stocked)
  }

  next = running.refreshed_from(stocked)
  changed = next.count_changed_since(running)

  // A needless save would have every screen load the shift again. But if the last refresh crashed,
  // what it saved may not be on the disk yet.
  if changed > 0 { save(folder, next) } else { io.sync_parent(file_in(folder)) }
  changed
}

fn save(folder: Path, next: Menu) {
  io.save(file_in(folder), json.encode(Saved { items: next.items, order: next.order }))
}

pub fn load(folder: Path) -> Menu {
  saved = json.decode_saved<Saved>(io.read(file_in(folder)))
  Menu.new(saved.items, saved.order)
}

// Returns something that changes whenever a shift begins or is refreshed. Ask for it before
// `load`, so that a change in between isn't missed.
pub fn version(folder: Path) -> io.Stat {
  io.stat(file_in(folder)) else fail io.error(file_in(folder), :missing)
}
