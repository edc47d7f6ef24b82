// The current shift's items and their order, as they were when it began. They're saved so that
// every screen shows the same menu, however often it's restarted and whatever happens to the stock
// file.
import io
import json { Json }
import ./menu { Menu }
import ./orders { Order }
import ./stock { Item }

data Saved { items: List<Item>, order: Order = :by_letter }

Saved is Json { is_saved = true }

fn file_in(folder: Path) -> Path { "{folder}/shift.json" }

// Replaces the current shift, all at once.
pub fn begin(folder: Path, next: Menu) {
  io.make_folders(folder)
  io.save(file_in(folder), json.encode(Saved { items: next.items, order: next.order }))
}

pub fn load(folder: Path) -> Menu {
  saved = json.decode_saved<Saved>(io.read(file_in(folder)))
  Menu.new(saved.items, saved.order)
}

// Returns something that changes whenever a shift begins. Ask for it before `load`, so that a shift
// that begins in between isn't missed.
pub fn version(folder: Path) -> io.Stat? { io.stat(file_in(folder)) }
