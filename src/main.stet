// four-big-buttons new-shift FOLDER STOCK [--by-size]
// four-big-buttons refresh FOLDER STOCK
// four-big-buttons pick FOLDER
//
// A stock lookup for gloved hands.
import cli
import io
import screen_io { ScreenIo }
import sockets
import terminal
import extra/term_ui as ui
import ./app { App }
import ./history
import ./menu { Menu }
import ./orders { Order }
import ./shift
import ./station { Station }
import ./stock
import ./view

// The claims on a screen's lookups and its menu are on these, so there's no way around them.
claim never uses App.mark_saved except [Station.save_lookups]
claim never uses history.Recorder.record except [Station.save_lookups]
claim never uses App.receive_shift except [Station.keep_up]
claim never uses App.advance_handover except [Station.keep_up]
claim never uses App.begin_shift except [Station.keep_up]
claim never uses shift.begin except [new_shift]
claim never uses shift.refresh except [refresh]

// Finds an item's bins with four buttons.
type Command =
  | new_shift(folder: cli.File, stock: cli.File, Options)  // build the next shift's menu in FOLDER
  | refresh(folder: cli.File, stock: cli.File)             // update the current shift's bins
  | pick(folder: cli.File)                                 // show the buttons for the current shift

data Options {
  by_size: Bool,  // put numbers in order of size, so that M4 comes before M10
}

Command is cli.Cli
Options is cli.Cli

// How long the view has to finish after a signal such as SIGTERM. It may be saving to a slow disk.
const time_to_stop = history.longest_wait

// Without Alt, a stray Esc can't swallow the press that follows it.
const screen_options = ui.Options { uses_mouse: false, uses_alt: false }

type Failure { message: LogLine }

fn shift_failure(is_missing: Bool, reason: LogLine) -> Failure {
  if is_missing {
    Failure { message: "no shift has begun in that folder, so run new-shift first" }
  } else {
    Failure { message: "can't read the shift: {reason}" }
  }
}

fn read_stock(stock_file: Path, tally: history.Tally, order: Order) -> Menu {
  Menu.new(tally.add_to(stock.parse(io.read_text(stock_file))), order) catch e {
    fail Failure { message: "can't use the stock file: {e}" }
  }
}

fn new_shift(folder: Path, stock_file: Path, order: Order) {
  // **The next shift.** It has just the stock file's items, each with its own bins, and with its
  // logged lookups added to the file's. None of them is gone.
  claim before shift.begin(to, saved, _) {
    any history.tally(from) returned logged {
      any stock.parse(_) returned stocked {
        from == folder
          and to == folder
          and saved.items.size == stocked.size
          and every item in stocked {
            any kept in saved.items {
              kept.name == item.name
                and kept.bins == item.bins
                and not kept.is_gone
                and kept.lookups == item.lookups + (logged.by_name.get(item.name) else 0)
            }
          }
      }
    }
  }

  claim before shift.begin(_, saved, _) { saved.order == order }
  claim if succeeds { shift.begin returned _ }

  tally = history.tally(folder) catch e { fail Failure { message: "can't read the lookups: {e}" } }
  turn: io.Lock? = shift.take_turn(folder) catch e {
    if e.reason is not :missing { fail Failure { message: "can't save the shift: {e}" } }
    none
  }

  next = read_stock(stock_file, tally, order)
  shift.begin(folder, next, turn) catch e { fail Failure { message: "can't save the shift: {e}" } }

  items = next.items.size.with_noun("item", "items")
  lookups = next.items.sum(item => item.lookups).with_noun("lookup", "lookups")
  Console.print("The new shift has {items}, arranged by {lookups}.")
  if order is :by_size { Console.print("Numbers go by size.") }
  if tally.damaged_lines > 0 {
    lines = tally.damaged_lines.with_noun("damaged line", "damaged lines")
    io.print_error("four-big-buttons: skipped {lines} in the log of lookups")
  }
}

fn refresh(folder: Path, stock_file: Path) {
  // It's this folder's shift that gets the bins, and they're this file's.
  claim before shift.refresh(to, running, stocked) {
    to == folder
      and (any shift.load(from) returned saved { from == folder and identical(saved, running) })
      and any read_stock(file, _, _) returned listed {
        file == stock_file and identical(listed, stocked)
      }
  }

  claim if succeeds { shift.refresh returned _ }

  _turn = shift.take_turn(folder) catch e { fail shift_failure(e.reason is :missing, "{e}") }
  running = shift.load(folder) catch e {
    fail shift_failure(e is io.Error { reason: :missing, .. }, "{e}")
  }

  stocked = read_stock(stock_file, history.Tally {}, running.order)
  changed = shift.refresh(folder, running, stocked) catch e {
    fail Failure { message: "can't save the shift: {e}" }
  }

  Console.print("Refreshed {changed.with_noun("item", "items")}.")
  in_both = running.count_names_shared_with(stocked)
  added = stocked.items.size - in_both
  gone = running.items.size - in_both
  if added > 0 or gone > 0 {
    waiting = "{added.with_commas()} to add, {gone.with_commas()} to remove"
    io.print_error("four-big-buttons: items that wait for new-shift: {waiting}")
  }
}

fn pick(folder: Path) {
  var station = Station.open(folder) catch e {
    fail shift_failure(e is io.Error { reason: :missing, .. }, "{e}")
  }

  (_, received) = terminal.full_screen(time_to_stop, screen => with ScreenIo = screen.io() {
    ui.run(
      edit station,
      screen_options,
      (edit draft, edit provider) => with ui.View = edit provider {
        view.show(edit draft.app)
        draft.keep_up(folder)
      },
    )
  }) catch e {
    fail Failure { message: "can't use the terminal: {e}" }
  }

  // A second Ctrl-C, or a terminal that's closed meanwhile, mustn't cut the wait for the log short.
  sockets.ignore_signals([:term, :hup, :int, :quit], () => {
    station.save_lookups(folder, history.longest_wait)
  }) catch e {
    fail Failure {
      message: "couldn't save the last {station.app.unsaved.size} of the lookups: {e}",
    }
  }

  // If a signal stopped the program, it exits by that signal once main has returned. This comes
  // last, because it starts a countdown to being killed.
  if received is some(signal) { Signals.exit_with_signal(signal) }
}

fn run(command: Command) {
  match command {
    :new_shift(folder, stock_file, options) => {
      order: Order = if options.by_size { :by_size } else { :by_letter }
      new_shift(folder.path(), stock_file.path(), order)
    }
    :refresh(folder, stock_file) => refresh(folder.path(), stock_file.path())
    :pick(folder) => pick(folder.path())
  }
}

fn main() -> u8 {
  command = cli.read<Command>("four-big-buttons") catch e { return cli.report(e) }
  run(command) catch failure { return io.report(1, "four-big-buttons: {failure.message}") }
  0
}
