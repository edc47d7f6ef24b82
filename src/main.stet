// four-big-buttons new-shift FOLDER STOCK
// four-big-buttons pick FOLDER
//
// A stock lookup for gloved hands.
import cli
import io
import screen_io { ScreenIo }
import terminal
import extra/term_ui as ui
import ./app { App }
import ./menu { Menu }
import ./shift
import ./stock
import ./view

// Finds an item's bins with four buttons.
type Command =
  | new_shift(folder: cli.File, stock: cli.File)  // build the next shift's menu in FOLDER
  | pick(folder: cli.File)                        // show the buttons for the current shift

Command is cli.Cli

// How long the program has to finish after a signal such as SIGTERM.
const time_to_stop = 5s

// Without Alt, a stray Esc can't swallow the press that follows it.
const screen_options = ui.Options { uses_mouse: false, uses_alt: false }

type Failure { message: LogLine }

fn new_shift(folder: Path, stock_file: Path) {
  next = Menu.new(stock.parse(io.read_text(stock_file))) catch e {
    fail Failure { message: "can't use the stock file: {e}" }
  }

  shift.begin(folder, next) catch e { fail Failure { message: "can't save the shift: {e}" } }
  Console.print("The new shift has {next.items.size.with_noun("item", "items")}.")
}

fn pick(folder: Path) {
  loaded = shift.load(folder) catch e {
    if e is io.Error { reason: :missing, .. } {
      fail Failure { message: "no shift has begun in that folder, so run new-shift first" }
    }

    fail Failure { message: "can't read the shift: {e}" }
  }

  var app = App.new(loaded)
  (_, received) = terminal.full_screen(time_to_stop, screen => with ScreenIo = screen.io() {
    ui.run(edit app, screen_options, (edit draft, edit provider) => with ui.View = edit provider {
      view.show(edit draft)
    })
  }) catch e {
    fail Failure { message: "can't use the terminal: {e}" }
  }

  // If a signal stopped the program, it exits by that signal once main has returned.
  if received is some(signal) { Signals.exit_with_signal(signal) }
}

fn run(command: Command) {
  match command {
    :new_shift(folder, stock_file) => new_shift(folder.path(), stock_file.path())
    :pick(folder) => pick(folder.path())
  }
}

fn main() -> u8 {
  command = cli.read<Command>("four-big-buttons") catch e { return cli.report(e) }
  run(command) catch failure { return io.report(1, "four-big-buttons: {failure.message}") }
  0
}
