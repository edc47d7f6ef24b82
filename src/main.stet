// four-big-buttons STOCK
//
// A stock lookup for gloved hands.
import cli
import io
import screen_io { ScreenIo }
import terminal
import extra/term_ui as ui
import ./app { App }
import ./menu { Menu }
import ./stock
import ./view

// Finds an item's bins with four buttons.
data Options { stock: cli.File }

Options is cli.Cli { stock as "STOCK" }

// How long the program has to finish after a signal such as SIGTERM.
const time_to_stop = 5s

// Without Alt, a stray Esc can't swallow the press that follows it.
const screen_options = ui.Options { uses_mouse: false, uses_alt: false }

type Failure { message: LogLine }

fn pick(stock_file: Path) {
  loaded = Menu.new(stock.parse(io.read_text(stock_file))) catch e {
    fail Failure { message: "can't use the stock file: {e}" }
  }

  var app = App.new(loaded)
  (_, received) = terminal.full_screen(time_to_stop, screen => with ScreenIo = screen.io() {
    ui.run(edit app, screen_options, (edit draft, edit provider) => with ui.View = edit provider {
      view.show(edit draft)
    })
  }) catch e {
    fail Failure { message: "can't use the terminal: {e}" }
  }

  // If a signal stopped the program, it exits by that signal once main has returned.
  if received is some(signal) { Signals.exit_with_signal(signal) }
}

fn main() -> u8 {
  options = cli.read<Options>("four-big-buttons") catch e { return cli.report(e) }
  pick(options.stock.path()) catch failure {
    return io.report(1, "four-big-buttons: {failure.message}")
  }

  0
}
