// Connects a picker's screen to the folder that all the screens share.
import io
import extra/term_ui as ui
import ./app { App }
import ./history { Recorder }
import ./shift

// The screen is frozen while it waits for the log, so it gives up quickly and tries again later.
const log_wait = 250ms
const retry_interval = 5s
const shift_check_interval = 1s

// A timer this short goes off once the screen has been drawn, so the picker isn't kept waiting.
const at_once = 1ms

pub type Station { pub app: App, recorder: Recorder, shift_version: io.Stat? }

pub fn Station.open(folder: Path) -> Station {
  shift_version = shift.version(folder)
  Station { app: App.new(shift.load(folder)), recorder: Recorder.new(), shift_version }
}

// This is part of the view, so it runs after every key or timer. A timer starts afresh whenever its
// condition becomes true.
pub fn Station.keep_up(edit self, folder: Path) {
  if not @app.unsaved.is_empty()
      and ui.every("save", if @app.save_problem is none { at_once } else { retry_interval }) {
    @save_lookups(folder, log_wait) catch e { @app.save_problem = "{e}" }
  }

  // It looks as soon as a lookup ends, so that the buttons don't change once they're being read.
  if @app.is_between_lookups() {
    has_just_ended = ui.after("lookup ended", at_once)
    is_due = ui.every(
      "shift",
      if @app.shift_problem is none { shift_check_interval } else { retry_interval },
    )
    if has_just_ended or is_due {
      @app.shift_problem = none
      @follow_shift(folder) catch e { @app.shift_problem = "{e}" }
    }
  }
}

pub fn Station.save_lookups(edit self, folder: Path, wait: Duration) {
  if @app.unsaved.is_empty() { return }
  @recorder.record(folder, @app.unsaved, wait)
  @app.mark_saved()
}

fn Station.follow_shift(edit self, folder: Path) {
  proved require @app.is_between_lookups()

  version = shift.version(folder)
  if version == @shift_version { return }
  @app.begin_shift(shift.load(folder))
  @shift_version = version
}
