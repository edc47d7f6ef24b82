// Connects a picker's screen to the folder that all the screens share.
import extra/term_ui as ui
import ./app { App }
import ./history { Recorder }
import ./menu { Menu }

// The screen is frozen while it waits for the log, so it gives up quickly and tries again later.
const log_wait = 250ms
const retry_interval = 5s

pub type Station { pub app: App, recorder: Recorder }

pub fn Station.new(take menu: Menu) -> Station {
  Station { app: App.new(menu), recorder: Recorder.new() }
}

// This is part of the view, so it runs after every key or timer.
pub fn Station.keep_up(edit self, folder: Path) {
  if @app.unsaved.is_empty() { return }

  // Even the first try is on a timer, so that the picker sees the bins without waiting for the
  // disk.
  if ui.every("save", if @app.save_problem is none { 1ms } else { retry_interval }) {
    @save_lookups(folder, log_wait) catch e { @app.save_problem = "{e}" }
  }
}

pub fn Station.save_lookups(edit self, folder: Path, wait: Duration) {
  if @app.unsaved.is_empty() { return }
  @recorder.record(folder, @app.unsaved, wait)
  @app.mark_saved()
}
