// Connects a picker's screen to the folder that all the screens share.
import io
import extra/term_ui as ui
import ./app { App }
import ./history { Recorder }
import ./shift

// The screen is frozen while it waits for the log, so it gives up quickly and tries again later.
const log_wait = 250ms
const retry_interval = 5s
const shift_check_interval = 1s

// A timer this short goes off once the screen has been drawn, so the picker isn't kept waiting.
const at_once = 1ms

pub type Station { pub app: App, recorder: Recorder, shift_version: io.Stat }

pub fn Station.open(folder: Path) -> Station {
  claim if succeeds {
    any shift.load(from) returned saved {
      from == folder and identical(result.app.lookup.menu.value, saved)
    }
  }

  shift_version = shift.version(folder)
  Station { app: App.new(shift.load(folder)), recorder: Recorder.new(), shift_version }
}

// This is part of the view, so it runs after every key or timer. A timer starts afresh whenever its
// condition becomes true.
pub fn Station.keep_up(edit self, folder: Path) {
  // **A new shift or a refresh waits** for the lookup that's under way, which stays where it is.
  claim if not (old @app.lookup.presses).is_empty() { @app.is_showing_same_as(old @app) }

  // The menu only ever changes to the one that's saved in the folder.
  claim identical(@app.lookup.menu, old @app.lookup.menu) or any shift.load(from) returned saved {
    from == folder
      and @app.lookup.menu.items == saved.items
      and @app.lookup.menu.order == saved.order
  }

  // A lookup waits until the log has it, even through a change of shift.
  claim @app.unsaved == old @app.unsaved
    or (@app.unsaved.is_empty() and is_logged(old @app.unsaved))

  // Neither a save nor a new shift makes the screen forget what it reached last.
  claim @app.last_reach == old @app.last_reach

  if not @app.unsaved.is_empty()
      and ui.every("save", if @app.save_problem is none { at_once } else { retry_interval }) {
    @save_lookups(folder, log_wait) catch e { @app.save_problem = "{e}" }
  }

  // It looks as soon as a lookup ends, so that the buttons don't change once they're being read.
  has_just_ended = @app.is_between_lookups() and ui.after("lookup ended", at_once)
  is_due = ui.every(
    "shift",
    if @app.shift_problem is none { shift_check_interval } else { retry_interval },
  )

  if has_just_ended or is_due {
    @follow_shift(folder) catch e { @app.shift_problem = "{e}" }
  }
}

// Whether the log has taken just these lookups.
spec fn is_logged(waiting: [Text]) -> Bool {
  any Recorder.record(_, _, names, _) returned _ { names == waiting }
}

pub fn Station.save_lookups(edit self, folder: Path, wait: Duration) {
  // **Saved once.** Lookups stop waiting when the log has taken them, and not before.
  claim before Recorder.record(_, to, names, _) { to == folder and names == old @app.unsaved }
  claim Recorder.record.calls.size <= 1
  claim if succeeds {
    @app.unsaved.is_empty() and ((old @app.unsaved).is_empty() or is_logged(old @app.unsaved))
  } else {
    @app.unsaved == old @app.unsaved
  }

  claim @app.is_showing_same_as(old @app) and @app.last_reach == old @app.last_reach

  if @app.unsaved.is_empty() { return }
  @recorder.record(folder, @app.unsaved, wait)
  @app.mark_saved()
}

// During a lookup, this only finds out whether the shift can be reached and is still the same.
fn Station.follow_shift(edit self, folder: Path) {
  // A shift that's been read is begun, and one that couldn't be read is tried again.
  claim every shift.load(_) returned saved {
    @app.lookup.menu.items == saved.items and @app.lookup.menu.order == saved.order
  }

  claim if succeeds and (old @app).is_between_lookups() {
    last shift.version returned seen and @shift_version == seen
  } else {
    @shift_version == old @shift_version
  }

  // It's only read when it has changed, and after its version, so that none is missed.
  claim before shift.load(_) {
    last shift.version returned seen and seen != old @shift_version
  }

  claim shift.version.calls.size <= 1

  version = shift.version(folder)
  if version != @shift_version {
    if not @app.is_between_lookups() { return }
    @app.begin_shift(shift.load(folder))
    @shift_version = version
  }

  @app.shift_problem = none
}
