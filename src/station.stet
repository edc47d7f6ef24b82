// Connects a picker's screen to the folder that all the screens share.
import io
import extra/term_ui as ui
import ./app { App }
import ./history { Recorder }
import ./shift

// The screen is frozen while it waits for the log, so it gives up quickly and tries again later.
const log_wait = 250ms
const retry_interval = 5s
const shift_check_interval = 1s

// A timer this short goes off once the screen has been drawn, so the picker isn't kept waiting.
const at_once = 1ms

// Long enough to draw the screen and go back to waiting for keys, and too short to notice.
const change_beat = 5ms

pub type Station {
  pub app: App,
  recorder: Recorder,
  // The version of the shift that was read last, whether or not it has begun.
  shift_version: io.Stat,
}

pub fn Station.open(folder: Path) -> Station {
  claim if succeeds {
    any shift.load(from) returned saved {
      from == folder and identical(result.app.lookup.menu.value, saved)
    }
  }

  shift_version = shift.version(folder)
  Station { app: App.new(shift.load(folder)), recorder: Recorder.new(), shift_version }
}

// This is part of the view, so it runs after every key or timer.
pub fn Station.keep_up(edit self, folder: Path) {
  // **A new shift or a refresh waits** for the lookup that's under way, which stays where it is.
  claim if not (old @app.lookup.presses).is_empty() { @app.is_showing_same_as(old @app) }

  // The menu only ever changes to the one that had arrived, and only the folder's ever arrives.
  claim identical(@app.lookup.menu, old @app.lookup.menu)
    or ((old @app.handover).arrival() is some(next) and identical(@app.lookup, next.lookup))
  claim if @app.handover.arrival() is some(next)
      and not identical(@app.handover.arrival(), (old @app.handover).arrival()) {
    any shift.load(from) returned saved {
      from == folder and identical(next.lookup.menu.value, saved)
    }
  }

  // **No change while keys wait.** Keys pile up while the screen is at the disk, so the menu never
  // changes in such a call, and the screen has to catch up again before it does.
  claim if not identical(@app.lookup.menu, old @app.lookup.menu) {
    (old @app.handover) is :caught_up(_)
  }

  claim if shift.version called or shift.load called or Recorder.record called {
    identical(@app.lookup.menu, old @app.lookup.menu) and @app.handover is not :caught_up(_)
  }

  // A lookup waits until the log has it, even through a change of shift.
  claim @app.unsaved == old @app.unsaved
    or (@app.unsaved.is_empty() and is_logged(old @app.unsaved))

  // Neither a save nor a new shift makes the screen forget what it reached last.
  claim @app.last_reach == old @app.last_reach

  due = Due.for_screen(@app)
  if due.is_save {
    @save_lookups(folder, log_wait) catch e { @app.save_problem = "{e}" }
  }

  if due.is_look {
    @app.free_old_menu()
    @look_for_shift(folder) catch e { @app.shift_problem = "{e}" }
  }

  @app.advance_handover(was_at_disk: due.is_save or due.is_look, is_beat: due.is_beat)
}

// Whether it's time to save lookups, to look for a shift, and for the handover's next beat.
data Due { is_save: Bool, is_look: Bool, is_beat: Bool }

// A timer starts afresh whenever its condition becomes true.
fn Due.for_screen(app: App) -> Due {
  save_interval = if app.save_problem is none { at_once } else { retry_interval }
  is_save = not app.unsaved.is_empty() and ui.every("save", save_interval)

  // It looks as soon as a lookup ends, so that the buttons don't change once they're being read.
  // Its other looks wait for a shift that's about to begin, or a slow disk could keep delaying it.
  has_just_ended = app.is_between_lookups() and ui.after("lookup ended", at_once)
  look_interval = if app.shift_problem is none { shift_check_interval } else { retry_interval }
  is_look = (not app.can_begin_shift() and ui.every("shift", look_interval)) or has_just_ended

  Due { is_save, is_look, is_beat: app.can_begin_shift() and ui.every("change", change_beat) }
}

// Whether the log has taken just these lookups.
spec fn is_logged(waiting: [Text]) -> Bool {
  any Recorder.record(_, _, names, _) returned _ { names == waiting }
}

pub fn Station.save_lookups(edit self, folder: Path, wait: Duration) {
  // **Saved once.** Lookups stop waiting when the log has taken them, and not before.
  claim before Recorder.record(_, to, names, _) { to == folder and names == old @app.unsaved }
  claim Recorder.record.calls.size <= 1
  claim if succeeds {
    @app.unsaved.is_empty() and ((old @app.unsaved).is_empty() or is_logged(old @app.unsaved))
  } else {
    @app.unsaved == old @app.unsaved
  }

  claim @app.is_showing_same_as(old @app) and @app.last_reach == old @app.last_reach

  if @app.unsaved.is_empty() { return }
  @recorder.record(folder, @app.unsaved, wait)
  @app.mark_saved()
}

// Reads the folder's shift if it has changed, and leaves it ready to begin. During a lookup, this
// only finds out whether the shift can be reached and is still the same.
fn Station.look_for_shift(edit self, folder: Path) {
  // A shift that's been read is ready to begin, and one that couldn't be read is tried again.
  claim every shift.load(_) returned saved {
    @app.handover.arrival() is some(next) and identical(next.lookup.menu.value, saved)
  }

  claim if succeeds and (old @app).is_between_lookups() {
    last shift.version returned seen and @shift_version == seen
  } else {
    @shift_version == old @shift_version
  }

  // It's only read when it has changed, and after its version, so that none is missed.
  claim before shift.load(_) {
    last shift.version returned seen and seen != old @shift_version
  }

  claim shift.version.calls.size <= 1

  version = shift.version(folder)
  if version != @shift_version {
    if not @app.is_between_lookups() { return }
    @app.receive_shift(shift.load(folder))
    @shift_version = version
  }

  @app.shift_problem = none
}
