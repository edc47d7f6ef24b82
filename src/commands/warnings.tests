// What the bottom line says when a screen can't use its folder.
import io
import random
import server/scenarios { HostProcess, becomes_true, run_command, write_file }
import ./warehouse {
  bottom_line, example, in_warehouse, lookups_next_shift, open_screen, press, quit, screen,
  start_shift, tools,
}

const both_warnings = "This may be an old shift, and lookups aren't being saved"

fn rename(from: Path, to: Path) {
  scenarios.main_host().run_function(() => io.rename(from, to))
}

test "a screen keeps its menu if the shift's file is damaged or removed" with scenarios {
  in_warehouse(tools, () => {
    process = open_screen()
    if each(true, false) {
      write_file("desk/shift.json", "oops")
    } else {
      scenarios.remove_file("desk/shift.json")
    }

    press(process, "", "This may be an old shift")
    press(process, "4", "S1")
    press(process, "1", "5 items")

    expect run_command(start_shift).exit_code == 0
    expect becomes_true(6s, () => not screen(process).contains("old shift"))
    quit(process)
  })
}

test "the warning of an old shift lasts until the lookup ends, though a new shift has begun"
    with scenarios {
  in_warehouse(example, () => {
    process = open_screen()
    press(process, "4", "Pressed 4")
    scenarios.remove_file("desk/shift.json")
    expect becomes_true(2s, () => bottom_line(process).starts_with("This may be an old shift"))

    expect run_command(start_shift).exit_code == 0
    scenarios.wait(7s)
    expect bottom_line(process).starts_with("This may be an old shift")

    process.type_text("0")
    expect becomes_true(2s, () => bottom_line(process).starts_with("1-4 choose"))
    scenarios.wait(1s)
    expect not screen(process).contains("NEW SHIFT")
    quit(process)
  })
}

test "a screen that has lost its folder gives both warnings, until the folder is back"
    with scenarios {
  in_warehouse(example, () => {
    process = open_screen()
    rename("desk", "away")
    scenarios.wait(2s)
    press(process, "31411", "B01-5")
    scenarios.wait(100ms)
    expect bottom_line(process).starts_with(both_warnings)

    rename("away", "desk")
    process.type_text("1")
    expect becomes_true(6s, () => bottom_line(process).starts_with("1-4 choose"))
    expect lookups_next_shift("Packing tape") == 941 and lookups_next_shift("Padlock") == 30
    quit(process)
  })
}

test "the bottom line tells of each trouble for as long as it lasts, on any screen" (seed: u64)
    with scenarios {
  in_warehouse(tools, () => {
    var rng = random.new(seed), is_shift_lost = false, is_disk_full = false
    var is_on_item = false, has_unsaved = false
    process = open_screen()
    for _ in 0..8 {
      match rng.below(3) {
        0 => {
          if is_shift_lost {
            rename("away.json", "desk/shift.json")
          } else {
            rename("desk/shift.json", "away.json")
          }

          is_shift_lost = not is_shift_lost
        }
        1 => {
          is_disk_full = not is_disk_full
          scenarios.set_disk_fault(if is_disk_full { :full } else { :ok }, optional: true)
        }
        else => {
          process.type_text("4")
          is_on_item = not is_on_item
          has_unsaved = has_unsaved or is_on_item
        }
      }

      scenarios.wait(6s)
      has_unsaved = has_unsaved and is_disk_full
      expected = match (is_shift_lost, has_unsaved) {
        (true, true) => both_warnings
        (true, false) => "This may be an old shift: "
        (false, true) => "Lookups aren't being saved: "
        (false, false) => "1-4 "
      }

      expect bottom_line(process).starts_with(expected)
    }

    scenarios.set_disk_fault(:ok)
    quit(process)
  })
}
