// These tests run the real main on a simulated machine. Time is simulated too, so waiting is free.
import extra/tui
import server/scenarios {
  CommandResult, HostProcess, becomes_true, read_file, run_command, start_command, write_file,
}

const five_tools = "name,bin,lookups\nAwl,A1,0\nBolt,B1,0\nClamp,C1,0\nRope,R1,1\nSaw,S1,9\n"

const start_shift = "new-shift desk stock.csv"

// Runs the scene during a first shift, whose buttons are Awl and Bolt, Clamp, Rope, and Saw.
fn in_warehouse(scene: fn()) {
  scenarios.run(main, autostart: false, files: [("stock.csv", five_tools)], () => {
    expect run_command(start_shift) == CommandResult { stdout: "The new shift has 5 items.\n" }
    scene()
  })
}

fn screen(process: HostProcess) -> Text {
  var pane = tui.Pane.new(80, 24, 0)
  _ = pane.push(process.terminal_output().bytes)
  pane.frame(0).text()
}

// Types the keys, and waits for the screen to show the text.
fn press(process: HostProcess, keys: Str, expected: Str) {
  process.type_text(keys)
  expect becomes_true(3s, () => screen(process).contains(expected))
}

fn open_screen() -> HostProcess {
  process = start_command("pick desk", has_terminal: true)
  press(process, "", "items")
  process
}

fn quit(process: HostProcess) {
  process.type_text("\x03")
  expect process.wait_for_exit(5s) == 0
}

test "a press shows an item's bin, and Ctrl-C quits" with scenarios {
  in_warehouse(() => {
    process = open_screen()
    press(process, "4", "S1")
    quit(process)
  })
}

test "the same presses reach the same item until a new shift, though the stock changes"
    with scenarios {
  in_warehouse(() => {
    write_file("stock.csv", five_tools + "Tape,T1,50\n")
    before = open_screen()
    press(before, "4", "S1")
    quit(before)

    expect run_command(start_shift).exit_code == 0
    after = open_screen()
    press(after, "4", "T1")
    quit(after)
  })
}

test "a mistake in the stock file is reported, and the old shift goes on" with scenarios {
  in_warehouse(() => {
    saved = read_file("desk/shift.json")
    for (text, message) in [
      (five_tools + "Tape,,3\n", "line 7: the bin is blank"),
      ("name,bin,lookups\n", "there are no items"),
    ] {
      write_file("stock.csv", text)
      expect run_command(start_shift) == CommandResult {
        exit_code: 1,
        stderr: "four-big-buttons: can't use the stock file: {message}\n",
      }

      expect read_file("desk/shift.json") == saved
    }
  })
}

test "whatever fails, the shift is the old one or the new one" with scenarios {
  in_warehouse(() => {
    write_file("stock.csv", five_tools + "Tape,T1,50\n")
    scenarios.check_all_or_nothing(start_shift)
  })
}

test "a damaged shift is refused, and a new one replaces it" with scenarios {
  in_warehouse(() => {
    write_file(
      "desk/shift.json",
      each(`{"items":[`, `{"items":[]}`, `{"items":[{"name":"Awl","bins":[]}]}`),
    )
    outcome = run_command("pick desk", has_terminal: true)
    expect outcome.exit_code == 1 and outcome.stderr.contains("can't read the shift")
    expect run_command(start_shift).exit_code == 0
    quit(open_screen())
  })
}

test "it says so if there's no shift, or no terminal" with scenarios {
  in_warehouse(() => {
    for (folder, message) in [
      ("elsewhere", "run new-shift first"),
      ("desk", "can't use the terminal"),
    ] {
      outcome = run_command("pick {folder}")
      expect outcome.exit_code == 1 and outcome.stderr.contains(message)
    }
  })
}
