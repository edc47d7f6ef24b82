// These tests run the real main on a simulated machine. Time is simulated too, so waiting is free.
import extra/tui
import server/scenarios { HostProcess, becomes_true, run_command, start_command }

const five_tools = "name,bin,lookups\nAwl,A1,0\nBolt,B1,0\nClamp,C1,0\nRope,R1,1\nSaw,S1,9\n"

fn in_warehouse(scene: fn()) {
  scenarios.run(main, autostart: false, files: [("stock.csv", five_tools)], scene)
}

fn screen(process: HostProcess) -> Text {
  var pane = tui.Pane.new(80, 24, 0)
  _ = pane.push(process.terminal_output().bytes)
  pane.frame(0).text()
}

// Types the keys, and waits for the screen to show the text.
fn press(process: HostProcess, keys: Str, expected: Str) {
  process.type_text(keys)
  expect becomes_true(3s, () => screen(process).contains(expected))
}

fn open_screen() -> HostProcess {
  process = start_command("stock.csv", has_terminal: true)
  press(process, "", "items")
  process
}

fn quit(process: HostProcess) {
  process.type_text("\x03")
  expect process.wait_for_exit(5s) == 0
}

test "a press shows an item's bin, and Ctrl-C quits" with scenarios {
  in_warehouse(() => {
    process = open_screen()
    press(process, "4", "S1")
    quit(process)
  })
}

test "a mistake in the stock file is reported with its line" with scenarios {
  in_warehouse(() => {
    scenarios.write_file("stock.csv", five_tools + "Tape,,3\n")
    outcome = run_command("stock.csv")
    expect outcome.exit_code == 1 and outcome.stderr.contains("line 7: the bin is blank")
  })
}

test "it says so if there's no terminal" with scenarios {
  in_warehouse(() => {
    outcome = run_command("stock.csv")
    expect outcome.exit_code == 1 and outcome.stderr.contains("can't use the terminal")
  })
}
