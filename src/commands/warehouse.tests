// What the tests in this folder share. They run the real main on a simulated machine, where the
// shift's folder is desk. Time is simulated too, so waiting is free.
import json
import extra/tui
import server/scenarios {
  CommandResult, HostProcess, becomes_true, read_file, run_command, start_command,
}
import /src/font
import /src/main { on_machine }
import /src/screens { example_stock }

pub const start_shift = "new-shift desk stock.csv"
pub const start_shift_by_size = "new-shift desk stock.csv --by-size"
pub const refresh_shift = "refresh desk stock.csv"
pub const gone_warning = "NOT IN THE STOCK FILE"

pub const five_tools = "name,bin,lookups\nAwl,A1,0\nBolt,B1,0\nClamp,C1,0\nRope,R1,1\nSaw,S1,9\n"

// Bolt M4 is in bin B-4-1, and so on.
pub fn bolt_stock(sizes: [Int]) -> Text {
  "name,bin,lookups\n" + sizes.map(size => "Bolt M{size},B-{size}-1,0\n").join("")
}

// The example stock, with the padlock in another bin.
pub fn moved_stock() -> Text { example_stock().replace("Padlock,B01-5", "Padlock,G02-1") }

// A stock file, and what its first new-shift reports.
pub data Warehouse { stock_file: Text, report: Text }

// The buttons are Awl and Bolt, Clamp, Rope, and Saw.
pub const tools = Warehouse { stock_file: five_tools, report: "5 items, arranged by 10 lookups" }

pub const two_items = Warehouse {
  stock_file: "name,bin,lookups\nAnchor,A1,0\nBolt,B1,0\n",
  report: "2 items, arranged by 0 lookups",
}

pub const bolt_sizes: List<Int> = [4, 5, 6, 8, 10, 12, 16, 20]

pub const bolts = Warehouse {
  stock_file: bolt_stock(bolt_sizes),
  report: "8 items, arranged by 0 lookups",
}

// Pressing 3 reaches the packing tape, and 4, 1, 1 the padlock.
pub const example = Warehouse {
  stock_file: example_stock(),
  report: "74 items, arranged by 3,434 lookups",
}

// Runs the scene during the warehouse's first shift.
pub fn in_warehouse(warehouse: Warehouse, scene: fn()) {
  on_machine([("stock.csv", warehouse.stock_file)], () => {
    expect run_command(start_shift)
      == CommandResult { stdout: "The new shift has {warehouse.report}.\n" }
    scene()
  })
}

// Starts a new shift, and expects it to report that many lookups in all.
pub fn expect_total(lookups: Int) {
  (_, total) = run_command(start_shift).stdout.cut_text("arranged by ")
  expect total == "{lookups.with_noun("lookup", "lookups")}.\n"
}

pub fn expect_refreshed(items: Str) {
  expect run_command(refresh_shift) == CommandResult { stdout: "Refreshed {items}.\n" }
}

data Counts { items: List<Count> }
data Count { name: Text, lookups: Int = 0 }

Counts is json.Json

// Starts a new shift, and returns how many lookups it has for the item.
pub fn lookups_next_shift(name: Str) -> Int {
  expect run_command(start_shift).exit_code == 0
  saved = json.decode<Counts>(read_file("desk/shift.json") else "")
  saved.items.first_where(item => item.name == name)?.lookups else panic("{name} isn't stocked")
}

pub fn saved_names() -> List<Text> {
  json.decode<Counts>(read_file("desk/shift.json") else "").items.map(item => item.name)
}

pub fn log_line(name: Str, number: Int) -> Text {
  `{"item":"` + name + `","run":"a","number":` + "{number}}\n"
}

pub fn screen(process: HostProcess) -> Text {
  var pane = tui.Pane.new(80, 24, 0)
  _ = pane.push(process.terminal_output().bytes)
  pane.frame(0).text()
}

pub fn bottom_line(process: HostProcess) -> Text { screen(process).lines()[23] }

// Types the keys, and waits for the screen to show the text.
pub fn press(process: HostProcess, keys: Str, expected: Str) {
  process.type_text(keys)
  expect becomes_true(3s, () => screen(process).contains(expected))
}

pub fn open_screen() -> HostProcess {
  process = start_command("pick desk", has_terminal: true)
  press(process, "", "items")
  process
}

pub fn quit(process: HostProcess) {
  process.type_text("\x03")
  expect process.wait_for_exit(5s) == 0
}

// Types the keys, and expects the page to have just that name and those bins in ordinary letters.
pub fn expect_page(process: HostProcess, keys: Str, name: Str, bins: [Str]) {
  press(process, keys, bins[0])
  shown = screen(process)
  spelled =
    shown.lines()[1..23].map(line => line.trim()).filter(line => line != "" and line.is_ascii())
  expect spelled[0] == name and spelled[1..] == bins
}

pub const labels_by_letter: List<Str> = ["M10 → M12", "M16 → M2", "M4 → M5", "M6 → M8"]
pub const labels_by_size: List<Str> = ["M4 → M5", "M6 → M8", "M10 → M12", "M16 → M20"]

// At 80 by 24, the buttons begin at the third row, and have five each.
pub fn expect_labels(process: HostProcess, labels: [Str]) {
  shown = screen(process)
  for button, label in labels {
    for row, blocks in font.render(label, 1) {
      expect shown.lines()[2 + 5 * button + row].trim_end().ends_with(blocks.trim_end())
    }
  }
}
