import system { FakeDisk }
import tasks

with Fs, Disk, FileInfo, FileControl = FakeDisk.new()

type Tool = awl | bolt | saw
type Screen = Size where it < 3

// A save that's forgotten reaches the log, but the screen is put back as it was before it.
type Event = look_up(Screen, Tool) | save(Screen) | forgotten_save(Screen) | torn_line
type Events = List<Event> where it.size <= 40

test "each screen's lookups count once, however their saves are mixed and repeated" (
  events: Events,
) {
  io.make_folders("desk")
  var recorders = List.filled_by(3, _ => Recorder.new()), waiting = List.filled(3, List<Text>())
  var torn_lines = 0
  for event in events + [:save(0), :save(1), :save(2)] {
    match event {
      :look_up(screen, tool) => waiting[screen].push(tool.name)
      :save(screen) => {
        recorders[screen].record("desk", waiting[screen], 1s)
        waiting[screen].clear()
      }
      :forgotten_save(screen) => {
        var draft = copy recorders[screen]
        draft.record("desk", waiting[screen], 1s)
      }
      :torn_line => {
        io.append_lines(file_in("desk"), `{"item":"saw","run":"a","num` + "\n")
        torn_lines += 1
      }
    }
  }

  counted = tally("desk")
  expect counted.damaged_lines == torn_lines
  for tool in Tool.all {
    expect (counted.by_name.get(tool.name) else 0)
      == events.count(event => event is :look_up(_, wanted) and wanted == tool)
  }
}

test "screens that save while the log is being counted lose nothing, and tear no line" {
  io.make_folders("desk")
  simulate(only: [], () => {
    _ = tasks.map([0, 1, 2, 3], task => {
      if task == 0 {
        expect tally("desk").damaged_lines == 0
      } else {
        var recorder = Recorder.new()
        for _ in 0..2 { recorder.record("desk", ["Awl"], longest_wait) }
      }
    })
  })

  expect tally("desk") == Tally { by_name: Map.of_pairs([("Awl", 6)]) }
}

test "a name is counted as it's spelled, whatever it has in it" (name: Text) {
  io.make_folders("desk")
  var recorder = Recorder.new()
  recorder.record("desk", [name, name], 1s)
  expect tally("desk") == Tally { by_name: Map.of_pairs([(name, 2)]) }
}

test "a logged lookup that makes too many to count is refused" {
  logged = Tally { by_name: Map.of_pairs([("Awl", 1)]) }
  expect logged.add_to([
    Item { name: "Awl", bins: ["A1"], lookups: 1 << 56 },
  ]) fails menu.Problem.too_many_lookups
}
