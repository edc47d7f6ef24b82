// The log of every lookup that has been made, from which no line is removed. Each line is a JSON
// object, so one that a crash cut short can't pass for a shorter name.
import codec
import io
import json { Json }
import ./menu
import ./stock { Item }

// A save that was interrupted may have reached the log, and is then made again. So each run of a
// screen numbers its lookups, and a number that's repeated is counted once.
data Line { item: Text, run: Text, number: Size }

Line is Json { is_saved = true }

// How long to wait for the log when there's no later try. On a slow disk, several screens may be
// ahead, each taking seconds.
pub const longest_wait = 1m

fn file_in(folder: Path) -> Path { "{folder}/lookups.jsonl" }

// Whether a write to the log failed or was interrupted. It's behind a port because an interrupted
// view has its own state rolled back, and would forget.
shared port Doubt = Flag { set }

default Doubt = Flag {}

type Flag { is_set: Bool = false }

// Returns what it was before.
fn Flag.set(edit self, is_set: Bool) -> Bool { replace(edit @is_set, is_set) }

// Writes the lookups of one run of a screen.
pub type Recorder { run: Text, recorded: Size = 0 }

pub fn Recorder.new() -> Recorder { Recorder { run: codec.hex(Random.bytes(8)) } }

// Adds a lookup for each name. After a failure, the next call has to begin with the same names.
// Several screens may do this at once, and take turns.
pub fn Recorder.record(edit self, folder: Path, names: [Text], wait: Duration) {
  // A save that's tried again uses the same numbers, and a later one never does.
  claim @run == old @run and @recorded == old @recorded + if succeeds { names.size } else { 0 }
  claim if succeeds { io.append_lines returned _ or io.save returned _ }

  var lines = ""
  for index, name in names {
    lines.add(json.encode(Line { item: name, run: @run, number: @recorded + index + 1 }) + "\n")
  }

  if Doubt.set(true) {
    rewrite_with(file_in(folder), lines, wait)
  } else {
    io.append_lines(file_in(folder), lines, wait: wait) catch e {
      // These leave the log as it was, and a copy would only make them worse.
      if e.reason is :full | :busy | :denied { _ = Doubt.set(false) }
      fail e
    }
  }

  _ = Doubt.set(false)
  @recorded += names.size
}

// After a failed sync, the end of the log can read back well and not be on the disk, and what's
// appended to it is no safer. A new copy is. Holding a turn keeps the other screens out meanwhile.
fn rewrite_with(log: Path, lines: Str, wait: Duration) {
  turn = io.open_appender(log, wait: wait)
  earlier = turn.file.read_all()
  is_torn = earlier.last() is some(byte) and byte != '\n'
  io.save(log, concat([earlier, if is_torn { "\n" } else { "" }, lines]))
  _ = take turn
}

pub data Tally { by_name: Map<Text, Int> = Map(), damaged_lines: Int = 0 }

pub fn tally(folder: Path) -> Tally {
  // It waits for any save that's under way, whose line would look damaged.
  claim before io.File.each_line { io.File.lock returned _ }

  var counted = Tally {}, last_numbers = Map<Text, Size>()
  file = io.open(file_in(folder)) catch io.Error { reason: :missing, .. } { return counted }
  file.lock(wait: longest_wait, shared: true)
  file.each_line(bytes => {
    line = json.decode_saved<Line>(bytes) catch _ {
      counted.damaged_lines += 1
      return
    }

    edit last = last_numbers.get_or_insert(line.run, 0)
    if line.number <= last { return }
    last = line.number
    counted.by_name.increment(line.item)
  })

  counted
}

// Adds the logged lookups to the counts that came from the stock file. Those of an item that's out
// of the stock file stay in the log, in case it comes back.
pub fn Tally.add_to(self, items: [Item]) -> List<Item> {
  claim if succeeds {
    result.size == items.size and every i, item in items {
      result[i].name == item.name
        and result[i].bins == item.bins
        and result[i].is_gone == item.is_gone
        and result[i].lookups == item.lookups + (@by_name.get(item.name) else 0)
    }
  }

  items.map(item => {
    logged = @by_name.get(item.name) else 0
    Item { ..item, lookups: Size.of(item.lookups + logged) else fail menu.Problem.too_many_lookups }
  })
}
