// Reads the stock file, which is a CSV with a row for each bin that an item is kept in.
import csv
import unicode

// A name or a bin location.
pub type Words = Text where not it.is_empty(), "can't be blank"
pub type Bins = List<Words> where not it.is_empty(), "can't be empty"

// An item is gone if the last refresh's stock file lacked its name. It keeps the bins that it had.
pub data Item { name: Words, bins: Bins, lookups: Size = 0, is_gone: Bool = false }

pub table Problem  | message: LogLine {
  missing_column   | "the first row has to name the columns name, bin and lookups"
  blank_name       | "the name is blank"
  blank_bin        | "the bin is blank"
  bad_count        | "lookups has to be a whole number, 0 or more"
  too_many_lookups | "that's too many lookups to count"
}

pub data BadRow { line: Size, problem: Problem }

BadRow is Shown {
  fn text(self) -> LogLine { "line {@line}: {@problem.message}" }
}

// Rows with the same name are one item, which has all of their bins and all of their lookups.
pub fn parse(text: Str) -> List<Item> {
  claim if succeeds {
    every item in result { not item.is_gone }
  }

  // A named reader would refuse a heading that other columns share, and a short empty row.
  var rows = csv.reader(text, ',')
  if not next_filled(edit rows) { fail BadRow { line: 1, problem: :missing_column } }
  headings = rows.row.map(cell => cell.trim().lower_ascii())
  name_column = column(headings, "name", rows.line)
  bin_column = column(headings, "bin", rows.line)
  lookups_column = column(headings, "lookups", rows.line)

  var items = Map<Text, Item>()
  while next_filled(edit rows) {
    if rows.row.size != headings.size {
      fail csv.ParseError { line: rows.line, kind: :wrong_cell_count }
    }

    add_row(
      edit items,
      rows.row[name_column],
      rows.row[bin_column],
      rows.row[lookups_column],
    ) catch problem {
      fail BadRow { line: rows.line, problem }
    }
  }

  // Repeated bins are dropped only now, since searching an item's bins at each row is slow.
  items.values().map(item => Item { ..item, bins: Set.of(item.bins).keys() })
}

// Moves to the next row that isn't empty. A spreadsheet writes an empty row as a line of commas.
fn next_filled(edit rows: csv.Reader) -> Bool {
  while rows.next() {
    if not rows.row.all(cell => cell.is_blank()) { return true }
  }

  false
}

fn column(headings: [Text], name: Str, line: Size) -> Size {
  if headings.count(heading => heading == name) > 1 {
    fail csv.ParseError { line, kind: :duplicate_column }
  }

  headings.find_where(heading => heading == name)
    else fail BadRow { line, problem: :missing_column }
}

fn add_row(edit items: Map<Text, Item>, name_cell: Str, bin_cell: Str, lookups_cell: Str) {
  name = Words.of(tidy(name_cell)) else fail Problem.blank_name
  bin = Words.of(tidy(bin_cell)) else fail Problem.blank_bin
  lookups = parse_count(lookups_cell.trim())

  edit item = items.get_or_insert(name, Item { name, bins: [bin] })
  item.bins.push(bin)
  item.lookups = Size.of(item.lookups + lookups) else fail Problem.too_many_lookups
}

// An item that's new may have no count yet.
fn parse_count(digits: Str) -> Size {
  if digits.is_empty() { return 0 }
  if not digits.bytes.all(byte => byte.is_digit()) { fail Problem.bad_count }
  count = digits.to_int() else fail Problem.too_many_lookups
  Size.of(count) else fail Problem.too_many_lookups
}

// Removes the differences that nobody could see on the screen: the kind and number of spaces,
// invisible characters, and how an accent is encoded. A character that Unicode doesn't define is
// kept, since the terminal's font may have it.
fn tidy(cell: Str) -> Text {
  var visible = ""
  for char in cell.chars {
    if unicode.is_default_ignorable(char) { continue }
    is_control = char.is_unsafe_to_print() or unicode.category(char) is :format
    visible.push_char(if is_control { ' ' } else { char })
  }

  unicode.words(unicode.nfc(visible)).join(" ")
}
