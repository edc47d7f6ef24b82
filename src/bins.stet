// Draws the item that was found: its name, and below that its bins in the largest letters that fit.
import extra/tui { Frame, Style }
import ./font { Scale }
import ./locations
import ./menu
import ./orders { Order }
import ./pieces { Unbroken }
import ./stock { Words }
import ./wrapping { Room, Wrapped }

const margin = 2
const name_style = Style { bold: true }
const bin_style = Style { color: :yellow, bold: true }

// A text in large letters, and below them as the stock file spells it.
data Entry { large: Text, spelled: Wrapped }

pub fn draw(edit frame: Frame, name: Str, bins: [Words], order: Order) {
  require not bins.is_empty()

  // The name is drawn, and then each bin in turn.
  claim draw_entry.calls.size == 1 + bins.size
  claim before draw_entry(_, _, entry, _, _) {
    done = draw_entry.calls.size
    if done == 0 {
      entry.spelled.end.shown == name
    } else {
      bins.get(done - 1) is some(bin) and entry.spelled.end.text == bin
    }
  }

  // With two rows to draw in, a full page is all on the screen, and no bin is drawn over another.
  claim Frame.put_frame.calls.size == bins.size
  claim before Frame.put_frame(_, column, row, cell) {
    if (old frame).rows >= 2 and (old frame).columns >= 4 and bins.size <= 4 {
      cell.rows > 0
        and cell.columns > 0
        and row + cell.rows <= (old frame).rows
        and column + cell.columns <= (old frame).columns
        and every Frame.put_frame(_, left, top, other) returned _ {
          top + other.rows <= row or left + other.columns <= column
        }
    }
  }

  name_rows = max(frame.rows / (if bins.size <= 2 { 3 } else { 4 }), 1)
  name_room = Room { columns: max(frame.columns - margin, 1), rows: name_rows }
  capitals = menu.with_small_mus(menu.capitals(name), name)
  heading = Entry {
    large: capitals,
    spelled: Wrapped.of_name(name, Unbroken.in_shift(order), name_room),
  }

  name_scale = largest_scale([heading.large], frame.columns - margin, name_rows)
  used = draw_entry(edit frame, name_rows, heading, name_scale, name_style)

  // A short terminal has no blank row below the name.
  top = if frame.rows - used > bins.size { used + 1 } else { used }
  grid = Grid(bins.size, frame.columns, max(frame.rows - top, 1))

  // A bin keeps its accents, since aisle Å isn't aisle A.
  large = bins.map(bin => bin.upper_ascii())
  scale = largest_scale(large, grid.columns - margin, grid.rows)

  // Large letters leave a row, and that's enough for any bin that they can show.
  room = Room { columns: max(grid.columns - margin, 1), rows: grid.rows }
  page = locations.fit(bins.map(bin => Text(bin)), room)
  for index, spelled in page {
    // The bins that have been drawn are at the grid's earlier corners.
    invariant every Frame.put_frame(_, left, upper, other) returned _ {
      other.rows == grid.rows
        and other.columns == grid.columns
        and any corner in grid.corners[..index] { left == corner.0 and upper == top + corner.1 }
    }

    var cell = Frame.new((grid.columns, grid.rows))
    _ = draw_entry(edit cell, grid.rows, Entry { large: large[index], spelled }, scale, bin_style)
    (column, row) = grid.corners[index]
    frame.put_frame(column, top + row, cell)
  }
}

// The room that each bin has, and the column and row at which each begins.
data Grid { columns: Size, rows: Size, corners: List<(Size, Size)> }

// Puts the bins one above another, or side by side if there are too few rows for that.
fn Grid.new(count: Size, columns: Size, rows: Size) -> Grid {
  require count > 0, rows > 0

  claim result.corners.size == count and 0 < result.rows <= rows and result.columns <= columns
  claim if count <= 4 <= columns { result.columns > 0 }
  claim every corner in result.corners {
    corner.0 + result.columns <= columns and corner.1 + result.rows <= rows
  }

  claim every j, later in result.corners {
    every earlier in result.corners[..j] {
      earlier.1 + result.rows <= later.1 or earlier.0 + result.columns <= later.0
    }
  }

  across = count.ceil_div(rows)
  width = columns / across
  height = rows / count.ceil_div(across)
  corners = List.filled_by(count, i => (Size(i % across * width), Size(i / across * height)))
  Grid { columns: width, rows: height, corners }
}

// Returns the largest scale at which each text fits, with a row to spare below it.
fn largest_scale(texts: [Text], columns: Int, rows: Size) -> Scale? {
  claim if result is some(scale) { font.height(scale) < rows }

  for scale in reverse 1..=rows {
    if font.height(scale) >= rows { continue }
    if texts.all(text => font.width(text, scale) <= columns) { return scale }
  }

  none
}

// Draws in at most the first `rows` rows, and returns how many it used.
fn draw_entry(edit frame: Frame, rows: Size, entry: Entry, scale: Scale?, style: Style) -> Int {
  claim frame.rows == (old frame).rows and frame.columns == (old frame).columns
  claim if scale is none or font.height(scale else 1) < rows { 0 <= result <= rows }

  var used = 0
  if scale is some(large) {
    font.draw(edit frame, margin, 0, [entry.large], large, style)
    used = font.height(large)
  }

  for line in entry.spelled.lines {
    if used == rows {
      frame.put(frame.columns - 1, used - 1, "…", style)
      break
    }

    frame.put(margin, used, line, style)
    used += 1
  }

  used
}
