// Draws large letters out of block characters. A cell of the terminal is two pixels, one above the
// other, which makes a pixel about square.
import unicode
import extra/tui { Frame, Style }

// How many times enlarged the letters are.
pub type Scale = Int where it >= 1

const glyph_height = 5

// Returns how many rows that many lines of letters take.
pub fn height(scale: Scale, lines: Size = 1) -> Int {
  (lines - 1) * line_pitch(scale) + (glyph_height * scale).ceil_div(2)
}

// Returns how many rows it is from one line of letters to the next.
fn line_pitch(scale: Scale) -> Int { (glyph_height + 1) * scale / 2 }

// Returns how many columns the text takes.
pub fn width(text: Str, scale: Scale) -> Int {
  var columns = 0
  for letter in unicode.graphemes(text) {
    if columns > 0 { columns += scale }
    columns += if glyph(letter) is some(pixels) {
      pixels[0].size * scale
    } else {
      unicode.display_width(letter)
    }
  }

  columns
}

pub fn draw(edit frame: Frame, column: Int, row: Int, lines: [Text], scale: Scale, style: Style) {
  for index, line in lines {
    for offset, blocks in render(line, scale) {
      frame.put(column, row + index * line_pitch(scale) + offset, blocks, style)
    }
  }
}

// Returns the rows to print. A letter that the font lacks is shown at its ordinary size.
pub fn render(text: Str, scale: Scale) -> List<Text> {
  var rows = List.filled(height(scale), Text())
  for letter in unicode.graphemes(text) {
    for index, edit row in rows {
      if not row.is_empty() { row.add(" ".repeat(scale)) }
      if glyph(letter) is some(pixels) {
        row.add(blocks(pixels, index, scale))
      } else if index == height(scale) / 2 {
        row.add(letter)
      } else {
        row.add(" ".repeat(unicode.display_width(letter)))
      }
    }
  }

  rows
}

fn blocks(pixels: [Str], row: Size, scale: Scale) -> Text {
  var cells = ""
  for x in 0..pixels[0].size {
    is_upper_lit = is_lit(pixels, x, 2 * row / scale)
    is_lower_lit = is_lit(pixels, x, (2 * row + 1) / scale)
    cells.add(block(is_upper_lit, is_lower_lit).repeat(scale))
  }

  cells
}

// At an odd scale, the lower half of the last row is below the letter.
fn is_lit(pixels: [Str], x: Size, y: Size) -> Bool { y < glyph_height and pixels[y][x] == '#' }

table block(is_upper_lit: Bool, is_lower_lit: Bool) -> Str {
  true  | true  => "█"
  true  | false => "▀"
  false | true  => "▄"
  false | false => " "
}

// Returns the letter's rows of pixels, if the font has it.
fn glyph(letter: Str) -> List<Str>? {
  [char] = letter.char_list() else return none
  (try pattern(char)).split(' ').list()
}

// Digits are square and letters are rounded, which tells 0 from O, 5 from S and 8 from B.
table pattern(char: Char) -> Str? {
  'A'  => ".#. #.# ### #.# #.#"
  'B'  => "##. #.# ##. #.# ##."
  'C'  => ".## #.. #.. #.. .##"
  'D'  => "##. #.# #.# #.# ##."
  'E'  => "### #.. ##. #.. ###"
  'F'  => "### #.. ##. #.. #.."
  'G'  => ".### #... #.## #..# .##."
  'H'  => "#.# #.# ### #.# #.#"
  'I'  => "### .#. .#. .#. ###"
  'J'  => "..# ..# ..# #.# .#."
  'K'  => "#..# #.#. ##.. #.#. #..#"
  'L'  => "#.. #.. #.. #.. ###"
  'M'  => "#...# ##.## #.#.# #...# #...#"
  'N'  => "#..# ##.# #.## #..# #..#"
  'O'  => ".##. #..# #..# #..# .##."
  'P'  => "##. #.# ##. #.. #.."
  'Q'  => ".##. #..# #..# #.#. .#.#"
  'R'  => "##. #.# ##. #.# #.#"
  'S'  => ".## #.. .#. ..# ##."
  'T'  => "### .#. .#. .#. .#."
  'U'  => "#.# #.# #.# #.# ###"
  'V'  => "#...# #...# .#.#. .#.#. ..#.."
  'W'  => "#...# #...# #.#.# ##.## #...#"
  'X'  => "#.# #.# .#. #.# #.#"
  'Y'  => "#.# #.# .#. .#. .#."
  'Z'  => "### ..# .#. #.. ###"
  '0'  => "### #.# #.# #.# ###"
  '1'  => ".#. ##. .#. .#. ###"
  '2'  => "### ..# ### #.. ###"
  '3'  => "### ..# .## ..# ###"
  '4'  => "#.# #.# ### ..# ..#"
  '5'  => "### #.. ### ..# ###"
  '6'  => "### #.. ### #.# ###"
  '7'  => "### ..# ..# ..# ..#"
  '8'  => "### #.# ### #.# ###"
  '9'  => "### #.# ### ..# ###"
  ' '  => ".. .. .. .. .."
  '-'  => ".. .. ## .. .."
  '.'  => ". . . . #"
  ','  => ".. .. .. .# #."
  ':'  => ". # . # ."
  '/'  => "..# ..# .#. #.. #.."
  '+'  => "... .#. ### .#. ..."
  '='  => "... ### ... ### ..."
  '_'  => "... ... ... ... ###"
  '('  => ".# #. #. #. .#"
  ')'  => "#. .# .# .# #."
  '\'' => "# # . . ."
  '"'  => "#.# #.# ... ... ..."
  '!'  => "# # # . #"
  '?'  => "##. ..# .#. ... .#."
  '*'  => "#.# .#. #.# ... ..."
  '#'  => ".#.#. ##### .#.#. ##### .#.#."
  '%'  => "#.# ..# .#. #.. #.#"
  '&'  => ".#.. #.#. .#.. #.#. .#.#"
  '…'  => "..... ..... ..... ..... #.#.#"
  '→'  => "..#.. ...#. ##### ...#. ..#.."
  '■'  => "... ### ### ### ..."
  else => none
}
