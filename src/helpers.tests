// What the tests of several modules share.
import ./description
import ./frame { Cell, Frame }
import ./screen { Screen, cursor_at }
import ./terminal { Terminal }

// Makes a frame from rows with slashes between them. Capitals are red.
pub fn picture(rows: Str) -> Frame {
  lines = rows.split('/').list()
  cells = lines.join("")
    .char_list()
    .map(char => Cell(char, if char is 'A'..='Z' { :red } else { :default }))
  Frame { width: lines[0].char_count(), height: lines.size, cells }
}

// Makes a terminal of a frame's size, from lines with "; " between them.
pub fn terminal_for(shown: Frame, lines: Str) -> Terminal {
  description.parse("size {shown.width} {shown.height}\nbaud 300\n{lines.replace("; ", "\n")}")
}

// Returns a screen that shows a frame, with the cursor at the top left.
pub fn showing(described: Terminal, shown: Frame) -> Screen {
  cells: List<Cell?> = shown.cells.map(cell => some(cell))
  Screen { ..Screen(described), cells, cursor: cursor_at(0, 0), pen: :default }
}

pub fn readable(bytes: [u8]) -> Text { bytes.utf8_lossy().replace("\u{1b}", "^") }
