// Frames, and the cells that they're made of.

// The most rows or columns that a banner or a screen may have.
pub const max_side = 1000

pub type Side = Int where 1 <= it <= max_side

// A character that a terminal shows and doesn't act on. Text reaches a stream only as Glyphs.
pub type Glyph = Char where 0x20 <= Int(it) < 0x7f or Int(it) >= 0xa0

pub type Color =
  | default
  | black
  | red
  | green
  | yellow
  | blue
  | magenta
  | cyan
  | white
  | bright_black
  | bright_red
  | bright_green
  | bright_yellow
  | bright_blue
  | bright_magenta
  | bright_cyan
  | bright_white

// A space looks the same in any color, so it has none. Cells that look alike are then equal.
pub data Cell { glyph: Glyph, color: Color } where glyph != ' ' or color == :default

pub const blank = Cell { glyph: ' ', color: :default }

pub fn Cell.new(glyph: Glyph, color: Color) -> Cell {
  if glyph == ' ' { blank } else { Cell { glyph, color } }
}

// The cells are in reading order.
pub data Frame { width: Side, height: Side, cells: List<Cell> } where cells.size == width * height

pub fn Frame.empty(width: Side, height: Side) -> Frame {
  Frame { width, height, cells: List.filled(width * height, blank) }
}

pub fn Frame.row(self, row: Int) -> [Cell] { @cells[row * @width..(row + 1) * @width] }

pub spec fn Frame.cell(self, row: Int, column: Int) -> Cell {
  require 0 <= row < @height, 0 <= column < @width

  @cells[row * @width + column]
}

// Returns a larger frame that has this one in its top left corner, and is otherwise blank.
pub fn Frame.padded(self, width: Side, height: Side) -> Frame {
  require @width <= width, @height <= height
  claim result.width == width and result.height == height
  claim every row in 0..height {
    every column in 0..width {
      result.cells[row * width + column]
        == if row < @height and column < @width { @cells[row * @width + column] } else { blank }
    }
  }

  cells = List.filled_by(width * height, index => {
    (row, column) = (index / width, index % width)
    if row < @height and column < @width { @cells[row * @width + column] } else { blank }
  })

  Frame { width, height, cells }
}

// Returns the frame's characters, with a bar on each side of each row.
pub fn Frame.sketch(self) -> Text {
  var sketch = ""
  for row in 0..@height {
    sketch.push('|')
    for cell in @row(row) { sketch.push_char(cell.glyph) }
    sketch.add("|\n")
  }

  sketch
}
