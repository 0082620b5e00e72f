// What a terminal shows as it's sent a stream. Where real terminals differ, as when the cursor is
// moved off the edge, the result is undefined, so that no stream can rely on it.
import ./frame { Cell, Color, Frame, Glyph, Side, blank }
import ./terminal { Command, Margin, Op, Terminal }

pub data Spot { row: Int, column: Int }

pub type Cursor =
  | unknown
  | in_row(Int)  // Its column is unknown.
  | at(Spot)
  | past_end(row: Int)  // It's waiting at a deferred margin.

// A cell or the pen is none while it still holds whatever came before the stream. So is a cell that
// terminals differ on.
pub data Screen {
  width: Side,
  height: Side,
  margin: Margin,
  cells: List<Cell?>,
  cursor: Cursor,
  pen: Color?,
  repeatable: Glyph?,
} where cells.size == width * height

pub data Undefined {}

pub fn Screen.new(described: Terminal) -> Screen {
  claim (result.width, result.height, result.margin)
    == (described.width, described.height, described.margin)

  // Nothing is known of what came before, unless the terminal has only one color to write in.
  claim result.cursor == :unknown and result.repeatable is none
  claim every cell in result.cells { cell is none }
  claim if any form in described.forms { form.action == :color } { result.pen is none }

  Screen {
    width: described.width,
    height: described.height,
    margin: described.margin,
    cells: List<Cell?>.filled(described.width * described.height, none),
    cursor: :unknown,
    pen: if described.has(:color) { none } else { Color.default },
    repeatable: none,
  }
}

pub fn cursor_at(row: Int, column: Int) -> Cursor { :at(Spot { row, column }) }

// Returns where the next character would go.
pub fn Cursor.next_spot(self) -> Spot? {
  match self {
    :unknown | :in_row(_) => none
    :at(spot) => spot
    :past_end(row) => Spot { row: row + 1, column: 0 }
  }
}

// Returns the cursor's row on a screen of this height, if that's known.
pub fn Cursor.row(self, height: Side) -> Int? {
  match self {
    :unknown => if height == 1 { 0 } else { none }
    :in_row(row) | :past_end(row) => row
    :at(spot) => spot.row
  }
}

pub fn Screen.row(self, row: Int) -> [Cell?] { @cells[row * @width..(row + 1) * @width] }
pub fn Screen.index(self, spot: Spot) -> Int { spot.row * @width + spot.column }

pub fn Screen.spot(self, index: Int) -> Spot {
  Spot { row: index / @width, column: index % @width }
}

pub fn Screen.shows(self, picture: Frame) -> Bool {
  claim result
    == (@width == picture.width
      and @height == picture.height
      and every index in 0..@cells.size { @cells[index] == picture.cells[index] })

  if @width != picture.width or @height != picture.height { return false }
  for index, cell in picture.cells {
    if @cells[index] != cell { return false }
  }

  true
}

// Returns the screen after it's been sent these bytes. Returns none if they hold anything that the
// terminal doesn't declare, or whose result is undefined.
pub fn Screen.played(self, described: Terminal, bytes: [u8]) -> Screen? {
  claim if result is not none { @playback(described, bytes) == result }

  var after = self, at = 0
  while at < bytes.size {
    invariant after.playback(described, bytes[at..]) == @playback(described, bytes)

    (op, size) = try described.read(bytes[at..])
    after.apply(op) catch _ { return none }
    at += size
  }

  after
}

// What `played` gives, for a stream of any length.
pub spec fn Screen.playback(self, described: Terminal, bytes: [u8]) -> Screen? {
  decreases bytes.size

  if bytes.is_empty() { return self }
  (op, size) = try described.reading(bytes)
  (try @applied(op)).playback(described, bytes[size..])
}

// Bytes that are joined play back as they would one after the other.
pub proof fn playback_joins(before: Screen, described: Terminal, first: [u8], second: [u8]) {
  decreases first.size
  claim if before.playback(described, first) is some(between) {
    before.playback(described, first + second) == between.playback(described, second)
  }

  if described.reading(first) is some((op, size)) and before.applied(op) is some(next) {
    terminal.reading_is_final(described, first, second)
    playback_joins(next, described, first[size..], second)
  }
}

fn Screen.applied(self, op: Op) -> Screen? {
  var after = self
  after.apply(op) catch _ { return none }
  after
}

pub fn Screen.apply(edit self, op: Op) {
  match op {
    :print(glyph) => @print(glyph)
    :command(command) => {
      if command.arguments.count < 1 { fail Undefined {} }
      @obey(command)
      if command.action != :fill { @repeatable = none }
    }
  }
}

// Returns where the cursor is after a character is written at `spot`. The row below the last
// stands for a scroll.
pub fn Screen.cursor_after(self, spot: Spot) -> Cursor {
  if spot.column + 1 < @width { return cursor_at(spot.row, spot.column + 1) }
  match @margin {
    :stay => :at(spot)
    :wrap => cursor_at(spot.row + 1, 0)
    :deferred => :past_end(spot.row)
  }
}

fn Screen.print(edit self, glyph: Glyph) {
  pen = @pen else fail Undefined {}
  if @cursor is :past_end(row) { @start_row(row + 1) }

  spot = @here()
  @cells[@index(spot)] = Cell(glyph, pen)
  @cursor = @cursor_after(spot)
  if @cursor is :at(next) { @feed(next.row) }
  @repeatable = if spot.column + 1 < @width { glyph } else { none }
}

fn Screen.obey(edit self, command: Command) {
  count = command.arguments.count
  match command.action {
    :home => @jump(0, 0)
    :goto => @jump(command.arguments.row, command.arguments.column)
    :goto_row => @jump_to_row(command.arguments.row)
    :goto_column => @jump(@current_row(), command.arguments.column)
    :carriage_return => @jump(@current_row(), 0)
    :up => @jump_to_row(@row_to_leave() - count)
    :down => @jump_to_row(@row_to_leave() + count)
    :left => @jump(@here().row, @here().column - count)
    :right => @jump(@here().row, @here().column + count)
    :linefeed => @feed(@row_to_leave() + count)
    :newline => @start_row(@current_row() + count)
    :reverse_linefeed => @feed(@row_to_leave() - count)
    :clear => {
      @cells.fill(blank)
      @jump(0, 0)
    }
    :erase_all => {
      @cells.fill(blank)
      if @cursor is :past_end(row) { @cursor = :in_row(row) }
    }
    :erase_below => @erase(@index(@here()), @cells.size)
    :erase_right => @erase(@index(@here()), @row_end())
    :erase_left => @erase(@row_end() - @width, @index(@here()) + 1)
    :erase_chars => @erase(@index(@here()), @end_of_run(count))
    :scroll_up | :scroll_down => {
      _ = @here()
      @scroll(0, if command.action == :scroll_up { -count } else { count })
    }
    :insert_lines | :delete_lines => {
      // Some terminals also move the cursor to the first column.
      if @here().column != 0 { fail Undefined {} }
      @scroll(@here().row, if command.action == :delete_lines { -count } else { count })
    }
    :insert_chars => @insert_blanks(count)
    :delete_chars => @shift(@index(@here()), @row_end(), -count)
    :repeat => {
      _ = @end_of_run(count)
      glyph = @repeatable else fail Undefined {}
      for _ in 0..count { @print(glyph) }
    }
    :color => @pen = command.color
    :fill => {}
  }
}

fn Screen.here(self) -> Spot {
  :at(spot) = @cursor else fail Undefined {}
  spot
}

fn Screen.current_row(self) -> Int { @cursor.row(@height) else fail Undefined {} }

// Terminals differ on a move up or down from past the end.
fn Screen.row_to_leave(self) -> Int {
  if @cursor is :past_end(_) { fail Undefined {} }
  @current_row()
}

fn Screen.row_end(self) -> Int { (@here().row + 1) * @width }

// Returns the end of `count` cells from the cursor, which have to be in one row.
fn Screen.end_of_run(self, count: Int) -> Int {
  if @here().column + count > @width { fail Undefined {} }
  @index(@here()) + count
}

fn Screen.jump(edit self, row: Int, column: Int) {
  if not (0 <= row < @height and 0 <= column < @width) { fail Undefined {} }
  @cursor = cursor_at(row, column)
}

fn Screen.jump_to_row(edit self, row: Int) {
  if not (0 <= row < @height) { fail Undefined {} }
  @cursor = if @cursor is :at(spot) { cursor_at(row, spot.column) } else { :in_row(row) }
}

// Moves to a row, and scrolls it into view if it's above or below the screen.
fn Screen.feed(edit self, row: Int) {
  visible_row = row.clamp(0, @height - 1)
  if visible_row != row { @scroll(0, visible_row - row) }
  @jump_to_row(visible_row)
}

fn Screen.start_row(edit self, row: Int) {
  @feed(row)
  @jump(@current_row(), 0)
}

fn Screen.erase(edit self, start: Int, end: Int) { @cells[start..end].fill(blank) }

// Moves the rows from `top` to the bottom, down if `distance` is positive and otherwise up.
fn Screen.scroll(edit self, top: Int, distance: Int) {
  @shift(top * @width, @cells.size, distance * @width)
}

// tmux blanks only the cells whose characters are still in the row afterward. So if more than half
// of the rest of the row is pushed out, the end of the gap may keep what it had.
fn Screen.insert_blanks(edit self, count: Int) {
  (start, gap_end, row_end) = (@index(@here()), @end_of_run(count), @row_end())
  var doubtful = List<Int>()
  for index in row_end - count..gap_end {
    if @cells[index] != blank { doubtful.push(index) }
  }

  @shift(start, row_end, count)
  for index in doubtful { @cells[index] = none }
}

// Moves the cells inside a range. Those that leave it are lost, and blanks take their place.
fn Screen.shift(edit self, start: Int, end: Int, distance: Int) {
  lost = distance.abs()
  if lost > end - start { fail Undefined {} }
  if distance > 0 {
    @cells.copy_items(start, start + lost, end - start - lost)
    @erase(start, start + lost)
  } else {
    @cells.copy_items(start + lost, start, end - start - lost)
    @erase(end - lost, end)
  }
}
