// A plain ANSI terminal, written apart from the compiler's own model so that it can judge it. It
// knows its commands by their bytes, and uses no templates.
import ./frame { Color, Frame }
import ./terminal { Margin }

// Every command that it knows, as a terminal's file declares it.
pub const commands = [
  `home \e[H`,
  `goto \e[{row};{column}H`,
  `goto_row \e[{row}d`,
  `goto_column \e[{column}G`,
  `carriage_return \r`,
  `up \e[A`,
  `up \e[{count}A`,
  `down \e[B`,
  `down \e[{count}B`,
  `right \e[C`,
  `right \e[{count}C`,
  `left \b`,
  `left \e[{count}D`,
  `linefeed \n`,
  `newline \eE`,
  `reverse_linefeed \eM`,
  `clear \x0c`,
  `erase_all \e[2J`,
  `erase_below \e[J`,
  `erase_right \e[K`,
  `erase_left \e[1K`,
  `erase_chars \e[{count}X`,
  `scroll_up \e[S`,
  `scroll_up \e[{count}S`,
  `scroll_down \e[T`,
  `scroll_down \e[{count}T`,
  `insert_lines \e[L`,
  `insert_lines \e[{count}L`,
  `delete_lines \e[M`,
  `delete_lines \e[{count}M`,
  `insert_chars \e[@`,
  `insert_chars \e[{count}@`,
  `delete_chars \e[P`,
  `delete_chars \e[{count}P`,
  `repeat \e[{count}b`,
]

pub const colors = [`color default \e[m`, `color red \e[31m`, `color blue \e[34m`]

type Mark = (Char, Color)

const space: Mark = (' ', :default)

pub type Emulator {
  width: Int,
  margin: Margin,
  rows: List<List<Mark>>,
  row: Int,
  column: Int,
  is_past_end: Bool = false,
  pub readonly pen: Color,
  last: Char = '?',
  lengths: Map<Text, Int>,  // The commands that it has, and the bytes that each keeps it busy for.
  pub readonly used: Set<Text> = Set(),  // The commands that it's been sent, as they're declared.
}

// It starts full of junk, with the cursor in the middle.
pub fn Emulator.new(
  width: Int,
  height: Int,
  margin: Margin,
  pen: Color,
  lengths: Map<Text, Int>,
) -> Emulator {
  rows = List.filled(height, List<Mark>.filled(width, ('?', pen)))
  Emulator { width, margin, rows, row: height / 2, column: width / 2, pen, lengths }
}

pub fn Emulator.shows(self, picture: Frame) -> Bool {
  marks: List<Mark> = picture.cells.map(cell => (cell.glyph, cell.color))
  @rows.flatten() == marks
}

pub fn Emulator.has_same_cells(self, other: Emulator) -> Bool { @rows == other.rows }

pub fn Emulator.is_at(self, row: Int, column: Int) -> Bool {
  @row == row and @column == column and not @is_past_end
}

pub fn Emulator.receive(edit self, bytes: [u8]) {
  var rest = bytes.utf8() else panic("it isn't UTF-8")
  while rest.bytes.decode_char(0) is some((char, size)) {
    if rest.starts_with("\u{1b}[") {
      end = rest.skip(2, ascii_set("0123456789;"))
      numbers = rest[2..end].split(';').filter_map(digits => digits.to_int())
      declared = declaration(rest[..=end], Char(rest[end]), numbers.size)
      @expect_padding(declared, rest, end + 1)
      @obey(declared, numbers)
      rest = rest[end + 1..]
    } else if char >= ' ' {
      @print(char)
      rest = rest[size..]
    } else if char == '\u{0}' {
      rest = rest[1..]
    } else {
      end = if char == '\u{1b}' { 2 } else { 1 }
      declared = declaration(rest[..end], '?', 0)
      @expect_padding(declared, rest, end)
      @obey(declared, [])
      rest = rest[end..]
    }
  }
}

// The command is the first `size` bytes of `sent`.
fn Emulator.expect_padding(self, declared: Str, sent: Str, size: Int) {
  expect @lengths.get(declared) is some(length) and sent.skip(size, "\u{0}") >= length
}

fn declaration(sent: Str, letter: Char, number_count: Int) -> Text {
  spelling: Text = match (letter, number_count) {
    ('H', 2) => `\e[{row};{column}H`
    ('d', 1) => `\e[{row}d`
    ('G', 1) => `\e[{column}G`
    (_, 1) if letter is not 'm' | 'J' | 'K' => "\\e[\{count}{letter}"
    else => sent
      .replace("\u{1b}", `\e`)
      .replace("\r", `\r`)
      .replace("\n", `\n`)
      .replace("\u{8}", `\b`)
      .replace("\u{c}", `\x0c`)
  }

  commands.first_where(line => line.ends_with(" {spelling}"))
    else colors.first_where(line => line.ends_with(" {spelling}"))
    else panic("an unknown command")
}

fn Emulator.obey(edit self, declared: Str, numbers: [Int]) {
  @used.add(declared)
  count = numbers.first() else 1
  match declared.words().list() {
    ["color", name, _] => @pen = Color.from_name(name) else panic("it's a color")
    ["goto", _] => @jump(numbers[0] - 1, numbers[1] - 1)
    ["goto_row", _] => @jump(count - 1, @column)
    ["goto_column", _] => @jump(@row, count - 1)
    ["erase_chars", _] => @rows[@row][@column..@column + count].fill(space)
    [name, _] => for _ in 0..count { @obey_once(name) }
    else => panic("an unknown command")
  }
}

fn Emulator.obey_once(edit self, name: Str) {
  match name {
    "home" => @jump(0, 0)
    "carriage_return" => @jump(@row, 0)
    "up" => @jump(@row - 1, @column)
    "down" => @jump(@row + 1, @column)
    "right" => @jump(@row, @column + 1)
    "left" => @jump(@row, @column - 1)
    "linefeed" => @next_row(@column)
    "newline" => @next_row(0)
    "reverse_linefeed" => if @row == 0 { @insert_line(0) } else { @jump(@row - 1, @column) }
    "clear" => {
      @obey_once("erase_all")
      @jump(0, 0)
    }
    "erase_all" => for edit cells in @rows { cells.fill(space) }
    "erase_below" => {
      @obey_once("erase_right")
      for below in @row + 1..@rows.size { @rows[below].fill(space) }
    }
    "erase_right" => @rows[@row][@column..].fill(space)
    "erase_left" => @rows[@row][..=@column].fill(space)
    "scroll_up" => @delete_line(0)
    "scroll_down" => @insert_line(0)
    "insert_lines" => @insert_line(@row)
    "delete_lines" => @delete_line(@row)
    "insert_chars" => {
      @rows[@row].insert(@column, space)
      @rows[@row].pop()
    }
    "delete_chars" => {
      @rows[@row].remove(@column)
      @rows[@row].push(space)
    }
    "repeat" => @print(@last)
    else => panic("an unknown command")
  }
}

fn Emulator.print(edit self, char: Char) {
  if @is_past_end { @next_row(0) }
  @rows[@row][@column] = if char == ' ' { space } else { (char, @pen) }
  @last = char
  if @column < @width - 1 {
    @column += 1
  } else if @margin == :wrap {
    @next_row(0)
  } else {
    @is_past_end = @margin == :deferred
  }
}

fn Emulator.jump(edit self, row: Int, column: Int) {
  expect 0 <= row < @rows.size and 0 <= column < @width
  (@row, @column, @is_past_end) = (row, column, false)
}

fn Emulator.next_row(edit self, column: Int) {
  if @row == @rows.size - 1 { @delete_line(0) } else { @row += 1 }
  @jump(@row, column)
}

fn Emulator.insert_line(edit self, row: Int) {
  @rows.insert(row, List.filled(@width, space))
  @rows.pop()
}

fn Emulator.delete_line(edit self, row: Int) {
  @rows.remove(row)
  @rows.push(List.filled(@width, space))
}
