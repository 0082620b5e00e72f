// A terminal's abilities, and the bytes that each one takes.
import ./frame { Color, Glyph, Side }
import ./template { Arguments, Template }

// What a command has to be told. `rows` and `columns` are counts.
pub type Operands = nothing | rows | columns | row | column | position

// README.md says what each of these does.
pub table Action   | operands: Operands {
  home             | :nothing
  goto             | :position
  goto_row         | :row
  goto_column      | :column
  carriage_return  | :nothing
  up               | :rows
  down             | :rows
  left             | :columns
  right            | :columns
  linefeed         | :rows
  newline          | :rows
  reverse_linefeed | :rows
  clear            | :nothing
  erase_all        | :nothing
  erase_below      | :nothing
  erase_right      | :nothing
  erase_left       | :nothing
  erase_chars      | :columns
  scroll_up        | :rows
  scroll_down      | :rows
  insert_lines     | :rows
  delete_lines     | :rows
  insert_chars     | :columns
  delete_chars     | :columns
  repeat           | :columns
  color            | :nothing
  fill             | :nothing
}

// One thing that a terminal is told to do.
pub type Op = print(Glyph) | command(Command)
pub data Command { action: Action, arguments: Arguments = Arguments {}, color: Color = :default }

// One line of a terminal's file: a way to spell an action. If the action takes a count and the
// template has no field for it, the form is sent that many times.
pub data Form {
  action: Action,
  color: Color,
  template: Template,
  has_count: Bool,
  min_length: Size,
}

// What the cursor does after a character is written in the last column.
pub type Margin =
  | stay      // It stays there.
  | wrap      // It goes to the next row at once, which scrolls the screen in the last row.
  | deferred  // It goes to the next row only if another character follows.

pub type Charset = ascii | utf8

// Returns true if the byte begins a command, and not a character.
pub fn Charset.is_control(self, byte: u8) -> Bool {
  byte < 0x20 or byte == 0x7f or (byte > 0x7f and self == :ascii)
}

pub const max_baud = 1_000_000_000

pub type Baud = Int where 1 <= it <= max_baud

pub data Terminal {
  width: Side,
  height: Side,
  baud: Baud,
  margin: Margin,
  charset: Charset,
  forms: List<Form>,
  forms_by_action: List<List<Form>>,  // The search uses these, but bytes are read by `forms`.
}

// Groups forms for the search, which prices commands far too often to look through them all.
pub fn by_action(forms: [Form]) -> List<List<Form>> {
  Action.all.map(action => forms.filter(form => form.action == action))
}

pub fn plain(action: Action) -> Op { :command(Command { action }) }

pub fn counted(action: Action, count: Int) -> Op {
  :command(Command { action, arguments: Arguments { count } })
}

pub fn addressed(action: Action, row: Int, column: Int) -> Op {
  :command(Command { action, arguments: Arguments { row, column } })
}

pub fn colored(color: Color) -> Op { :command(Command { action: :color, color }) }

pub fn Form.does(self, command: Command) -> Bool {
  @action == command.action and @color == command.color
}

fn Form.times(self, command: Command) -> Int {
  if @has_count { 1 } else { command.arguments.count }
}

fn Form.cost(self, command: Command) -> Int {
  max(@template.length(command.arguments), @min_length) * @times(command)
}

pub fn Terminal.has(self, action: Action) -> Bool { @forms.any(form => form.action == action) }

pub fn Terminal.has_color(self, color: Color) -> Bool {
  color == :default or @forms.any(form => form.color == color)
}

pub fn Terminal.shows(self, glyph: Glyph) -> Bool { @charset == :utf8 or Int(glyph) < 0x80 }

// Returns the byte that the terminal ignores.
pub fn Terminal.filler(self) -> u8? {
  claim if result is some(byte) {
    any form in @forms { form.action == :fill and form.template.first_byte() == byte }
  }

  form = try @forms.first_where(each_form => each_form.action == :fill)
  form.template.first_byte()
}

// Returns the form's position among those for its action, and its cost.
fn Terminal.cheapest_form(self, command: Command) -> (Size, Int)? {
  var best: (Size, Int)? = none
  for index, form in @forms_by_action[Int(command.action)] {
    if not form.does(command) { continue }

    cost = form.cost(command)
    if best is some((_, least)) and least <= cost { continue }
    best = (index, cost)
  }

  best
}

// Returns the number of bytes that `spell` gives, or none if the terminal can't do this.
pub fn Terminal.cost(self, op: Op) -> Int? {
  match op {
    :print(glyph) => if @shows(glyph) { glyph.utf8_size() } else { none }
    :command(command) => (try @cheapest_form(command)).1
  }
}

pub fn Terminal.spell(self, ops: [Op]) -> List<u8> {
  var bytes = List<u8>()
  for op in ops {
    match op {
      :print(glyph) => bytes.extend("{glyph}")
      :command(command) => bytes.append(@spell_command(command))
    }
  }

  bytes
}

fn Terminal.spell_command(self, command: Command) -> List<u8> {
  (index, _) = @cheapest_form(command) else panic("only commands that have a cost are chosen")
  form = @forms_by_action[Int(command.action)][index]
  var bytes = form.template.spell(command.arguments)
  if bytes.size < form.min_length {
    bytes.grow_to(form.min_length, @filler() else panic("a `length` needs a `fill`"))
  }

  bytes.repeat(form.times(command))
}

// Returns what the terminal takes the first bytes to mean, and how many those are. A slow command
// takes in its padding, since the terminal would lose anything else that came while it was busy.
pub fn Terminal.read(self, bytes: [u8]) -> (Op, Size)? {
  claim if result is some((op, size)) { size <= bytes.size and @is_spelled(op, bytes[..size]) }
  claim if result is some((op, size)) { @reading(bytes) is some(found) and found == (op, size) }

  if not @charset.is_control(try bytes.first()) {
    (char, size) = try bytes.decode_char(0)
    return (:print(try Glyph.of(char)), size)
  }

  for index, form in @forms {
    invariant @command_reading(index, bytes) == @command_reading(0, bytes)

    (arguments, size) = form.template.read(bytes) catch miss {
      if miss == :different { continue }
      return none
    }

    end = max(size, form.min_length)
    if end == 0 or end > bytes.size or not @is_padding(bytes[size..end]) { return none }
    return (:command(Command { action: form.action, arguments, color: form.color }), end)
  }

  none
}

// What `read` gives, for bytes of any length.
pub spec fn Terminal.reading(self, bytes: [u8]) -> (Op, Int)? {
  claim if result is some((op, size)) { 0 < size <= bytes.size and @is_spelled(op, bytes[..size]) }

  if @charset.is_control(try bytes.first()) { return @command_reading(0, bytes) }
  if not utf8_whole(bytes, 0) { return none }

  size = utf8_width(bytes[0])
  (:print(try first_glyph(bytes[..size])), size)
}

// Tries the forms from `index` on.
spec fn Terminal.command_reading(self, index: Int, bytes: [u8]) -> (Op, Int)? {
  decreases @forms.size - index
  claim if result is some((op, size)) { 0 < size <= bytes.size and @is_spelled(op, bytes[..size]) }

  form = try @forms.get(index)
  (arguments, size) = form.template.reading(bytes) catch miss {
    return if miss == :different { @command_reading(index + 1, bytes) } else { none }
  }

  end = max(size, form.min_length)
  if end == 0 or end > bytes.size or any at in size..end { @filler() != bytes[at] } { return none }
  (:command(Command { action: form.action, arguments, color: form.color }), end)
}

// The bytes are a character that the terminal shows, or a declared command with all its padding.
spec fn Terminal.is_spelled(self, op: Op, bytes: [u8]) -> Bool {
  match op {
    :print(glyph) => @shows(glyph) and utf8_chars(bytes) == [Int(glyph)]
    :command(command) => any form in @forms {
      spelling = form.template.spelling(command.arguments)
      form.does(command)
        and bytes.size == max(spelling.size, form.min_length)
        and bytes[..spelling.size] == spelling
        and every at in spelling.size..bytes.size { @filler() == bytes[at] }
    }
  }
}

// What comes after a character or a command doesn't change how it's read.
pub proof fn reading_is_final(described: Terminal, bytes: [u8], more: [u8]) {
  require described.reading(bytes) is not none
  claim described.reading(bytes + more) == described.reading(bytes)

  if described.charset.is_control(bytes[0]) { command_is_final(described, 0, bytes, more) }
}

proof fn command_is_final(described: Terminal, index: Int, bytes: [u8], more: [u8]) {
  require described.command_reading(index, bytes) is not none
  decreases described.forms.size - index
  claim described.command_reading(index, bytes + more) == described.command_reading(index, bytes)

  form = described.forms[index]
  template.reading_is_final(form.template, bytes, more)
  if form.template.reading(bytes) fails :different {
    command_is_final(described, index + 1, bytes, more)
  }
}

fn first_glyph(bytes: [u8]) -> Glyph? { Glyph.of((try bytes.decode_char(0)).0) }

fn Terminal.is_padding(self, bytes: [u8]) -> Bool {
  bytes.is_empty() or (@filler() is some(fill) and bytes.all(byte => byte == fill))
}
