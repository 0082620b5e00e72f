// How a terminal spells a command, as in `\e[{row};{column}H`.

// A number that a command can carry.
pub type Slot = count | row | column

// Rows and columns count from 0 here, as they do in all the code. Files count them from 1.
pub data Arguments { count: Int = 1, row: Int = 0, column: Int = 0 }

type Offset = Int where -255 <= it <= 255

// A number that's sent with `offset` added to it, either as decimal digits or as one byte.
pub data Field { slot: Slot, offset: Offset, is_byte: Bool }

type Piece = literal(u8) | field(Field)

pub type Template { pieces: List<Piece> }

pub table Problem | message: Str {
  bad_escape      | `a backslash has to begin \e, \r, \n, \b, \0, \\, \{ or \xNN`
  bad_field       | "a field looks like \{row}, \{count-1} or \{column+31:byte}"
  endless_field   | "a decimal field has to be followed by a byte that isn't a digit"
}

pub fn parse(text: [u8]) -> Template {
  var pieces = List<Piece>(), at = 0
  while at < text.size {
    (piece, size) = parse_piece(text[at..])
    pieces.push(piece)
    at += size
  }

  for index, piece in pieces {
    is_ended = pieces.get(index + 1) is some(:literal(next)) and not next.is_digit()
    if piece.is_decimal() and not is_ended { fail Problem.endless_field }
  }

  Template { pieces }
}

// Returns the first piece, and how much of the text it takes up.
fn parse_piece(text: [u8]) -> (Piece, Size) {
  match text {
    ['\\', 'x', high, low, ..] => {
      code = [high, low].parse_digits(16) else fail Problem.bad_escape
      (:literal(u8(code)), 4)
    }
    ['\\', letter, ..] => (:literal(escaped(letter) else fail Problem.bad_escape), 2)
    ['\\'] => fail Problem.bad_escape
    ['{', ..] => {
      end = text.find('}') else fail Problem.bad_field
      (:field(parse_field(text[1..end]) else fail Problem.bad_field), end + 1)
    }
    else => (:literal(text[0]), 1)
  }
}

table escaped(letter: u8) -> u8? {
  'e'  => 0x1b
  'r'  => 0x0d
  'n'  => 0x0a
  'b'  => 0x08
  '0'  => 0x00
  '\\' => '\\'
  '{'  => '{'
  else => none
}

fn parse_field(text: [u8]) -> Field? {
  number = text.strip_suffix(":byte") else text
  sign_at = number.find_in(signs) else number.size
  slot = try Slot.from_name(try number[..sign_at].utf8())
  offset = if sign_at == number.size { 0 } else { try number[sign_at..].to_int() }
  Field { slot, offset: try Offset.of(offset), is_byte: number.size < text.size }
}

const signs = ascii_set("+-")

fn Piece.is_decimal(self) -> Bool { self is :field(field) and not field.is_byte }

pub fn Template.fields(self) -> List<Field> {
  @pieces.filter_map(piece => if piece is :field(field) { field } else { none })
}

pub fn Template.first_byte(self) -> u8? {
  if @pieces.first() is some(:literal(byte)) { byte } else { none }
}

// Returns true if the field can spell every number from 1 to `highest`.
pub fn Field.reaches(self, highest: Int) -> Bool {
  1 + @offset >= 0 and (not @is_byte or highest <= 255 - @offset)
}

fn Field.value(self, arguments: Arguments) -> Int {
  @offset + match @slot {
    :count => arguments.count
    :row => arguments.row + 1
    :column => arguments.column + 1
  }
}

fn Field.store(self, value: u16, edit arguments: Arguments) {
  number = Int(value) - @offset
  match @slot {
    :count => arguments.count = number
    :row => arguments.row = number - 1
    :column => arguments.column = number - 1
  }
}

pub fn Template.spell(self, arguments: Arguments) -> List<u8> {
  var bytes = List<u8>()
  for piece in @pieces {
    match piece {
      :literal(byte) => bytes.push(byte)
      :field(field) if field.is_byte => bytes.push(u8(field.value(arguments)))
      :field(field) => bytes.extend_number(field.value(arguments), 10)
    }
  }

  bytes
}

// Returns the size of the spelling, without building it.
pub fn Template.length(self, arguments: Arguments) -> Int {
  @pieces.sum(piece => match piece {
    :field(field) if not field.is_byte => digit_count(field.value(arguments))
    else => 1
  })
}

fn digit_count(number: Int) -> Int {
  var count = 1, rest = number
  while rest >= 10 {
    rest /= 10
    count += 1
  }

  count
}

const digits = ascii_set("0123456789")

// If the bytes begin with a spelling of this template, returns its arguments and its size.
pub fn Template.read(self, bytes: [u8]) -> (Arguments, Size)? {
  claim if result is some((arguments, size)) {
    size <= bytes.size and bytes[..size] == @spell(arguments)
  }

  var arguments = Arguments {}, at = 0
  for piece in @pieces {
    next = try bytes.get(at)
    end = if piece.is_decimal() { bytes.skip(at, digits) } else { at + 1 }
    match piece {
      :literal(byte) => if next != byte { return none }
      :field(field) if field.is_byte => field.store(next, edit arguments)
      :field(field) => field.store(try u16.of(try bytes[at..end].to_u64()), edit arguments)
    }

    at = end
  }

  if bytes[..at] == @spell(arguments) { (arguments, at) } else { none }
}

// Returns true if a spelling of one template might begin with a spelling of the other, so that a
// terminal couldn't tell them apart. It follows both through the same bytes, in every way it can.
pub fn Template.clashes_with(self, other: Template) -> Bool {
  var waiting: List<(Int, Int)> = [(0, 0)], seen = Set<(Int, Int)>()
  while waiting.pop() is some((mine, theirs)) {
    if mine == @pieces.size or theirs == other.pieces.size { return true }
    if seen.has((mine, theirs)) or not can_share_byte(@pieces[mine], other.pieces[theirs]) {
      continue
    }

    seen.add((mine, theirs))
    waiting.push((mine + 1, theirs + 1))
    if @pieces[mine].is_decimal() { waiting.push((mine, theirs + 1)) }
    if other.pieces[theirs].is_decimal() { waiting.push((mine + 1, theirs)) }
  }

  false
}

fn can_share_byte(a: Piece, b: Piece) -> Bool {
  match (a, b) {
    (:literal(first), :literal(second)) => first == second
    (:literal(byte), :field(field)) | (:field(field), :literal(byte)) =>
      field.is_byte or byte.is_digit()
    (:field(_), :field(_)) => true
  }
}
