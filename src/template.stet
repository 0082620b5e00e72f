// How a terminal spells a command, as in `\e[{row};{column}H`.

// A number that a command can carry.
pub type Slot = count | row | column

// Rows and columns count from 0 here, as they do in all the code. Files count them from 1.
pub data Arguments { count: Int = 1, row: Int = 0, column: Int = 0 }

type Offset = Int where -255 <= it <= 255

// A number that's sent with `offset` added to it, either as decimal digits or as one byte.
pub data Field { slot: Slot, offset: Offset, is_byte: Bool }

type Piece = literal(u8) | field(Field)

pub type Template { pieces: List<Piece> }

pub table Problem | message: Str {
  bad_escape      | `a backslash has to begin \e, \r, \n, \b, \0, \\, \{ or \xNN`
  bad_field       | "a field looks like \{row}, \{count-1} or \{column+31:byte}"
  endless_field   | "a decimal field has to be followed by a byte that isn't a digit"
}

pub fn parse(text: [u8]) -> Template {
  var pieces = List<Piece>(), at = 0
  while at < text.size {
    (piece, size) = parse_piece(text[at..])
    pieces.push(piece)
    at += size
  }

  for index, piece in pieces {
    is_ended = pieces.get(index + 1) is some(:literal(next)) and not next.is_digit()
    if piece.is_decimal() and not is_ended { fail Problem.endless_field }
  }

  Template { pieces }
}

// Returns the first piece, and how much of the text it takes up.
fn parse_piece(text: [u8]) -> (Piece, Size) {
  match text {
    ['\\', 'x', high, low, ..] => {
      code = [high, low].parse_digits(16) else fail Problem.bad_escape
      (:literal(u8(code)), 4)
    }
    ['\\', letter, ..] => (:literal(escaped(letter) else fail Problem.bad_escape), 2)
    ['\\'] => fail Problem.bad_escape
    ['{', ..] => {
      end = text.find('}') else fail Problem.bad_field
      (:field(parse_field(text[1..end]) else fail Problem.bad_field), end + 1)
    }
    else => (:literal(text[0]), 1)
  }
}

table escaped(letter: u8) -> u8? {
  'e'  => 0x1b
  'r'  => 0x0d
  'n'  => 0x0a
  'b'  => 0x08
  '0'  => 0x00
  '\\' => '\\'
  '{'  => '{'
  else => none
}

fn parse_field(text: [u8]) -> Field? {
  number = text.strip_suffix(":byte") else text
  sign_at = number.find_in(signs) else number.size
  slot = try Slot.from_name(try number[..sign_at].utf8())
  offset = if sign_at == number.size { 0 } else { try number[sign_at..].to_int() }
  Field { slot, offset: try Offset.of(offset), is_byte: number.size < text.size }
}

const signs = ascii_set("+-")

fn Piece.is_decimal(self) -> Bool { self is :field(field) and not field.is_byte }

pub fn Template.fields(self) -> List<Field> {
  @pieces.filter_map(piece => if piece is :field(field) { field } else { none })
}

pub fn Template.first_byte(self) -> u8? {
  if @pieces.first() is some(:literal(byte)) { byte } else { none }
}

// Returns true if some spelling might have a \n that doesn't follow a \r.
pub fn Template.can_have_bare_newline(self) -> Bool {
  for index, piece in @pieces {
    can_be_newline = match piece {
      :literal(byte) => byte == '\n'
      :field(field) => field.is_byte and 1 + field.offset <= Int('\n')
    }

    if can_be_newline and @pieces.get(index - 1) is not some(:literal('\r')) { return true }
  }

  false
}

// Returns true if the field can spell every number from 1 to `highest`.
pub fn Field.reaches(self, highest: Int) -> Bool {
  1 + @offset >= 0 and (not @is_byte or highest <= 255 - @offset)
}

fn Field.value(self, arguments: Arguments) -> Int {
  @offset + match @slot {
    :count => arguments.count
    :row => arguments.row + 1
    :column => arguments.column + 1
  }
}

fn Field.stored(self, value: u16, arguments: Arguments) -> Arguments {
  number = Int(value) - @offset
  match @slot {
    :count => Arguments { ..arguments, count: number }
    :row => Arguments { ..arguments, row: number - 1 }
    :column => Arguments { ..arguments, column: number - 1 }
  }
}

pub fn Template.spell(self, arguments: Arguments) -> List<u8> {
  claim result == @spelling(arguments)

  var bytes = List<u8>()
  for piece in @pieces {
    match piece {
      :literal(byte) => bytes.push(byte)
      :field(field) if field.is_byte => bytes.push(u8(field.value(arguments)))
      :field(field) => bytes.extend_number(field.value(arguments), 10)
    }
  }

  bytes
}

pub spec fn Template.spelling(self, arguments: Arguments) -> [u8] {
  @pieces.flat_map(piece => piece.spelling(arguments))
}

spec fn Piece.spelling(self, arguments: Arguments) -> [u8] {
  match self {
    :literal(byte) => [byte]
    :field(field) => {
      number = field.offset + match field.slot {
        :count => arguments.count
        :row => arguments.row + 1
        :column => arguments.column + 1
      }

      if field.is_byte { [u8(number.floor_mod(256))] } else { signed_decimal(number) }
    }
  }
}

// Returns the size of the spelling, without building it.
pub fn Template.length(self, arguments: Arguments) -> Int {
  @pieces.sum(piece => match piece {
    :field(field) if not field.is_byte => digit_count(field.value(arguments))
    else => 1
  })
}

fn digit_count(number: Int) -> Int {
  var count = 1, rest = number
  while rest >= 10 {
    rest /= 10
    count += 1
  }

  count
}

const digits = ascii_set("0123456789")

// Why some bytes don't begin with a template's spelling. More bytes can only mend `cut_off`.
pub type Miss = cut_off | different

// If the bytes begin with a spelling of this template, returns its arguments and its size.
pub fn Template.read(self, bytes: [u8]) -> (Arguments, Size) fails Miss {
  claim if succeeds { @reading(bytes) returns found and found == result }
  claim if fails miss { @reading(bytes) fails other and other == miss }

  var arguments = Arguments {}, at = 0
  for index, piece in @pieces {
    invariant scanned(@pieces[..index], bytes) returns found and found == (arguments, at)

    proof first_miss_decides(@pieces, index + 1, bytes)

    last = if piece.is_decimal() { bytes.skip(at, digits) } else { at }
    next = bytes.get(last) else fail :cut_off
    match piece {
      :literal(byte) => if next != byte { fail :different }
      :field(field) if field.is_byte => arguments = field.stored(next, arguments)
      :field(field) => {
        number = bytes[at..last].to_u64() else fail :different
        arguments = field.stored(u16.of(number) else fail :different, arguments)
      }
    }

    at = if piece.is_decimal() { last } else { at + 1 }
  }

  if bytes[..at] != @spell(arguments) { fail :different }
  (arguments, at)
}

// What `read` gives, for bytes of any length.
pub spec fn Template.reading(self, bytes: [u8]) -> (Arguments, Int) fails Miss {
  claim if succeeds {
    0 <= result.1 <= bytes.size and bytes[..result.1] == @spelling(result.0)
  }

  (arguments, size) = scanned(@pieces, bytes)
  if bytes[..size] != @spelling(arguments) { fail :different }
  (arguments, size)
}

spec fn scanned(pieces: [Piece], bytes: [u8]) -> (Arguments, Int) fails Miss {
  claim if succeeds { 0 <= result.1 <= bytes.size }

  piece = pieces.last() else return (Arguments {}, 0)
  (arguments, at) = scanned(pieces[..pieces.size - 1], bytes)
  if at == bytes.size { fail :cut_off }
  match piece {
    :literal(byte) => if bytes[at] == byte { (arguments, at + 1) } else { fail :different }
    :field(field) if field.is_byte => (field.stored(bytes[at], arguments), at + 1)
    :field(field) => {
      end = bytes.skip(at, digits)
      if end == bytes.size { fail :cut_off }

      number = value_of_digits(bytes[at..end], 10)
      if end == at or not (0 <= number <= 0xffff) { fail :different }
      (field.stored(u16(number), arguments), end)
    }
  }
}

proof fn first_miss_decides(pieces: [Piece], count: Int, bytes: [u8]) {
  require 0 <= count <= pieces.size
  decreases pieces.size
  claim if scanned(pieces[..count], bytes) fails miss {
    scanned(pieces, bytes) fails other and other == miss
  }

  if count < pieces.size { first_miss_decides(pieces[..pieces.size - 1], count, bytes) }
}

// Once the bytes have decided whether they begin with a template, later ones change nothing.
pub proof fn reading_is_final(template: Template, bytes: [u8], more: [u8]) {
  claim if template.reading(bytes) returns found {
    template.reading(bytes + more) returns same and same == found
  }

  claim if template.reading(bytes) fails :different {
    template.reading(bytes + more) fails :different
  }

  scan_is_final(template.pieces, bytes, more)
}

proof fn scan_is_final(pieces: [Piece], bytes: [u8], more: [u8]) {
  claim if scanned(pieces, bytes) returns found {
    scanned(pieces, bytes + more) returns same and same == found
  }

  claim if scanned(pieces, bytes) fails :different {
    scanned(pieces, bytes + more) fails :different
  }

  if pieces.size > 0 { scan_is_final(pieces[..pieces.size - 1], bytes, more) }
}

// Returns true if a spelling of one template might begin with a spelling of the other, so that a
// terminal couldn't tell them apart. It follows both through the same bytes, in every way it can.
pub fn Template.clashes_with(self, other: Template) -> Bool {
  var waiting: List<(Int, Int)> = [(0, 0)], seen = Set<(Int, Int)>()
  while waiting.pop() is some((mine, theirs)) {
    if mine == @pieces.size or theirs == other.pieces.size { return true }
    if seen.has((mine, theirs)) or not can_share_byte(@pieces[mine], other.pieces[theirs]) {
      continue
    }

    seen.add((mine, theirs))
    waiting.push((mine + 1, theirs + 1))
    if @pieces[mine].is_decimal() { waiting.push((mine, theirs + 1)) }
    if other.pieces[theirs].is_decimal() { waiting.push((mine + 1, theirs)) }
  }

  false
}

fn can_share_byte(a: Piece, b: Piece) -> Bool {
  match (a, b) {
    (:literal(first), :literal(second)) => first == second
    (:literal(byte), :field(field)) | (:field(field), :literal(byte)) =>
      field.is_byte or byte.is_digit()
    (:field(_), :field(_)) => true
  }
}
