// Reads a script. README.md describes the language.
import unicode
import ./frame { Color, Glyph, Side }
import ./length { is_too_long, max_frames }
import ./message { is_printable }
import ./source { Line, Mistake }
import ./terminal { Charset }

// Keeps the product of a distance and a number of frames inside an Int.
pub const max_number = 1_000_000_000

pub type Coordinate = Int where -max_number <= it <= max_number
pub type Count = Int where 1 <= it <= max_number

// The top left cell is at 1, 1.
pub data Point { x: Coordinate, y: Coordinate }

// A sprite hides what's behind it from the first character of each row to the last. `text` is
// the whole row, as it was written.
pub data ArtRow { text: Text, indent: Size, glyphs: List<Glyph> }
pub data Sprite { name: Text, color: Color, rows: List<ArtRow> = [] }

// A move without `over` has no frames, and happens at once.
pub type Change =
  | place(Point)
  | move_to(Point, frames: Count?)
  | move_by(Point, frames: Count?)
  | recolor(Color)
  | hide

pub type Step =
  | change(sprite: Size, Change)
  | wait(frames: Count, is_held: Bool)
  | repeat(times: Count)
  | end_repeat

pub data Statement { line: Int, step: Step }

pub data Script {
  width: Side,
  height: Side,
  frames_per_second: Count,
  sprites: List<Sprite>,
  statements: List<Statement>,
}

// Changes each color that isn't kept to the default one.
pub fn Script.keep_colors(edit self, is_kept: fn(Color) -> Bool) {
  claim @has_colors_of(old self, is_kept)

  for edit sprite in @sprites {
    if not is_kept(sprite.color) { sprite.color = :default }
  }

  for edit statement in @statements {
    if statement.step is :change(sprite, :recolor(color)) and not is_kept(color) {
      statement.step = :change(sprite, :recolor(:default))
    }
  }
}

// It's the original, but for the colors that aren't kept.
pub spec fn Script.has_colors_of(self, original: Script, is_kept: fn(Color) -> Bool) -> Bool {
  self == Script { ..original, sprites: @sprites, statements: @statements }
    and @sprites == original.sprites.map(sprite => if is_kept(sprite.color) {
      sprite
    } else {
      Sprite { ..sprite, color: :default }
    })
    and @statements == original.statements.map(statement => match statement.step {
      :change(sprite, :recolor(color)) if not is_kept(color) => Statement {
        ..statement,
        step: :change(sprite, :recolor(:default)),
      }
      else => statement
    })
}

const placeholder = `{name}`

// Returns the name with a ? for each character that art can't hold or the charset lacks, and for
// each byte that isn't part of a character.
pub fn showable(name: [u8], charset: Charset) -> Text {
  claim if charset == :ascii { is_printable(result) }
  claim if is_printable(name) { result.bytes == name }

  var shown = "", at = 0
  while at < name.size {
    (char, size) = name.decode_char(at) else ('?', 1)
    is_kept = char is ' '..='~' or (charset == :utf8 and as_glyph(char) is not none)
    shown.push_char(if is_kept { char } else { '?' })
    at += size
  }

  shown
}

// Puts a viewer's name in the rows that ask for it. The script has been parsed by now, so nothing
// in a name can be taken for a statement or a comment. It fails if those rows can't hold the name.
pub fn Script.fill_in_name(edit self, name: Str) {
  claim if succeeds { @greets(old self, name) }
  claim if not (old self).asks_for_name() { succeeds and self == old self }

  for edit sprite in @sprites { sprite.fill_in_name(name) }
}

fn Sprite.fill_in_name(edit self, name: Str) {
  claim if succeeds { @greets(old self, name) }
  claim if not (old self).asks_for_name() { succeeds and self == old self }

  for edit row in @rows {
    if row.text.contains(placeholder) { row = art_row(row.text.replace(placeholder, name)) }
  }
}

// It's the original, but for the rows that have {name} in them, which have the name in its place.
pub spec fn Script.greets(self, original: Script, name: Str) -> Bool {
  self == Script { ..original, sprites: @sprites }
    and @sprites.size == original.sprites.size
    and every number, sprite in @sprites { sprite.greets(original.sprites[number], name) }
}

spec fn Sprite.greets(self, original: Sprite, name: Str) -> Bool {
  self == Sprite { ..original, rows: @rows }
    and @rows.size == original.rows.size
    and every down, row in @rows { row.greets(original.rows[down], name) }
}

spec fn ArtRow.greets(self, original: ArtRow, name: Str) -> Bool {
  if not original.text.contains(`{name}`) { return self == original }

  @text == original.text.replace(`{name}`, name) and @shows_its_text()
}

pub spec fn Script.asks_for_name(self) -> Bool {
  any sprite in @sprites { sprite.asks_for_name() }
}

spec fn Sprite.asks_for_name(self) -> Bool {
  any row in @rows { row.text.contains(`{name}`) }
}

const default_frames_per_second = 10

data OpenRepeat { line: Int, has_wait: Bool = false }

type Parser {
  size: (Side, Side)? = none,
  frames_per_second: Count? = none,
  sprites: List<Sprite> = [],
  sprite_numbers: Map<Text, Size> = Map(),
  statements: List<Statement> = [],
  open_repeats: List<OpenRepeat> = [],
  is_reading_art: Bool = false,
}

pub fn parse(text: Str) -> Script {
  var parser = Parser {}, lines = source.lines(text)
  for edit line in lines {
    if line.text.trim_start().strip_prefix("|") is some(art) {
      parser.read_art(line, art)
    } else {
      parser.read_statement(edit line)
    }
  }

  if parser.open_repeats.last() is some(open) {
    fail Mistake { line: open.line, message: "this `repeat` has no `end`" }
  }

  (width, height) = parser.size else fail Mistake { line: none, message: "`size` is missing" }
  if is_too_long(parser.statements) {
    message = "a script may have at most {max_frames.with_commas()} frames"
    fail Mistake { line: none, message }
  }

  Script {
    width,
    height,
    frames_per_second: parser.frames_per_second else default_frames_per_second,
    sprites: parser.sprites,
    statements: parser.statements,
  }
}

fn Parser.read_art(edit self, line: Line, art: Str) {
  if not @is_reading_art { fail line.mistake("a row of art has to follow `sprite`") }

  row = art_row(art) catch bad { fail line.mistake(bad.explain()) }
  @sprites[@sprites.size - 1].rows.push(row)
}

pub data BadChar { char: Char }

fn BadChar.explain(self) -> Text {
  "the character U+{Int(@char).hex(4).upper_ascii()} doesn't fill one cell"
}

// The row is the text without the spaces at its ends, and each character keeps its column.
spec fn ArtRow.shows_its_text(self) -> Bool {
  @glyphs.map(glyph => Int(glyph)) == utf8_chars(@text.trim_chars(" "))
    and @indent <= @text.size
    and (every at in 0..@indent { @text[at] == ' ' })
    and @text.get(@indent) != ' '
}

fn art_row(art: Str) -> ArtRow {
  claim if succeeds { result.text == art and result.shows_its_text() }

  var glyphs = List<Glyph>()
  for char in art.trim_chars(" ").chars {
    invariant glyphs.map(glyph => Int(glyph)) + utf8_chars(_rest) == utf8_chars(art.trim_chars(" "))

    glyphs.push(as_glyph(char) else fail BadChar { char })
  }

  ArtRow { text: art, indent: art.skip(0, " "), glyphs }
}

fn as_glyph(char: Char) -> Glyph? {
  if char.is_unsafe_to_print() or unicode.char_width(char) != 1 { return none }
  if unicode.category(char) == :unassigned { return none }
  Glyph.of(char)
}

fn Parser.read_statement(edit self, edit line: Line) {
  keyword = line.word("a statement")
  @is_reading_art = keyword == "sprite"
  match keyword {
    "size" => line.set_once(edit @size, line.size())
    "fps" => line.set_once(edit @frames_per_second, read_count(edit line))
    "sprite" => @read_sprite(edit line)
    else => {
      step = @read_step(keyword, edit line)
      @add_step(line, step)
    }
  }

  line.finish()
}

fn Parser.read_sprite(edit self, edit line: Line) {
  name = line.word("a name")
  if @sprite_numbers.has(name) { fail line.mistake("there's already a sprite named `{name}`") }

  color = if line.is_finished() { Color.default } else { line.color() }
  @sprite_numbers[name] = @sprites.size
  @sprites.push(Sprite { name, color })
}

fn Parser.read_step(self, keyword: Str, edit line: Line) -> Step {
  match keyword {
    "place" => :change(@read_sprite_name(edit line), :place(read_point(edit line)))
    "move" => :change(@read_sprite_name(edit line), read_move(edit line))
    "color" => :change(@read_sprite_name(edit line), :recolor(line.color()))
    "hide" => :change(@read_sprite_name(edit line), :hide)
    "wait" => :wait(read_count(edit line), false)
    "hold" => :wait(read_count(edit line), true)
    "repeat" => :repeat(read_count(edit line))
    "end" => :end_repeat
    else => fail line.mistake("`{keyword}` isn't a statement")
  }
}

fn Parser.add_step(edit self, line: Line, step: Step) {
  match step {
    :change(_, _) => {}
    :wait(_, _) => @note_wait()
    :repeat(_) => @open_repeats.push(OpenRepeat { line: line.number })
    :end_repeat => {
      closed = @open_repeats.pop() else fail line.mistake("this `end` has no `repeat`")
      if not closed.has_wait {
        fail line.mistake("a `repeat` needs a `wait` before its `end`")
      }

      @note_wait()
    }
  }

  @statements.push(Statement { line: line.number, step })
}

fn Parser.note_wait(edit self) {
  if edit @open_repeats.last() is some(open) { open.has_wait = true }
}

fn Parser.read_sprite_name(self, edit line: Line) -> Size {
  name = line.word("a sprite's name")
  @sprite_numbers.get(name) else fail line.mistake("no sprite named `{name}` comes before this")
}

fn read_move(edit line: Line) -> Change {
  is_relative = line.eat("by")
  if not is_relative and not line.eat("to") { fail line.mistake("expected `to` or `by`") }

  point = read_point(edit line)
  frames: Count? = if line.eat("over") { read_count(edit line) } else { none }
  if is_relative { :move_by(point, frames) } else { :move_to(point, frames) }
}

fn read_point(edit line: Line) -> Point {
  x = line.integer("a column", -max_number, max_number)
  y = line.integer("a row", -max_number, max_number)
  Point { x, y }
}

fn read_count(edit line: Line) -> Count { line.integer("a number", 1, max_number) }
