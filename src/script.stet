// Reads a script. README.md describes the language.
import ./art { ArtRow }
import ./frame { Color, Side }
import ./length { is_too_long, max_frames }
import ./message { code }
import ./source { Line, Mistake }

// Keeps the product of a distance and a number of frames inside an Int.
pub const max_number = 1_000_000_000

pub type Coordinate = Int where -max_number <= it <= max_number
pub type Count = Int where 1 <= it <= max_number

// The top left cell is at 1, 1.
pub data Point { x: Coordinate, y: Coordinate }

pub data Sprite { name: Text, color: Color, rows: List<ArtRow> = [] }

// A move without `over` has no frames, and happens at once.
pub type Change =
  | place(Point)
  | move_to(Point, frames: Count?)
  | move_by(Point, frames: Count?)
  | recolor(Color)
  | hide

pub type Step =
  | change(sprite: Size, Change)
  | wait(frames: Count, is_held: Bool)
  | repeat(times: Count)
  | end_repeat

pub data Statement { line: Int, step: Step }

pub data Script {
  width: Side,
  height: Side,
  frames_per_second: Count,
  sprites: List<Sprite>,
  statements: List<Statement>,
}

const default_frames_per_second = 10

data OpenRepeat { line: Int, has_wait: Bool = false }

type Parser {
  size: (Side, Side)? = none,
  frames_per_second: Count? = none,
  sprites: List<Sprite> = [],
  sprite_numbers: Map<Text, Size> = Map(),
  statements: List<Statement> = [],
  open_repeats: List<OpenRepeat> = [],
  is_reading_art: Bool = false,
}

pub fn parse(text: Str) -> Script {
  var parser = Parser {}, lines = source.lines(text)
  for edit line in lines {
    if line.text.trim_start().strip_prefix("|") is some(row) {
      parser.read_art(line, row)
    } else {
      parser.read_statement(edit line)
    }
  }

  if parser.open_repeats.last() is some(open) {
    fail Mistake { line: open.line, message: "this `repeat` has no `end`" }
  }

  (width, height) = parser.size else fail Mistake { line: none, message: "`size` is missing" }
  if is_too_long(parser.statements) {
    message = "a script may have at most {max_frames.with_commas()} frames"
    fail Mistake { line: none, message }
  }

  Script {
    width,
    height,
    frames_per_second: parser.frames_per_second else default_frames_per_second,
    sprites: parser.sprites,
    statements: parser.statements,
  }
}

fn Parser.read_art(edit self, line: Line, text: Str) {
  if not @is_reading_art { fail line.mistake("a row of art has to follow `sprite`") }

  row = ArtRow.of(text) else {
    char = text.chars.first_where(char => not art.can_hold(char))
      else panic("a row is only refused for a character")
    fail line.mistake("the character {code(char)} doesn't fill one cell")
  }

  @sprites[@sprites.size - 1].rows.push(row)
}

fn Parser.read_statement(edit self, edit line: Line) {
  keyword = line.word("a statement")
  @is_reading_art = keyword == "sprite"
  match keyword {
    "size" => line.set_once(edit @size, line.size())
    "fps" => line.set_once(edit @frames_per_second, read_count(edit line))
    "sprite" => @read_sprite(edit line)
    else => {
      step = @read_step(keyword, edit line)
      @add_step(line, step)
    }
  }

  line.finish()
}

fn Parser.read_sprite(edit self, edit line: Line) {
  name = line.word("a name")
  if @sprite_numbers.has(name) { fail line.mistake("there's already a sprite named `{name}`") }

  color = if line.is_finished() { Color.default } else { line.color() }
  @sprite_numbers[name] = @sprites.size
  @sprites.push(Sprite { name, color })
}

fn Parser.read_step(self, keyword: Str, edit line: Line) -> Step {
  match keyword {
    "place" => :change(@read_sprite_name(edit line), :place(read_point(edit line)))
    "move" => :change(@read_sprite_name(edit line), read_move(edit line))
    "color" => :change(@read_sprite_name(edit line), :recolor(line.color()))
    "hide" => :change(@read_sprite_name(edit line), :hide)
    "wait" => :wait(read_count(edit line), false)
    "hold" => :wait(read_count(edit line), true)
    "repeat" => :repeat(read_count(edit line))
    "end" => :end_repeat
    else => fail line.mistake("`{keyword}` isn't a statement")
  }
}

fn Parser.add_step(edit self, line: Line, step: Step) {
  match step {
    :change(_, _) => {}
    :wait(_, _) => @note_wait()
    :repeat(_) => @open_repeats.push(OpenRepeat { line: line.number })
    :end_repeat => {
      closed = @open_repeats.pop() else fail line.mistake("this `end` has no `repeat`")
      if not closed.has_wait {
        fail line.mistake("a `repeat` needs a `wait` before its `end`")
      }

      @note_wait()
    }
  }

  @statements.push(Statement { line: line.number, step })
}

fn Parser.note_wait(edit self) {
  if edit @open_repeats.last() is some(open) { open.has_wait = true }
}

fn Parser.read_sprite_name(self, edit line: Line) -> Size {
  name = line.word("a sprite's name")
  @sprite_numbers.get(name) else fail line.mistake("no sprite named `{name}` comes before this")
}

fn read_move(edit line: Line) -> Change {
  is_relative = line.eat("by")
  if not is_relative and not line.eat("to") { fail line.mistake("expected `to` or `by`") }

  point = read_point(edit line)
  frames: Count? = if line.eat("over") { read_count(edit line) } else { none }
  if is_relative { :move_by(point, frames) } else { :move_to(point, frames) }
}

fn read_point(edit line: Line) -> Point {
  x = line.integer("a column", -max_number, max_number)
  y = line.integer("a row", -max_number, max_number)
  Point { x, y }
}

fn read_count(edit line: Line) -> Count { line.integer("a number", 1, max_number) }
