// Makes up a script, and works out its frames from README.md alone. It shares nothing with the
// parser or the renderer, and keeps each sprite's art as the text that it wrote.
import random { Rng }
import ./frame { Cell, Color, Frame, blank }

pub const width = 6
pub const height = 3

type Action =
  | place(Size, Int, Int)
  | move(Size, is_relative: Bool, Int, Int, over: Int?)
  | recolor(Size, Color)
  | hide(Size)
  | wait(Int)
  | hold(Int)
  | repeat(Int, List<Action>)

// `path` is where the coming frames will show it.
data Puppet { art: List<Text>, color: Color, at: (Int, Int)? = none, path: List<(Int, Int)> = [] }

pub data Shot { picture: Frame, is_held: Bool }

type Stage { puppets: List<Puppet>, shots: List<Shot> = [], has_changed: Bool = true }

// Returns a script's text and its frames. It has none if it moves a hidden sprite.
pub fn random_script(edit rng: Rng) -> (Text, List<Frame>?) {
  (text, shots) = random_script_with_holds(edit rng)
  (text, shots?.map(shot => shot.picture))
}

// The same, but it also says which frames are held. They're the frames for a viewer of this name.
pub fn random_script_with_holds(edit rng: Rng, name: Str? = none) -> (Text, List<Shot>?) {
  var text = "size {width} {height}\n", stage = Stage { puppets: [] }, actions = List<Action>()
  count = 1 + rng.below(3)
  for number in 0..count {
    rows = List.filled_by(rng.below(4), _ => random_pieces(edit rng))
    puppet = Puppet { art: rows.map(row => filled_in(row, name)), color: random_color(edit rng) }
    text.add("sprite s{number} {puppet.color.name}\n")
    for row in rows { text.add("  |{row.join("")}\n") }
    stage.puppets.push(puppet)
    actions.insert(0, :place(number, rng.below(width), rng.below(height)))
  }

  actions.append(random_actions(edit rng, count, 2))
  text.add(written(actions))
  stage.perform(actions) catch _ { return (text, none) }
  while stage.has_changed or stage.puppets.any(puppet => not puppet.path.is_empty()) {
    stage.shoot(is_held: false)
  }

  (text, stage.shots)
}

// No run of the others spells {name}, so the model never has to search for it.
const pieces: List<Text> = [" ", " ", " ", "a", "b", "#", "|", "█", "\{", "}", `{name}`]

fn random_pieces(edit rng: Rng) -> List<Text> {
  List.filled_by(rng.below(8), _ => pieces[rng.below(pieces.size)])
}

pub fn random_name(edit rng: Rng) -> Text { random_pieces(edit rng).first_items(3).join("") }

fn filled_in(row: [Text], name: Str?) -> Text {
  var art = ""
  for piece in row {
    art.add(if piece == `{name}` { name else piece } else { piece })
  }

  art
}

fn random_color(edit rng: Rng) -> Color { [Color.default, :red, :blue][rng.below(3)] }

fn random_actions(edit rng: Rng, sprites: Int, depth: Int) -> List<Action> {
  List.filled_by(rng.below(6), _ => {
    (sprite, x, y) = (rng.below(sprites), rng.below(9) - 3, rng.below(6) - 2)
    over: Int? = if rng.below(3) == 0 { none } else { 1 + rng.below(4) }
    match rng.below(13) {
      0 | 1 => :place(sprite, x, y)
      2..=5 => :move(sprite, rng.below(2) == 0, x, y, over)
      6 => :recolor(sprite, random_color(edit rng))
      7 => :hide(sprite)
      8 | 9 if depth > 0 => {
        var body = random_actions(edit rng, sprites, depth - 1)
        body.insert(rng.below(body.size + 1), if rng.below(4) == 0 { :hold(1) } else { :wait(1) })
        :repeat(1 + rng.below(3), body)
      }
      12 => :hold(1 + rng.below(2))
      else => :wait(1 + rng.below(2))
    }
  })
}

fn written(actions: [Action]) -> Text {
  actions
    .map(action => match action {
      :place(sprite, x, y) => "place s{sprite} {x} {y}\n"
      :move(sprite, is_relative, x, y, over) => {
        time = if over is some(frames) { " over {frames}" } else { "" }
        "move s{sprite} {if is_relative { "by" } else { "to" }} {x} {y}{time}\n"
      }
      :recolor(sprite, color) => "color s{sprite} {color.name}\n"
      :hide(sprite) => "hide s{sprite}  # for now\n"
      :wait(frames) => "wait {frames}\n"
      :hold(frames) => "hold {frames}\n"
      :repeat(times, body) => "repeat {times}\n{written(body)}end\n"
    })
    .join("")
}

data Hidden {}

fn Stage.perform(edit self, actions: [Action]) fails Hidden {
  for action in actions {
    @has_changed = true
    match action {
      :place(sprite, x, y) => @puppets[sprite].put((x, y))
      :hide(sprite) => @puppets[sprite].put(none)
      :recolor(sprite, color) => @puppets[sprite].color = color
      :move(sprite, is_relative, x, y, over) => {
        edit puppet = @puppets[sprite]
        from = puppet.at else fail Hidden {}
        to = if is_relative { (from.0 + x, from.1 + y) } else { (x, y) }
        if over is some(frames) { puppet.path = path(from, to, frames) } else { puppet.put(to) }
      }
      :wait(frames) => for _ in 0..frames { @shoot(is_held: false) }
      :hold(frames) => for _ in 0..frames { @shoot(is_held: true) }
      :repeat(times, body) => for _ in 0..times { @perform(body) }
    }
  }
}

fn Puppet.put(edit self, at: (Int, Int)?) { (@at, @path) = (at, []) }

fn path(from: (Int, Int), to: (Int, Int), frames: Int) -> List<(Int, Int)> {
  List.filled_by(
    frames,
    index => (
      from.0 + share(to.0 - from.0, index + 1, frames),
      from.1 + share(to.1 - from.1, index + 1, frames),
    ),
  )
}

fn share(distance: Int, done: Int, frames: Int) -> Int {
  (F64(distance * done) / F64(frames)).round().to_int() else panic("it's small")
}

fn Stage.shoot(edit self, is_held: Bool) {
  for edit puppet in @puppets {
    if not puppet.path.is_empty() { puppet.at = puppet.path.remove(0) }
  }

  cells = List.filled_by(width * height, index => {
    marks = @puppets.filter_map(puppet => puppet.mark(index % width + 1, index / width + 1))
    marks.last() else blank
  })

  @shots.push(Shot { picture: Frame { width, height, cells }, is_held })
  @has_changed = false
}

fn Puppet.mark(self, x: Int, y: Int) -> Cell? {
  corner = try @at
  chars = (try @art.get(y - corner.1)).char_list()
  across = x - corner.0
  char = try chars.get(across)
  if chars[..=across].all(each => each == ' ') or chars[across..].all(each => each == ' ') {
    return none
  }

  Cell(char, @color)
}
