// Runs a script, and renders its frames.
import ./frame { Cell, Color, Frame }
import ./script { Change, Point, Script, Sprite }

// What the script has done with one sprite so far. It has no position while it's hidden.
type Actor { color: Color, position: Point? = none }

// Calls `show` with each frame in turn. There's always at least one.
pub fn each_frame<E>(script: Script, show: fn(Frame) fails E) {
  var actors = script.sprites.map(sprite => Actor { color: sprite.color })
  var is_shown = false
  for statement in script.statements {
    match statement.step {
      :change(sprite, change) => {
        actors[sprite].apply(change)
        is_shown = false
      }
      :wait(frames) => {
        for _ in 0..frames { show(render(script, actors)) }
        is_shown = true
      }
    }
  }

  if not is_shown { show(render(script, actors)) }
}

fn Actor.apply(edit self, change: Change) {
  match change {
    :place(point) => @position = point
    :recolor(color) => @color = color
    :hide => @position = none
  }
}

fn render(script: Script, actors: [Actor]) -> Frame {
  var picture = Frame.empty(script.width, script.height)
  for number, actor in actors {
    if actor.position is some(corner) {
      draw(edit picture, script.sprites[number], corner, actor.color)
    }
  }

  picture
}

fn draw(edit picture: Frame, sprite: Sprite, corner: Point, color: Color) {
  for down, art in sprite.rows {
    row = corner.y - 1 + down
    if row < 0 or row >= picture.height { continue }

    for across, glyph in art.glyphs {
      column = corner.x - 1 + art.indent + across
      if 0 <= column < picture.width {
        picture.cells[row * picture.width + column] = Cell(glyph, color)
      }
    }
  }
}
