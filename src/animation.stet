// Runs a script, to find where its sprites are in each frame.
import ./cues { Cues }
import ./frame { Color, Frame }
import ./render { Pose, render }
import ./script { Change, Coordinate, Count, Point, Script }
import ./source { Mistake }

// A move in a straight line, of which `done` frames have been shown.
data Glide { from: Point, to: Point, frames: Count, done: Int = 0 } where 0 <= done < frames

// What the script has done with one sprite so far. It has no position while it's hidden.
type Actor { color: Color, position: Point? = none, glide: Glide? = none }

// Calls `show` with each frame in turn. There's always at least one.
pub fn each_frame<E>(script: Script, show: fn(Frame) fails E) fails E | Mistake {
  var actors = script.sprites.map(sprite => Actor { color: sprite.color })
  var coming = Cues(script.statements), is_shown = false
  while coming.next() is some(cue) {
    match cue {
      :change(sprite, change, line) => actors[sprite].apply(change, line)
      :frame => show(next_frame(script, edit actors))
    }

    is_shown = cue == :frame
  }

  while not is_shown or actors.any(actor => actor.glide is not none) {
    show(next_frame(script, edit actors))
    is_shown = true
  }
}

fn Actor.apply(edit self, change: Change, line: Int) {
  // A `place` leaves the sprite at rest there, and a move without `over` does just the same.
  claim if change is :place(to) { succeeds and @rests_at(to.x, to.y) }
  claim if change is :move_to(to, none) {
    succeeds == (old @position is not none) and if succeeds { @rests_at(to.x, to.y) }
  }

  claim if change is :move_by(offset, none) {
    if old @position is some(from) {
      (x, y) = (from.x + offset.x, from.y + offset.y)
      succeeds == (max(x.abs(), y.abs()) <= 1_000_000_000) and if succeeds { @rests_at(x, y) }
    } else {
      fails
    }
  }

  claim change is :recolor(_) or @color == old @color

  match change {
    :place(point) => @place(point)
    :move_to(to, frames) => @move(@start_of_move(line), to, frames)
    :move_by(offset, frames) => {
      from = @start_of_move(line)
      to = moved(from, offset) else fail Mistake { line, message: "this moves the sprite too far" }
      @move(from, to, frames)
    }
    :recolor(color) => @color = color
    :hide => self = Actor { color: @color }
  }
}

spec fn Actor.rests_at(self, x: Int, y: Int) -> Bool {
  @position is some(point) and point.x == x and point.y == y and @glide is none
}

fn Actor.place(edit self, point: Point) { self = Actor { color: @color, position: point } }

fn Actor.move(edit self, from: Point, to: Point, over: Count?) {
  if over is some(frames) { @glide = Glide { from, to, frames } } else { @place(to) }
}

fn Actor.start_of_move(self, line: Int) -> Point {
  @position else fail Mistake { line, message: "a sprite has to be placed before it can move" }
}

fn moved(point: Point, offset: Point) -> Point? {
  Point { x: try Coordinate.of(point.x + offset.x), y: try Coordinate.of(point.y + offset.y) }
}

fn Actor.advance(edit self) {
  glide = @glide else return
  done = glide.done + 1
  @position = Point {
    x: part_way(glide.from.x, glide.to.x, done, glide.frames),
    y: part_way(glide.from.y, glide.to.y, done, glide.frames),
  }

  @glide = if done < glide.frames { Glide { ..glide, done } } else { none }
}

// Returns the nearest cell to where a move is after `done` of its frames.
fn part_way(from: Coordinate, to: Coordinate, done: Count, frames: Count) -> Coordinate {
  require done <= frames
  claim min(from, to) <= result <= max(from, to)
  claim if done == frames { result == to }

  distance = ((to - from).abs() * done + frames / 2) / frames
  if to < from { from - distance } else { from + distance }
}

fn next_frame(script: Script, edit actors: [Actor]) -> Frame {
  for edit actor in actors { actor.advance() }
  render(script, actors.map(actor => actor.pose()))
}

fn Actor.pose(self) -> Pose? { Pose { corner: try @position, color: @color } }
