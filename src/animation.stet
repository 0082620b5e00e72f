// Runs a script, to find where its sprites are in each frame.
import ./cues { Cue, Cues, unrolled }
import ./frame { Color, Frame }
import ./render { Pose, is_rendering, render }
import ./script { Change, Coordinate, Count, Point, Script }
import ./source { Mistake }

// A move in a straight line, of which `done` frames have been shown.
data Glide { from: Point, to: Point, frames: Count, done: Int = 0 } where 0 <= done < frames

// What the script has done with one sprite so far. It has no position while it's hidden.
type Actor { color: Color, position: Point? = none, glide: Glide? = none }

// A frame as the script describes it. It's held if a `hold` shows it.
pub spec data Scene { poses: [Pose?], is_held: Bool }

// A script that's being run. It always has at least one frame.
pub type Animation {
  pub readonly script: read Script,
  cues: Cues,
  actors: List<Actor>,
  pub readonly is_shown: Bool = false,  // There's been a frame since the last change.
  pub readonly is_held: Bool = false,   // The latest frame is a held one.
}

pub fn Animation.new(script: Script) -> Animation {
  claim identical(result.script, script) and result.remaining() == scenes(script)

  actors = script.sprites.map(sprite => Actor { color: sprite.color })
  Animation { script, cues: Cues(script.statements), actors }
}

// Returns the next frame, or none after the last.
pub fn Animation.next(edit self) -> Frame? fails Mistake {
  claim identical(@script, old @script)
  claim if succeeds {
    coming = (old self).remaining()
    match result {
      some(picture) => coming.size > 0
        and is_rendering(picture, @script, coming[0].poses)
        and @is_held == coming[0].is_held
        and @remaining() == coming[1..]
      none => coming.is_empty() and old @is_shown
    }
  }

  if @step() { render(@script, @actors.map(actor => actor.pose())) } else { none }
}

// Runs a script to its end without drawing it, to find any mistake.
pub fn rehearse(script: Script) fails Mistake {
  var running = Animation(script)
  while running.step() {}
}

// Moves the sprites on to the next frame. Returns false if there isn't one.
fn Animation.step(edit self) -> Bool fails Mistake {
  claim identical(@script, old @script)
  claim if succeeds {
    coming = (old self).remaining()
    if result {
      coming.size > 0
        and coming[0].poses == @actors.map(actor => actor.pose())
        and coming[0].is_held == @is_held
        and @remaining() == coming[1..]
    } else {
      coming.is_empty() and old @is_shown
    }
  }

  loop {
    invariant @remaining() == (old self).remaining() and (old @is_shown or not @is_shown)

    match @cues.next() {
      some(:change(sprite, change, line)) => {
        @actors[sprite].apply(change, line)
        @is_shown = false
      }
      none if @is_shown and @actors.all(actor => actor.glide is none) => return false
      some(:frame(is_held)) => {
        @is_held = is_held
        break
      }
      none => {
        @is_held = false
        break
      }
    }
  }

  @actors = @actors.map(actor => actor.advanced())
  @is_shown = true
  true
}

// A script's frames. Its sprites all begin hidden.
pub spec fn scenes(script: Script) -> [Scene] {
  actors = script.sprites.map(sprite => Actor { color: sprite.color })
  scenes_from(actors, unrolled(script.statements, 0), false)
}

pub spec fn Animation.remaining(self) -> [Scene] {
  scenes_from(@actors, @cues.remaining(), @is_shown)
}

// They stop short at a mistake. After the last cue, they go on until every change has been shown.
spec fn scenes_from(actors: [Actor], cues: [Cue], is_shown: Bool) -> [Scene] {
  decreases (cues.size, actors.sum(actor => actor.frames_left()), Int(not is_shown))

  rest = cues[min(cues.size, 1)..]
  if cues.first() is some(:change(sprite, change, line)) {
    changed = actors.get(sprite)?.changed(change, line) else return []
    return scenes_from(actors.with_item_at(sprite, changed), rest, false)
  }

  if cues.is_empty() and is_shown and every actor in actors { actor.glide is none } { return [] }

  moved_on = actors.map(actor => actor.advanced())
  is_held = cues.first() is some(:frame(true))
  [Scene { poses: moved_on.map(actor => actor.pose()), is_held }]
    + scenes_from(moved_on, rest, true)
}

spec fn Actor.frames_left(self) -> Int {
  if @glide is some(glide) { glide.frames - glide.done } else { 0 }
}

fn Actor.changed(self, change: Change, line: Int) -> Actor? {
  var after = self
  after.apply(change, line) catch _ { return none }
  after
}

fn Actor.apply(edit self, change: Change, line: Int) {
  // A `place` leaves the sprite at rest there, and a move without `over` does just the same.
  claim if change is :place(to) { succeeds and @rests_at(to.x, to.y) }
  claim if change is :move_to(to, none) {
    succeeds == (old @position is not none) and if succeeds { @rests_at(to.x, to.y) }
  }

  claim if change is :move_by(offset, none) {
    if old @position is some(from) {
      (x, y) = (from.x + offset.x, from.y + offset.y)
      succeeds == (max(x.abs(), y.abs()) <= 1_000_000_000) and if succeeds { @rests_at(x, y) }
    } else {
      fails
    }
  }

  // A move with `over` sets off from where the sprite is, and takes over from any other.
  claim if change is :move_to(to, some(frames)) {
    succeeds == (old @position is not none)
      and if succeeds { @sets_off(old self, to.x, to.y, frames) }
  }

  claim if change is :move_by(offset, some(frames)) {
    if old @position is some(from) {
      (x, y) = (from.x + offset.x, from.y + offset.y)
      succeeds == (max(x.abs(), y.abs()) <= 1_000_000_000)
        and if succeeds { @sets_off(old self, x, y, frames) }
    } else {
      fails
    }
  }

  claim if change is :hide { succeeds and @position is none and @glide is none }
  claim if change is :recolor(color) { succeeds and self == Actor { ..old self, color } }
  claim change is :recolor(_) or @color == old @color

  match change {
    :place(point) => @place(point)
    :move_to(to, frames) => @move(@start_of_move(line), to, frames)
    :move_by(offset, frames) => {
      from = @start_of_move(line)
      to = moved(from, offset) else fail Mistake { line, message: "this moves the sprite too far" }
      @move(from, to, frames)
    }
    :recolor(color) => @color = color
    :hide => self = Actor { color: @color }
  }
}

spec fn Actor.rests_at(self, x: Int, y: Int) -> Bool {
  @position is some(point) and point.x == x and point.y == y and @glide is none
}

spec fn Actor.sets_off(self, before: Actor, x: Int, y: Int, frames: Int) -> Bool {
  @position == before.position
    and @glide is some(glide)
    and glide.from == before.position
    and (glide.to.x, glide.to.y, glide.frames, glide.done) == (x, y, frames, 0)
}

fn Actor.place(edit self, point: Point) { self = Actor { color: @color, position: point } }

fn Actor.move(edit self, from: Point, to: Point, over: Count?) {
  if over is some(frames) { @glide = Glide { from, to, frames } } else { @place(to) }
}

fn Actor.start_of_move(self, line: Int) -> Point {
  @position else fail Mistake { line, message: "a sprite has to be placed before it can move" }
}

fn moved(point: Point, offset: Point) -> Point? {
  Point { x: try Coordinate.of(point.x + offset.x), y: try Coordinate.of(point.y + offset.y) }
}

// Returns the sprite as the next frame shows it.
fn Actor.advanced(self) -> Actor {
  claim never panics
  claim result.color == @color and result.frames_left() == max(@frames_left() - 1, 0)
  claim if @glide is none { result == self }
  claim if @glide is some(glide) {
    result.position is some(point)
      and is_nearest(point.x, glide.from.x, glide.to.x, glide.done + 1, glide.frames)
      and is_nearest(point.y, glide.from.y, glide.to.y, glide.done + 1, glide.frames)
      and if result.glide is some(rest) { rest == Glide { ..glide, done: rest.done } }
  }

  glide = @glide else return self
  done = glide.done + 1
  position = Point {
    x: part_way(glide.from.x, glide.to.x, done, glide.frames),
    y: part_way(glide.from.y, glide.to.y, done, glide.frames),
  }

  Actor {
    ..self,
    position,
    glide: if done < glide.frames { Glide { ..glide, done } } else { none },
  }
}

// Returns the nearest cell to where a move is after `done` of its frames.
fn part_way(from: Coordinate, to: Coordinate, done: Count, frames: Count) -> Coordinate {
  require done <= frames
  claim min(from, to) <= result <= max(from, to)
  claim if done == frames { result == to }
  claim is_nearest(result, from, to, done, frames)

  distance = ((to - from).abs() * done + frames / 2) / frames
  if to < from { from - distance } else { from + distance }
}

// It's within half a cell of from + (to - from) * done / frames.
spec fn is_nearest(cell: Int, from: Int, to: Int, done: Int, frames: Int) -> Bool {
  2 * ((cell - from) * frames - (to - from) * done).abs() <= frames
}

fn Actor.pose(self) -> Pose? {
  claim result?.corner == @position and if result is some(pose) { pose.color == @color }

  Pose { corner: try @position, color: @color }
}
