import random
import ./frame { Cell }
import ./script_model

fn frames_of(text: Str) -> List<Frame> {
  banner = script.parse(text)
  var running = Animation(banner), frames = List<Frame>()
  while running.next() is some(picture) { frames.push(picture) }
  frames
}

// Runs statements on a strip of five cells, with a sprite o, and returns the frames side by side.
fn film(statements: Str) -> Text {
  frames = frames_of("size 5 1\nsprite o\n|o\n{statements.replace(";", "\n")}")
  frames.map(picture => picture.sketch()).join("").replace("|\n|", "|").trim_end()
}

test "a wait shows frames, and the end shows what's changed since the last one" {
  expect film("") == "|     |"
  expect film("place o 2 1") == "| o   |"
  expect film("place o 2 1; wait 2") == "| o   | o   |"
  expect film("place o 2 1; wait 1; place o 5 1; wait 1; hide o") == "| o   |    o|     |"
}

test "a sprite is cut off at each edge" {
  box = "size 3 2\nsprite box\n|ab\n|cd\n"
  expect frames_of("{box}place box 0 0")[0].sketch() == "|d  |\n|   |\n"
  expect frames_of("{box}place box 3 2")[0].sketch() == "|   |\n|  a|\n"
  expect frames_of("{box}place box -1000000000 1000000000") == [Frame.empty(3, 2)]
}

test "a later sprite is in front, and only its outer spaces are see-through" {
  sprites = "size 6 1\nsprite back\n|######\nsprite front\n| a b  \n"
  expect frames_of("{sprites}place front 1 1\nplace back 1 1")[0].sketch() == "|#a b##|\n"
}

test "a row that's blank or short hides nothing, and a sprite that's cut off keeps its indent" {
  sprites =
    "size 3 3\nsprite back\n|###\n|###\n|###\nsprite front\n|  a\n|   \n|bc d\nplace back 1 1\n"
  expect frames_of("{sprites}place front 0 1")[0].sketch() == "|#a#|\n|###|\n|c d|\n"
  expect frames_of("{sprites}place front 2 0")[0].sketch() == "|###|\n|#bc|\n|###|\n"
}

test "a color applies to all of a sprite but its spaces" {
  frames = frames_of("size 3 1\nsprite s red\n|a b\nplace s 1 1\nwait 1\ncolor s blue")
  expect frames[0].cells == [Cell('a', :red), frame.blank, Cell('b', :red)]
  expect frames[1].cells == [Cell('a', :blue), frame.blank, Cell('b', :blue)]
}

test "a move is spread evenly over its frames" {
  expect film("place o 1 1; move o to 5 1 over 4") == "| o   |  o  |   o |    o|"
  expect film("place o 5 1; move o by -4 0 over 2") == "|  o  |o    |"
  expect film("place o 1 1; move o by 1 0 over 3") == "|o    | o   | o   |"
  expect film("place o 1 1; move o to 4 1") == "|   o |"
}

test "a move that's halfway between two cells is shown in the further one, in either direction" {
  expect film("place o 2 1; move o by 1 0 over 2") == "|  o  |  o  |"
  expect film("place o 2 1; move o by -1 0 over 2") == "|o    |o    |"
}

test "sprites move at the same time" {
  expect film("sprite x; |x; place o 1 1; place x 5 1; move o by 2 0 over 2; move x by -1 0")
    == "| o x |  ox |"
}

test "a later statement takes over from a move that's under way" {
  moving = "place o 1 1; move o to 5 1 over 4; wait 1"
  expect film("{moving}; move o by -1 0") == "| o   |o    |"
  expect film("{moving}; place o 4 1") == "| o   |   o |"
  expect film("{moving}; hide o") == "| o   |     |"
}

test "the next statement finds a sprite where a move without `over` sent it" {
  expect film("place o 1 1; repeat 2; move o to 1 1; move o to 4 1 over 3; wait 3; end")
    == "| o   |  o  |   o | o   |  o  |   o |"

  frames = frames_of("size 4 2\nsprite o\n|o\nplace o 1 1\nmove o by 2 0\nmove o by 0 1")
  expect frames.map(picture => picture.sketch()) == ["|    |\n|  o |\n"]
}

test "a move with `over` waits for a frame, even if it's `over 1`" {
  statements = """
    size 6 1
    sprite o
    |o
    place o 1 1
    move o to 5 1 over 4
    wait 1
    move o by 4 0
    move o by -2 0 over 2
    wait 2
    move o to 1 1 over 1
    move o by 1 0
    """
  expect frames_of(statements).map(picture => picture.sketch())
    == ["| o    |\n", "|    o |\n", "|   o  |\n", "|    o |\n"]
}

type Small = Int where -2 <= it <= 4
type Brief = Int where 1 <= it <= 3

type Order =
  | place(Small, Small)
  | move_to(Small, Small, over: Brief?)
  | move_by(Small, Small, over: Brief?)
  | recolor
  | hide
  | wait(Brief)

// Writes a script's lines, and follows its sprite so as to know where each move starts.
type Director {
  text: Text = "size 5 5\nsprite o\n|ab\n|cd\n",
  position: (Int, Int)? = none,
  path: List<(Int, Int)> = [],  // Where the coming frames will show it.
}

fn Director.give(edit self, order: Order, places_for_moves: Bool) {
  match order {
    :place(x, y) => @settle("place o {x} {y}", (x, y))
    :hide => @settle("hide o", none)
    :recolor => @text.add("color o red\n")
    :move_to(x, y, over) => @move("move o to {x} {y}", (x, y), over, places_for_moves)
    :move_by(x, y, over) => if @position is some(from) {
      @move("move o by {x} {y}", (from.0 + x, from.1 + y), over, places_for_moves)
    }
    :wait(frames) => {
      @text.add("wait {frames}\n")
      for _ in 0..min(frames, @path.size) { @position = @path.remove(0) }
    }
  }
}

fn Director.settle(edit self, line: Str, position: (Int, Int)?) {
  self = Director { text: "{@text}{line}\n", position }
}

// A hidden sprite's move is left out, since the script would be refused.
fn Director.move(edit self, line: Str, to: (Int, Int), over: Brief?, places_for_moves: Bool) {
  from = @position else return
  frames =
    over else return @settle(if places_for_moves { "place o {to.0} {to.1}" } else { line }, to)
  @text.add("{line} over {frames}\n")
  @path = List.filled_by(
    frames,
    done => (part_way(from.0, to.0, done + 1, frames), part_way(from.1, to.1, done + 1, frames)),
  )
}

test "any script shows the same frames with a `place` for each move without `over`" (
  orders: [Order],
) {
  var moving = Director {}, placing = Director {}
  for order in [Order.place(2, 2)][..] + orders {
    moving.give(order, places_for_moves: false)
    placing.give(order, places_for_moves: true)
  }

  expect frames_of(moving.text) == frames_of(placing.text)
}

test "repeats nest" {
  expect film("place o 0 1; repeat 2; repeat 2; move o by 1 0; wait 1; end; wait 1; end")
    == "|o    | o   | o   |  o  |   o |   o |"
}

test "the longest move doesn't overflow" {
  expect film("place o -1000000000 1; move o to 1000000000 1 over 2") == "|     |     |"
  expect part_way(-1_000_000_000, 1_000_000_000, 999_999_999, 1_000_000_000) == 999_999_998
}

test "a move that can't be made is a mistake" {
  expect film("move o to 1 1") fails Mistake {
    line: 4,
    message: "a sprite has to be placed before it can move",
  }

  expect film("place o 1 1; move o by 1000000000 0") fails Mistake {
    line: 5,
    message: "this moves the sprite too far",
  }

  expect film("place o 0 1; move o by 1000000000 0; move o by 1 0") fails Mistake {
    line: 6,
    message: "this moves the sprite too far",
  }
}

test "any script has the frames that a plain model of README.md gives" (seed: u64) {
  var rng = random.new(seed)
  (text, expected) = script_model.random_script(edit rng)
  if expected is some(frames) {
    expect frames_of(text) == frames
  } else {
    expect frames_of(text) fails Mistake {
      message: "a sprite has to be placed before it can move",
      ..,
    }
  }
}

fn holds_of(text: Str) -> List<Bool> {
  banner = script.parse(text)
  var running = Animation(banner), holds = List<Bool>()
  while running.next() is not none { holds.push(running.is_held) }
  holds
}

test "a hold shows frames as a wait does, and those after the last statement aren't held" {
  statements = "place o 1 1; move o to 5 1 over 4; wait 1; hold 2"
  expect film(statements) == "| o   |  o  |   o |    o|"
  expect holds_of("size 5 1; sprite o; |o; {statements}".replace("; ", "\n"))
    == [false, true, true, false]
}

test "any script holds the frames that the plain model does" (seed: u64) {
  var rng = random.new(seed)
  (text, some(shots)) = script_model.random_script_with_holds(edit rng) else return
  expect holds_of(text) == shots.map(shot => shot.is_held)
}
