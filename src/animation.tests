fn frames_of(text: Str) -> List<Frame> {
  var frames = List<Frame>()
  each_frame(script.parse(text), picture => frames.push(picture))
  frames
}

// Runs statements on a strip of five cells, with a sprite o, and returns the frames side by side.
fn film(statements: Str) -> Text {
  frames = frames_of("size 5 1\nsprite o\n|o\n{statements.replace(";", "\n")}")
  frames.map(picture => picture.sketch()).join("").replace("|\n|", "|").trim_end()
}

test "a wait shows frames, and the end shows what's changed since the last one" {
  expect film("") == "|     |"
  expect film("place o 2 1") == "| o   |"
  expect film("place o 2 1; wait 2") == "| o   | o   |"
  expect film("place o 2 1; wait 1; place o 5 1; wait 1; hide o") == "| o   |    o|     |"
}

test "a sprite is cut off at each edge" {
  box = "size 3 2\nsprite box\n|ab\n|cd\n"
  expect frames_of("{box}place box 0 0")[0].sketch() == "|d  |\n|   |\n"
  expect frames_of("{box}place box 3 2")[0].sketch() == "|   |\n|  a|\n"
  expect frames_of("{box}place box -1000000000 1000000000") == [Frame.empty(3, 2)]
}

test "a later sprite is in front, and only its outer spaces are see-through" {
  sprites = "size 6 1\nsprite back\n|######\nsprite front\n| a b  \n"
  expect frames_of("{sprites}place front 1 1\nplace back 1 1")[0].sketch() == "|#a b##|\n"
}

test "a color applies to all of a sprite but its spaces" {
  frames = frames_of("size 3 1\nsprite s red\n|a b\nplace s 1 1\nwait 1\ncolor s blue")
  expect frames[0].cells == [Cell('a', :red), frame.blank, Cell('b', :red)]
  expect frames[1].cells == [Cell('a', :blue), frame.blank, Cell('b', :blue)]
}
