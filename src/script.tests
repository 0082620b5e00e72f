import random
import ./script_model

// Returns what's wrong with a script that has these lines after a size and a sprite named a.
fn complaint(lines: Str) -> Text {
  _ = parse("size 4 2\nsprite a\n{lines}") catch mistake {
    return "{mistake.line else 0}: {mistake.message}"
  }

  "nothing"
}

test complaint {
  "place a 1 1  # a comment" => "nothing"
  "jump a"                   => "3: `jump` isn't a statement"
  "place b 1 1"              => "3: no sprite named `b` comes before this"
  "place a 1"                => "3: expected a row"
  "hide a now"               => "3: didn't expect `now`"
  "color a pink"             => "3: `pink` isn't a color"
  "wait 0"                   => "3: expected a number from 1 to 1000000000, but found `0`"
  "hold 0"                   => "3: expected a number from 1 to 1000000000, but found `0`"
  "repeat 2\nhold 1\nend"    => "nothing"
  "move a 1 1"               => "3: expected `to` or `by`"
  "repeat 2\nwait 1"         => "3: this `repeat` has no `end`"
  "end"                      => "3: this `end` has no `repeat`"
  "repeat 2\nhide a\nend"    => "5: a `repeat` needs a `wait` before its `end`"
  "sprite a"                 => "3: there's already a sprite named `a`"
  "size 4 2"                 => "3: `size` was already given"
  "wait 1\n\n|x"             => "5: a row of art has to follow `sprite`"
}

test "art can't hold a character that a terminal would act on, or that isn't one cell wide" {
  code = each("0000", "0009", "001B", "007F", "009B", "0301", "202E", "4E16")
  char = Char.of(u32(code.parse_digits(16) else 0)) else panic("it's a character")
  expect complaint("|a{char}b") == "3: the character U+{code} doesn't fill one cell"
}

test "art can't hold a code that Unicode gives no character" {
  expect complaint("|a\u{378}b") == "3: the character U+0378 doesn't fill one cell"
  expect complaint("|a\u{ffff}b") == "3: the character U+FFFF doesn't fill one cell"
  expect complaint("|a\u{e0080}b") == "3: the character U+E0080 doesn't fill one cell"
}

test "art can hold a no-break space, and a font's private symbols" {
  expect complaint("|a\u{a0}\u{e0b0}b") == "nothing"
}

test "a script needs a size that's in range" {
  expect parse("") fails Mistake { line: none, message: "`size` is missing" }
  expect parse(each("size 0 1", "size 1 1001")) fails Mistake { line: some(1), .. }
}

test "a byte-order mark and CR LF are accepted" {
  read = parse("\u{feff}size 3 1\r\nfps 4\r\nsprite a\r\n| x\r\n")
  expect read.frames_per_second == 4
  expect read.sprites[0].rows == [ArtRow { text: " x", indent: 1, glyphs: ['x'] }]
}

test "any script can be drawn out to 100,000 frames, and no further" (seed: u64) {
  var rng = random.new(seed)
  (text, frames) = script_model.random_script(edit rng)
  room = 100_000 - (frames else return).size
  _ = parse("wait {room}\n{text}")
  expect parse("wait {room + 1}\n{text}") fails Mistake {
    line: none,
    message: "a script may have at most 100,000 frames",
  }
}
