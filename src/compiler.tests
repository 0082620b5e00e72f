import ./helpers { picture, readable, terminal_for }

fn obstacle_to(lines: Str, rows: Str) -> Obstacle? {
  described = terminal_for(picture("  /  "), lines)
  var shown = Screen(described)
  _ = advance(edit shown, described, picture(rows)) catch obstacle { return obstacle }
  none
}

test obstacle_to {
  `margin wrap; clear \eZ`, "ab/c " => none
  `margin wrap; clear \eZ`, "abc"   => Obstacle.too_large(3, 1)
  `margin wrap; clear \eZ`, "a/b/c" => Obstacle.too_large(1, 3)
  `margin wrap; clear \eZ`, "A"     => Obstacle.lacks_color(:red)
  `margin wrap; clear \eZ`, "é"     => Obstacle.lacks_glyph('é')
  `margin wrap; clear \eZ`, "ab/cd" => Obstacle.corner_scrolls
  `margin wrap; newline \n`, "a"    => Obstacle.lacks_commands
}

test "a stream ends in the default color, below the banner" {
  lines = `margin stay; clear \eZ; newline \n; color default \e0; color red \e1`
  described = terminal_for(picture("  /  /  "), lines)
  stream = compile(script.parse("size 1 2\nsprite a red\n|a\nplace a 1 1"), described)
  expect stream.updates.map(update => readable(update.bytes)) == ["^0^Z^1a"]
  expect readable(stream.ending) == "^0\n\n"
}
