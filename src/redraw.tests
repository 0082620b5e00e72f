import ./helpers { picture, readable, showing, terminal_for }

// Returns the bytes that draw a first frame.
fn drawn(lines: Str, rows: Str) -> Text {
  target = picture(rows)
  described = terminal_for(target, lines)
  before = Screen(described)
  bytes = redraw(described, before, target) else return "unable"
  expect before.played(described, bytes) is some(after) and after.shows(target)
  readable(bytes)
}

test "a redraw wipes the screen or writes over it, whichever is shorter" {
  lines = `margin stay; home \eH; erase_below \eJ; newline \n`
  expect drawn(lines, " a  /    /b   ") == "^H^J a\n\nb"
  expect drawn(lines, "abcd/efg ") == "^Habcd\nefg "
}

test "a newline does for a carriage return on the way to a distant row" {
  expect drawn(`margin stay; clear \eZ; newline \n; down \e{count}B`, "a /  /  /  /  /  /  /b ")
    == "^Za\n^6Bb"
}

test "a cursor that's past the end is still in its row after an erase" {
  target = picture("a    /     ")
  lines = `margin deferred; goto \e[{row};{column}H; carriage_return \r; erase_all \eA`
  described = terminal_for(target, lines)
  before = Screen { ..showing(described, picture("bcdef/     ")), cursor: :past_end(0) }
  expect readable(redraw(described, before, target) else []) == "^A\ra"
}

test "a color is reset at first, and then sent only when it changes" {
  expect drawn(`margin stay; home \eH; color default \e0; color red \e1`, "aB Cd")
    == "^0^Ha^1B C^0d"
}

test "a terminal that can only clear and wrap is enough" {
  expect drawn(`margin wrap; clear \eZ`, "a  /b  ") == "^Za  b "
}

test "the corner isn't written where that would scroll" {
  expect drawn(`margin deferred; home \eH`, "ab/cd") == "^Habcd"
  expect drawn(`margin wrap; home \eH; erase_right \eK`, "ab/c ") == "^Habc^K"
  expect drawn(`margin wrap; home \eH; left \el; insert_chars \eI`, "ab/cd") == "^Habc^ld^l^Ic"
  expect drawn(`margin wrap; clear \eZ; left \el`, "ab/cd") == "unable"
}

test "the corner is blanked in the cheapest way" {
  slow = `margin wrap; home \eH; fill \0; erase_right \eK length 20`
  expect drawn(slow + `; erase_chars \eX{count};`, "ab/c ") == "^Habc^X1;"
  expect drawn(slow + `; left \el; insert_chars \eI`, "ab/c ") == "^Habc^l ^l^Ic"
}

test "a terminal that can't find the top can't be drawn on" {
  expect drawn(`margin stay; newline \n`, "a") == "unable"
}
