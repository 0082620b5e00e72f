import ./helpers { picture, readable, showing, terminal_for }

// Returns the bytes that change one frame into another, starting with the cursor at the top left.
fn change(lines: Str, from: Str, to: Str) -> Text {
  target = picture(to)
  described = terminal_for(target, "margin stay; {lines}")
  before = showing(described, picture(from))
  bytes = shortcut(described, before, target, 1000) else return "unable"
  expect before.played(described, bytes) is some(after) and after.shows(target)
  readable(bytes)
}

const right = `right \e{count}R`

test "a frame that hasn't changed is free" { expect change("", "ab/cd", "ab/cd") == "" }

test "a short gap is overwritten, and a long one is jumped" {
  expect change(right, "abcdefghij", "xbcyefghiz") == "xbcy^5Rz"
  expect change("", "abcdefghij", "xbcyefghiz") == "xbcyefghiz"
}

test "a gap is jumped if overwriting it would take two changes of color" {
  lines = right + `; color default \e[m; color red \e[31m`
  expect change(lines, "aBc", "xBy") == "x^1Ry"
}

test "each kind of erase is used where it pays" {
  expect change(`erase_right \eK`, "abcdefg", "ax     ") == "ax^K"
  expect change(`erase_right \eK`, "abcdefg", "xycdef ") == "xycdef "
  expect change(`erase_below \eJ`, "abcd/efgh", "a   /    ") == "a^J"
  expect change(`erase_chars \eX{count};`, "abcdefg", "      g") == "^X6;"
  expect change(right + `; erase_left \eB`, "abcdefgh", "       h") == "^6R^B"
  expect change(`clear \eZ; newline \n`, "abcd/efgh", "    /x   ") == "^Z\nx"
}

test "a slow command is avoided" {
  expect change(`erase_right \eK length 20; fill \0`, "abcdefg", "ax     ") == "ax     "
}

test "a run of one character is repeated" {
  expect change(`repeat \eb{count};`, "abcdefghi", "--------i") == "-^b7;"
}

const goto = `goto \e{row},{column};`

test "a wipe is chosen by where it leaves the cursor, as well as by its length" {
  lines = goto + `; margin stay; clear \eZZ; erase_all \eJ`
  target = picture("a       x/         ")
  described = terminal_for(target, lines)
  bytes = shortcut(described, Screen(described), target, 1000) else []
  expect readable(bytes) == "^ZZa^1,9;x"
}

test "the whole screen scrolls by whatever the terminal has" {
  (poem, risen, sunk) = ("aaaa/bbbb/cccc", "bbbb/cccc/x   ", "x   /aaaa/bbbb")
  expect change(`linefeed \n; carriage_return \r`, poem, risen) == "\n\n\nx"
  expect change(`newline \n`, poem, risen) == "\n\n\nx"
  expect change(`scroll_up \eS; down \eB`, poem, risen) == "^S^B^Bx"
  expect change(`delete_lines \eD; down \eB`, poem, risen) == "^D^B^Bx"
  expect change(`reverse_linefeed \eM`, poem, sunk) == "^Mx"
  expect change(`scroll_down \eT`, poem, sunk) == "^Tx"
  expect change(`insert_lines \eL`, poem, sunk) == "^Lx"
}

test "a band scrolls between a header and a footer" {
  lines = goto + `; linefeed \n; insert_lines \eL; delete_lines \eD`
  expect change(lines, "header/aaaaaa/bbbbbb/cccccc/footer", "header/bbbbbb/cccccc/x     /footer")
    == "\n^D\n\n^Lx"
}

test "a scroll isn't used where overwriting is cheaper" {
  expect change(goto + `; scroll_down \eT length 30; fill \0`, "ab/  ", "  /ab") == "  ^2,1;ab"
}

const sliding = goto + `; insert_chars \eI; delete_chars \eP; linefeed \n`

test "a ticker slides along its row" {
  expect change(sliding, "welcome to our", "elcome to our ") == "^P"
  expect change(sliding, "welcome to our serve 12:30", "elcome to our server 12:30")
    == "^P^1,20;^Ir"
}

test "each row of a sprite slides" {
  expect change(sliding, "abcdef  /ghijkl  ", " abcdef / ghijkl ") == "^I\n^I"
}

test "a sprite that moves diagonally scrolls and slides" {
  lines = sliding + `; scroll_up \eS`
  expect change(lines, "         /abcdefgh ", " abcdefgh/         ") == "^S^I"

  // Neither the scroll nor the slides put any cell right alone.
  expect change(
    lines,
    "abcdefghijklmnop/qrstuvwxyz012345/6789!#$%&()*+,-.",
    " qrstuvwxyz01234/ 6789!#$%&()*+,-/xxxxxxxxxxxxxxxx",
  ) == "^S^I\n^I\nxxxxxxxxxxxxxxxx"
}
