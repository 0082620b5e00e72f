import ./description

// Each command is spelled as an escape and a letter, which the cases write as ^ and the letter.
const commands = [
  `home \eH`,
  `goto \eG{row},{column};`,
  `goto_row \eV{row};`,
  `goto_column \eC{column};`,
  `carriage_return \r`,
  `up \eu`,
  `down \ed`,
  `left \el`,
  `right \er`,
  `linefeed \n`,
  `newline \eN`,
  `reverse_linefeed \eM`,
  `clear \eZ`,
  `erase_all \eA`,
  `erase_below \eJ`,
  `erase_right \eK`,
  `erase_left \eB`,
  `erase_chars \eX{count};`,
  `scroll_up \eS`,
  `scroll_down \eT`,
  `insert_lines \eL`,
  `delete_lines \eD`,
  `insert_chars \eI`,
  `insert_chars \e@{count};`,
  `delete_chars \eP`,
  `repeat \eR{count};`,
  `fill \0`,
]

fn small_terminal(margin: Margin) -> Terminal {
  description.parse("size 3 3\nbaud 300\nmargin {margin.name}\n{commands.join("\n")}")
}

// Plays a stream on a screen that shows abc, def and gh, with the cursor on the e.
fn after(margin: Margin, stream: Str) -> Text {
  described = small_terminal(margin)
  bytes = "^Zabc^G2,1;def^G3,1;gh^G2,2;{stream}".replace("^", "\u{1b}")
  shown = Screen(described).played(described, bytes) else return "undefined"
  cells = shown.cells.map(cell => cell else panic("the screen was cleared"))
  Frame { width: 3, height: 3, cells }.sketch().replace("|\n|", "/").trim_chars(ascii_set("|\n"))
}

test after {
  :stay, "^Hx^G3,1;y"   => "xbc/def/yh "
  :stay, "^V1;x^C1;y"   => "yxc/def/gh "
  :stay, "^u^lx^d^ry"   => "xbc/dey/gh "
  :stay, "\rx^Ny"       => "abc/xef/yh "
  :stay, "\n\nx"        => "def/gh / x "
  :stay, "^M^Mx"        => " x /abc/def"
  :stay, "^Ax"          => "   / x /   "
  :stay, "^Zx"          => "x  /   /   "
  :stay, "^J"           => "abc/d  /   "
  :stay, "^K"           => "abc/d  /gh "
  :stay, "^B"           => "abc/  f/gh "
  :stay, "^X1;"         => "abc/d f/gh "
  :stay, "^Sx"          => "def/gx /   "
  :stay, "^Tx"          => "   /axc/def"
  :stay, "\r^L"         => "abc/   /def"
  :stay, "\r^D"         => "abc/gh /   "
  :stay, "^I"           => "abc/d e/gh "
  :stay, "^P"           => "abc/df /gh "
  :stay, "\rx\u{0}^R2;" => "abc/xxx/gh "
  :stay, "123"          => "abc/d13/gh "
  :wrap, "123"          => "abc/d12/3h "
  :wrap, "12345"        => "d12/345/   "
  :deferred, "12345"    => "abc/d12/345"
  :deferred, "123456"   => "d12/345/6  "
  :deferred, "12\r3"    => "abc/312/gh "
  :deferred, "12^A\r3"  => "   /3  /   "
}

test "what real terminals disagree on is undefined" {
  stream =
    each("^u^u", "^G4,1;", "^L", "^X3;", "^X0;", "^R1;", "x^R2;", "12^l", "12\n", "12^K", "^?")
  expect after(:deferred, stream) == "undefined"
}

test "a row alone doesn't say where a character goes" {
  expect after(:deferred, each("12^V1;x", "12^Ax")) == "undefined"
  expect after(:deferred, "12^V1;\rx") == "xbc/d12/gh "
}

test "a cell that a long insert may leave as it was is unknown, unless it was blank" {
  (row, middle): (Str, Cell?) = each(("abc", none), ("a c", some(blank)))
  described = small_terminal(:stay)
  shown = Screen(described).played(described, "\u{1b}Z{row}\r\u{1b}@2;") else panic("it's defined")
  expect shown.row(0) == [some(blank), middle, some(Cell('a', :default))]
}

test "nothing is assumed about the screen before the stream" {
  described = small_terminal(:stay)
  expect not Screen(described).shows(Frame.empty(3, 3))
  expect Screen(described).played(described, each("x", "\r", "\n")) is none
}
