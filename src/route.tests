import ./description
import ./screen { Screen, cursor_at }

const moves = [
  `home \e[H`,
  `goto \e[{row};{column}H`,
  `goto_row \e[{row}d`,
  `goto_column \e[{column}G`,
  `carriage_return \r`,
  `up \e[{count}A`,
  `down \e[{count}B`,
  `right \e[{count}C`,
  `left \e[{count}D`,
  `left \b`,
  `linefeed \n`,
  `newline \eE`,
  `reverse_linefeed \eM`,
]

fn terminal_with(commands: [Str]) -> Terminal {
  description.parse("size 80 24\nbaud 300\nmargin deferred\n{commands.join("\n")}")
}

fn way(from: Cursor, row: Int, column: Int) -> Text {
  described = terminal_with(moves)
  found = find(described, from, Spot { row, column }) else panic("goto reaches everything")
  described.spell(found.ops).utf8_lossy().replace("\u{1b}", "^")
}

test way {
  cursor_at(9, 9), 9, 9     => ""
  cursor_at(9, 9), 9, 7     => "\u{8}\u{8}"
  cursor_at(9, 9), 10, 0    => "\r\n"
  cursor_at(9, 9), 8, 9     => "^M"
  cursor_at(9, 9), 9, 12    => "^[3C"
  cursor_at(9, 9), 0, 0     => "^[H"
  cursor_at(9, 9), 20, 50   => "^[21;51H"
  Cursor.past_end(9), 9, 78 => "^[79G"
  Cursor.unknown, 1, 0      => "^[H\n"
}

test "some terminals can't get everywhere" {
  teletype = terminal_with([`carriage_return \r`, `linefeed \n`])
  expect find(teletype, cursor_at(5, 5), Spot { row: 7, column: 0 }) is some(Route { cost: 3, .. })
  expect find(teletype, cursor_at(5, 5), Spot { row: 4, column: 0 }) is none
  expect find(teletype, :unknown, Spot { row: 0, column: 0 }) is none
}

type Row = Int where 0 <= it < 24
type Column = Int where 0 <= it < 80

test "a route arrives, costs what it says and changes no cell" (
  missing: [Bool; 13],
  from: (Row, Column),
  to: (Row, Column),
) {
  var commands = List<Str>()
  for index, command in moves {
    if not missing[index] { commands.push(command) }
  }

  described = terminal_with(commands)
  cursor = each(cursor_at(from.0, from.1), Cursor.past_end(from.0), Cursor.unknown)
  before = Screen { ..Screen(described), cursor }
  found = find(described, cursor, Spot { row: to.0, column: to.1 }) else return
  bytes = described.spell(found.ops)
  expect bytes.size == found.cost
  expect before.played(described, bytes) == Screen { ..before, cursor: cursor_at(to.0, to.1) }
}
