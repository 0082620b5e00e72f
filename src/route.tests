import random { Rng }
import ./description
import ./screen { Screen, cursor_at }

const moves = [
  `home \e[H`,
  `goto \e[{row};{column}H`,
  `goto_row \e[{row}d`,
  `goto_column \e[{column}G`,
  `carriage_return \r`,
  `up \e[{count}A`,
  `down \e[{count}B`,
  `right \e[{count}C`,
  `left \e[{count}D`,
  `left \b`,
  `linefeed \n`,
  `newline \eE`,
  `reverse_linefeed \eM`,
]

fn terminal_with(commands: [Str]) -> Terminal {
  description.parse("size 80 24\nbaud 300\nmargin deferred\n{commands.join("\n")}")
}

fn way(from: Cursor, row: Int, column: Int) -> Text {
  described = terminal_with(moves)
  found = find(described, from, Spot { row, column }) else panic("goto reaches everything")
  described.spell(found.ops).utf8_lossy().replace("\u{1b}", "^")
}

test way {
  cursor_at(9, 9), 9, 9     => ""
  cursor_at(9, 9), 9, 7     => "\u{8}\u{8}"
  cursor_at(9, 9), 10, 0    => "\r\n"
  cursor_at(9, 9), 8, 9     => "^M"
  cursor_at(9, 9), 9, 12    => "^[3C"
  cursor_at(9, 9), 0, 0     => "^[H"
  cursor_at(9, 9), 20, 50   => "^[21;51H"
  Cursor.past_end(9), 9, 78 => "^[79G"
  Cursor.unknown, 1, 0      => "^[H\n"
}

test "some terminals can't get everywhere" {
  teletype = terminal_with([`carriage_return \r`, `linefeed \n`])
  expect find(teletype, cursor_at(5, 5), Spot { row: 7, column: 0 }) is some(Route { cost: 3, .. })
  expect find(teletype, cursor_at(5, 5), Spot { row: 4, column: 0 }) is none
  expect find(teletype, :unknown, Spot { row: 0, column: 0 }) is none
}

test "a newline finds the start of the last row, from the row above" {
  described = terminal_with([`reverse_linefeed \eM`, `newline \eE`])
  found = find(described, :in_row(23), Spot { row: 23, column: 0 })
  expect found is some(route) and route.ops == [plain(:reverse_linefeed), plain(:newline)]
}

type Row = Int where 0 <= it < 24
type Column = Int where 0 <= it < 80

test "a route arrives, costs what it says and changes no cell" (
  missing: [Bool; 13],
  from: (Row, Column),
  to: (Row, Column),
) {
  var commands = List<Str>()
  for index, command in moves {
    if not missing[index] { commands.push(command) }
  }

  described = terminal_with(commands)
  cursor =
    each(cursor_at(from.0, from.1), Cursor.past_end(from.0), Cursor.in_row(from.0), Cursor.unknown)
  before = Screen { ..Screen(described), cursor }
  found = find(described, cursor, Spot { row: to.0, column: to.1 }) else return
  bytes = described.spell(found.ops)
  expect bytes.size == found.cost
  expect before.played(described, bytes) == Screen { ..before, cursor: cursor_at(to.0, to.1) }
}

type ShortSide = Int where 1 <= it <= 12

// Makes a terminal that has some of the moves, of which some are slow.
fn random_terminal(width: Int, height: Int, edit rng: Rng) -> Terminal {
  var text = "size {width} {height}\nbaud 300\nmargin deferred\nfill \\0\n"
  for command in moves {
    if rng.below(2) == 0 {
      text.add("{command} length {if rng.below(4) == 0 { 1 + rng.below(20) } else { 1 }}\n")
    }
  }

  description.parse(text)
}

fn every_move(width: Int, height: Int) -> List<Op> {
  var ops: List<Op> = [plain(:home), plain(:carriage_return)]
  for row in 0..height {
    ops.push(addressed(:goto_row, row, 0))
    for column in 0..width { ops.push(addressed(:goto, row, column)) }
  }

  for column in 0..width { ops.push(addressed(:goto_column, 0, column)) }
  for action in [Action.up, :down, :left, :right, :linefeed, :newline, :reverse_linefeed] {
    for count in 1..max(width, height) { ops.push(counted(action, count)) }
  }

  ops
}

// If that holds from everywhere, then no series of moves beats a route either.
test "no first move leads to a cheaper route" (width: ShortSide, height: ShortSide, seed: u64) {
  var rng = random.new(seed)
  described = random_terminal(width, height, edit rng)
  for _ in 0..8 {
    row = [0, height - 1, rng.below(height)][rng.below(3)]
    from = [cursor_at(row, rng.below(width)), :past_end(row), :in_row(row), :unknown][rng.below(4)]
    to = Spot { row: rng.below(2) * rng.below(height), column: rng.below(2) * rng.below(width) }
    before = Screen { ..Screen(described), cursor: from }
    for op in every_move(width, height) {
      cost = described.cost(op) else continue
      var after = copy before
      after.apply(op) catch _ { continue }
      if after.cells == before.cells and find(described, after.cursor, to) is some(rest) {
        expect find(described, from, to) is some(found) and found.cost <= cost + rest.cost
      }
    }
  }
}

// Returns the one spot that the moves lead to from every cell of these rows, without scrolling.
fn meeting_place(described: Terminal, rows: [Int], ops: [Op]) -> Spot? {
  var ends = List<Cursor>()
  for row in rows {
    for column in 0..described.width {
      var after = Screen { ..Screen(described), cursor: cursor_at(row, column) }
      for op in ops {
        after.apply(op) catch _ { return none }
      }

      ends.push_unique(after.cursor)
      if ends.size > 1 or after.cells.any(cell => cell is not none) { return none }
    }
  }

  ends[0].next_spot()
}

// It tries each cell that the cursor could be in, and doesn't ask the model what a move does to a
// cursor that it has lost. With one column, that couldn't tell the cell from being past the end.
test "moves that end in one spot, wherever the cursor was, don't beat the route" (seed: u64) {
  var rng = random.new(seed)
  (width, height) = (2 + rng.below(3), 1 + rng.below(12))
  described = random_terminal(width, height, edit rng)
  var lost = Screen(described), rows = List.filled_by(height, row => row)
  if rng.below(2) == 0 {
    rows = [rng.below(height)]
    lost.cursor = :past_end(rows[0])
    lost.apply(plain(:erase_all))
  }

  priced = every_move(width, height).filter_map(op => (op, try described.cost(op)))
  for _ in 0..40 {
    var tried = Route {}
    for _ in 0..=rng.below(3) {
      (op, cost) = rng.choice(priced) else return
      tried.ops.push(op)
      tried.cost += cost
    }

    to = meeting_place(described, rows, tried.ops) else continue
    expect find(described, lost.cursor, to) is some(found) and found.cost <= tried.cost
  }
}
