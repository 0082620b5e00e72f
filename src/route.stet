// Finds the cheapest way to move the cursor, without changing what's on the screen.
import ./screen { Cursor, Spot, cursor_at }
import ./terminal { Action, Op, Terminal, addressed, counted, plain }

pub data Route { ops: List<Op> = [], cost: Int = 0 }

// Returns none if the terminal's commands can't get there.
pub fn find(described: Terminal, from: Cursor, to: Spot) -> Route? {
  if from == :at(to) { return Route {} }

  direct = step(described, addressed(:goto, to.row, to.column))
  by_home = then(step(described, plain(:home)), from_row(described, cursor_at(0, 0), to))
  var best = cheaper(cheaper(direct, by_home), from_row(described, from, to))
  if from is :at(_) { return best }

  // `goto_row` works from anywhere. From the row above, a newline can then set the column.
  for landing in [to.row, max(to.row - 1, 0)] {
    there = step(described, addressed(:goto_row, landing, 0)) else break
    best = cheaper(best, then(there, from_row(described, :in_row(landing), to)))
  }

  best
}

// It changes column first, because that's what brings the cursor back from past the end.
fn from_row(described: Terminal, from: Cursor, to: Spot) -> Route? {
  row = try from.row(described.height)
  straight = then(change_column(described, from, to.column), change_row(described, row, to.row))
  newline_cost = described.cost(plain(:newline)) else return straight
  across = along_row(described, 0, to.column) else return straight

  // Most jumps end here, and are spared the search below.
  if straight is some(way) and way.cost <= newline_cost + across.cost { return straight }

  cheaper(straight, then(by_newlines(described, row, from is :past_end(_), to.row), across))
}

// Reaches the start of a row by newlines alone, or by one in place of a carriage return.
fn by_newlines(described: Terminal, from: Int, is_past_end: Bool, to: Int) -> Route? {
  alone = if to > from { travel(described, :newline, to - from) } else { none }
  var best = cheaper(alone, with_newline(described, from, from, to))
  if is_past_end { return best }

  // It's best sent first or last, unless there's no room for it at either end.
  if to > 0 {
    return cheaper(best, with_newline(described, from, to - 1, to))
  }

  if from == described.height - 1 {
    for at in 0..from { best = cheaper(best, with_newline(described, from, at, to)) }
  }

  best
}

// Changes row, and sends one newline from row `at` on the way. It would scroll in the last row.
fn with_newline(described: Terminal, from: Int, at: Int, to: Int) -> Route? {
  if at == described.height - 1 { return none }

  there = then(change_row(described, from, at), step(described, plain(:newline)))
  then(there, change_row(described, at + 1, to))
}

fn change_column(described: Terminal, from: Cursor, to: Int) -> Route? {
  by_return = then(step(described, plain(:carriage_return)), travel(described, :right, to))
  direct = if from is :at(spot) {
    along_row(described, spot.column, to)
  } else {
    step(described, addressed(:goto_column, 0, to))
  }

  cheaper(direct, by_return)
}

fn along_row(described: Terminal, from: Int, to: Int) -> Route? {
  relative = travel(described, if to < from { :left } else { :right }, (to - from).abs())
  cheaper(relative, step(described, addressed(:goto_column, 0, to)))
}

// A line feed is safe here, since it only scrolls when it would leave the screen.
fn change_row(described: Terminal, from: Int, to: Int) -> Route? {
  distance = (to - from).abs()
  moving = travel(described, if to < from { :up } else { :down }, distance)
  feeding = travel(described, if to < from { :reverse_linefeed } else { :linefeed }, distance)
  cheaper(cheaper(moving, feeding), step(described, addressed(:goto_row, to, 0)))
}

fn travel(described: Terminal, action: Action, distance: Int) -> Route? {
  if distance == 0 { Route {} } else { step(described, counted(action, distance)) }
}

fn step(described: Terminal, op: Op) -> Route? { Route { cost: try described.cost(op), ops: [op] } }

fn then(take first: Route?, take second: Route?) -> Route? {
  var route = try first
  rest = try second
  route.cost += rest.cost
  route.ops.append(rest.ops)
  route
}

fn cheaper(take first: Route?, take second: Route?) -> Route? {
  if first is some(a) and second is some(b) and b.cost < a.cost { return second }
  first else second
}
