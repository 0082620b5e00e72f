// Moves the rows that are already on the screen up or down, to where the next frame has them.
import ./draft { Draft }
import ./frame { Cell, Frame, blank }
import ./screen { Screen, Spot }
import ./shift { Shift }
import ./slide
import ./terminal { Action, counted }

// Counting cells is only a guess at the bytes saved, so this many are finished and compared.
const shifts_to_try = 3

// Rows that move diagonally only match once they've slid as well. This is how far to look for that,
// and roughly the bytes that a slide takes.
const max_drift = 2
const slide_penalty = 5

// Returns drafts that begin by scrolling some rows up or down, in each way that the terminal can.
pub fn scrolled(start: Draft, target: Frame) -> List<Draft> {
  drift = if slide.is_possible(start.terminal) { max_drift } else { 0 }
  shifts =
    shift.helpful(target.height, (to, from) => row_misses(start.screen, from, target, to, drift))
  var drafts = List<Draft>(), tried = 0

  // Fewer commands are needed for a range that reaches the edges.
  for band in shifts.sorted_by(band => (-band.gain, band.start - band.end)) {
    ways = ways_to_scroll(start, band)
    tried += Int(not ways.is_empty())
    drafts.append(ways)
    if tried == shifts_to_try { break }
  }

  drafts
}

// Counts the wrong cells if row `to` got what's in row `from`, and then slid by up to `drift`
// cells.
fn row_misses(shown: Screen, from: Int?, target: Frame, to: Int, drift: Int) -> Int {
  wanted = target.row(to)
  have = shown.row(from else return wanted.count(cell => cell != blank))
  var fewest = differences(have, wanted)
  for distance in 1..=min(drift, wanted.size) {
    if fewest <= slide_penalty + distance { break }

    kept = wanted.size - distance
    going_left = differences(have[distance..], wanted[..kept])
    going_right = differences(have[..kept], wanted[distance..])
    fewest = min(fewest, min(going_left, going_right) + slide_penalty + distance)
  }

  fewest
}

fn differences(have: [Cell?], wanted: [Cell]) -> Int {
  var count = 0
  for column, cell in wanted { count += Int(have[column] != cell) }
  count
}

fn ways_to_scroll(start: Draft, band: Shift) -> List<Draft> {
  height = start.screen.height
  count = band.distance.abs()
  var ways = List<Draft>()
  by_lines = start.attempt((edit next) => {
    for change in band.edits(height) {
      next.move_to(Spot { row: change.at, column: 0 })
      next.send(counted(if change.inserts { :insert_lines } else { :delete_lines }, count))
    }
  })

  if by_lines is some(way) { ways.push(way) }
  if band.start > 0 or band.end < height { return ways }

  top = Spot { row: 0, column: 0 }
  bottom = Spot { row: height - 1, column: 0 }
  here = if start.screen.cursor is :at(spot) { spot } else { top }
  whole_screen: List<(Spot, Action)> = if band.distance < 0 {
    [(here, :scroll_up), (Spot { ..here, row: height - 1 }, :newline), (bottom, :linefeed)]
  } else {
    [(here, :scroll_down), (top, :reverse_linefeed)]
  }

  for (spot, action) in whole_screen {
    by_scrolling = (copy start).attempt((edit next) => {
      next.move_to(spot)
      next.send(counted(action, count))
    })

    if by_scrolling is some(way) { ways.push(way) }
  }

  ways
}
