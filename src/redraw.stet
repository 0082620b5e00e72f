// Simply redraws the screen, with no regard for what's on it. No frame may cost more than this.
import ./draft { Draft, cheaper }
import ./frame { Frame, blank }
import ./screen { Screen, Spot }
import ./terminal { Terminal, plain }

// Returns the shortest way, or none if the terminal's commands aren't enough to draw the frame.
pub fn redraw(described: Terminal, before: Screen, target: Frame) -> List<u8>? {
  start = Draft(described, before)
  var best = start.attempt((edit next) => write_every_cell(edit next, target))
  for empty in wipes(start) {
    rows = empty.attempt((edit next) => write_rows(edit next, target))

    // A terminal that can't move down only reaches a row by wrapping into it.
    best =
      cheaper(best, rows else empty.attempt((edit next) => write_every_cell(edit next, target)))
  }

  described.spell((try best).ops)
}

// Blanks the whole screen in each way that the terminal can, cheapest first. They leave the cursor
// in different places, so any of them may be the cheapest once the frame is finished.
pub fn wipes(take start: Draft) -> List<Draft> {
  by_clearing = start.attempt((edit next) => next.send(plain(:clear)))
  by_erasing = start.attempt((edit next) => next.send(plain(:erase_all)))
  from_the_top = start.attempt((edit next) => {
    next.move_to(Spot { row: 0, column: 0 })
    next.send(plain(:erase_below))
  })

  var ways = List<Draft>()
  for way in take [by_clearing, by_erasing, from_the_top] {
    if take way is some(empty) { ways.push(empty) }
  }

  ways.sort_by(way => way.cost)
  ways
}

// Writes each row of a blank screen as far as its last character.
fn write_rows(edit next: Draft, target: Frame) {
  for row in 0..target.height {
    last = target.row(row).find_last_where(cell => cell != blank) else continue
    start = row * target.width
    write_cells(edit next, target, start, min(start + last + 1, next.writable_cells()))
  }

  next.finish_corner(target)
}

fn write_every_cell(edit next: Draft, target: Frame) {
  write_cells(edit next, target, 0, next.writable_cells())
  next.finish_corner(target)
}

fn write_cells(edit next: Draft, target: Frame, start: Int, end: Int) {
  for index in start..end { next.write(next.screen.spot(index), target.cells[index]) }
}
