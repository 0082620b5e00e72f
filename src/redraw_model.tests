// Adds up every simple redraw that README.md allows, to judge the one that marquee chooses. It
// draws nothing, and shares only the prices of commands and of routes, which have their own tests.
import ./frame { Cell, Color, Frame, blank }
import ./route
import ./screen { Cursor, Screen, Spot, cursor_at }
import ./terminal { Action, Op, Terminal, colored, counted, plain }

// The total is none once it has needed something that the terminal can't do.
type Bill { terminal: read Terminal, cursor: Cursor, pen: Color?, corner: Cell?, total: Int? = 0 }

// Returns none if the terminal has no simple redraw of the frame.
pub fn shortest(described: Terminal, before: Screen, target: Frame) -> Int? {
  corner = before.cells[before.cells.size - 1]
  var start = Bill { terminal: described, cursor: before.cursor, pen: before.pen, corner }
  if before.pen is none { start.use_color(:default) }

  var totals: List<Int?> = [start.after_writing(target, every_cell(target))]
  for wipe in [Action.clear, :erase_all, :erase_below] {
    empty = start.after_wiping(wipe)
    totals.push(
      empty.after_writing(target, row_texts(target))
        else empty.after_writing(target, every_cell(target))
    )
  }

  least(totals)
}

fn least(totals: [Int?]) -> Int? { totals.filter_map(total => total).min() }

fn every_cell(target: Frame) -> List<Spot> {
  List.filled_by(target.cells.size, at => Spot {
    row: at / target.width,
    column: at % target.width,
  })
}

// Lists each row's cells as far as its last character.
fn row_texts(target: Frame) -> List<Spot> {
  every_cell(target).filter(spot => target.row(spot.row)[spot.column..].any(cell => cell != blank))
}

fn Bill.after_wiping(self, wipe: Action) -> Bill {
  var bill = copy self
  if wipe == :erase_below { bill.move_to(Spot { row: 0, column: 0 }) }
  bill.pay_for(plain(wipe))
  bill.corner = blank
  if wipe == :clear { bill.cursor = cursor_at(0, 0) }
  if bill.cursor is :past_end(row) { bill.cursor = :in_row(row) }
  bill
}

fn Bill.after_writing(self, target: Frame, spots: [Spot]) -> Int? {
  var bill = copy self
  corner = Spot { row: target.height - 1, column: target.width - 1 }
  corner_scrolls = bill.terminal.margin == :wrap
  for spot in spots {
    if spot != corner or not corner_scrolls { bill.write(spot, target.row(spot.row)[spot.column]) }
  }

  last_row = target.row(corner.row)
  if not corner_scrolls or bill.corner == last_row[corner.column] { return bill.total }

  least([
    bill.after_erasing(corner, last_row, plain(:erase_right)),
    bill.after_erasing(corner, last_row, plain(:erase_below)),
    bill.after_erasing(corner, last_row, counted(:erase_chars, 1)),
    bill.after_pushing(corner, last_row),
  ])
}

fn Bill.after_erasing(self, corner: Spot, last_row: [Cell], eraser: Op) -> Int? {
  if last_row[corner.column] != blank { return none }

  var bill = copy self
  bill.move_to(corner)
  bill.pay_for(eraser)
  bill.total
}

fn Bill.after_pushing(self, corner: Spot, last_row: [Cell]) -> Int? {
  if corner.column == 0 { return none }

  var bill = copy self
  beside = Spot { ..corner, column: corner.column - 1 }
  bill.write(beside, last_row[corner.column])
  bill.move_to(beside)
  bill.pay_for(counted(:insert_chars, 1))
  bill.write(beside, last_row[beside.column])
  bill.total
}

fn Bill.write(edit self, spot: Spot, cell: Cell) {
  wraps_there = spot.column == 0 and @cursor == :past_end(spot.row - 1)
  if not wraps_there { @move_to(spot) }
  if cell != blank and @pen != cell.color { @use_color(cell.color) }
  @pay(cell.glyph.utf8_size())
  @cursor = match @terminal.margin {
    _ if spot.column + 1 < @terminal.width => cursor_at(spot.row, spot.column + 1)
    :stay => :at(spot)
    :wrap => cursor_at(spot.row + 1, 0)
    :deferred => :past_end(spot.row)
  }
}

fn Bill.move_to(edit self, spot: Spot) {
  @pay(route.find(@terminal, @cursor, spot)?.cost)
  @cursor = :at(spot)
}

fn Bill.use_color(edit self, color: Color) {
  @pay_for(colored(color))
  @pen = color
}

fn Bill.pay_for(edit self, op: Op) { @pay(@terminal.cost(op)) }

fn Bill.pay(edit self, price: Int?) {
  @total = if @total is some(total) and price is some(more) { total + more } else { none }
}
