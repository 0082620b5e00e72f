// A frame's commands as they're being put together, with what they cost and the screen they leave.
import ./frame { Cell, Frame, blank }
import ./route
import ./screen { Screen, Spot }
import ./terminal { Op, Terminal, colored, counted, plain }

// The terminal lacks a command that this way of drawing needs. Another way may not need it.
pub data Unable {}

pub type Draft {
  pub readonly terminal: read Terminal,
  pub readonly screen: Screen,
  pub readonly ops: List<Op> = [],
  pub readonly cost: Int = 0,
}

pub fn Draft.new(described: Terminal, take screen: Screen) -> Draft {
  var draft = Draft { terminal: described, screen }

  // Whatever ran before may have left a background color on, which an erase would spread.
  if draft.screen.pen is none {
    draft.send(colored(:default)) catch _ { panic("a terminal with colors has a default one") }
  }

  draft
}

pub fn Draft.send(edit self, op: Op) {
  @cost += @terminal.cost(op) else fail Unable {}
  @screen.apply(op) catch _ { panic("a draft only sends what has a defined result") }
  @ops.push(op)
}

pub fn Draft.move_to(edit self, spot: Spot) {
  found = route.find(@terminal, @screen.cursor, spot) else fail Unable {}
  for op in found.ops { @send(op) }
}

pub fn Draft.write(edit self, spot: Spot, cell: Cell) {
  if @screen.cursor.next_spot() != spot { @move_to(spot) }
  if cell != blank and @screen.pen != cell.color { @send(colored(cell.color)) }
  @send(:print(cell.glyph))
}

// Returns how many cells can be written to in the usual way. That leaves out the bottom right
// corner if writing there would scroll the screen.
pub fn Draft.writable_cells(self) -> Int { @screen.cells.size - Int(@screen.margin == :wrap) }

// Puts the corner right if it isn't one of the writable cells. The others have to be right already.
pub fn Draft.finish_corner(edit self, target: Frame) {
  last = target.cells.size - 1
  if @screen.cells[last] == target.cells[last] { return }

  if target.cells[last] != blank { return @push_into_corner(target) }

  by_erasing = (copy self).attempt((edit next) => next.erase_corner())
  by_pushing = (copy self).attempt((edit next) => next.push_into_corner(target))
  self = cheaper(by_erasing, by_pushing) else fail Unable {}
}

fn Draft.erase_corner(edit self) {
  erasers = [plain(:erase_right), plain(:erase_below), counted(:erase_chars, 1)]
  priced = erasers.filter_map(op => (op, try @terminal.cost(op)))
  (eraser, _) = priced.min_by(((_, cost)) => cost) else fail Unable {}
  @move_to(@screen.spot(@screen.cells.size - 1))
  @send(eraser)
}

// Writes the corner's character one cell early, and pushes it along.
fn Draft.push_into_corner(edit self, target: Frame) {
  if target.width == 1 { fail Unable {} }

  last = target.cells.size - 1
  beside = @screen.spot(last - 1)
  @write(beside, target.cells[last])
  @move_to(beside)
  @send(counted(:insert_chars, 1))
  @write(beside, target.cells[last - 1])
}

// Returns this draft with more added to it, or none if the terminal is unable to do that.
pub fn Draft.attempt(take self, add: fn(edit Draft) fails Unable) -> Draft? {
  var longer = self
  add(edit longer) catch _ { return none }
  longer
}

// Prefers the first in a tie.
pub fn cheaper(take first: Draft?, take second: Draft?) -> Draft? {
  if first is some(a) and second is some(b) and b.cost < a.cost { return second }
  first else second
}
