// Moves what's already in a row sideways, by inserting and deleting characters.
import ./draft { Draft }
import ./frame { Cell, Frame, blank }
import ./screen { Spot }
import ./shift { Edit, Shift }
import ./terminal { Op, Terminal, counted }

// `saving` is a guess: the cells that are put right, less the bytes of the commands.
data Slide { row: Int, shift: Shift, saving: Int }

// The guess leaves out jumps and colors, so there's a draft for each of these minimum savings.
const thresholds = [6, 1, -3]

pub fn is_possible(described: Terminal) -> Bool {
  described.has(:insert_chars) or described.has(:delete_chars)
}

// Returns drafts that go on to slide some of the rows.
pub fn slid(start: Draft, target: Frame) -> List<Draft> {
  if not is_possible(start.terminal) { return [] }

  var slides = List<Slide>()
  for row in 0..target.height {
    if best_slide(start, target, row) is some(slide) { slides.push(slide) }
  }

  var drafts = List<Draft>(), tried = 0
  for threshold in thresholds {
    chosen = slides.filter(slide => slide.saving >= threshold)
    if chosen.size == tried { continue }

    tried = chosen.size
    if (copy start).attempt((edit next) => apply(edit next, chosen)) is some(way) {
      drafts.push(way)
    }
  }

  drafts
}

fn best_slide(start: Draft, target: Frame, row: Int) -> Slide? {
  wanted = target.row(row)
  shown = start.screen.row(row)
  shifts = shift.helpful(target.width, (to, from) => {
    cell: Cell? = if from is some(column) { shown[column] } else { blank }
    Int(cell != wanted[to])
  })

  shifts
    .filter_map(found => Slide {
      row,
      shift: found,
      saving: found.gain - (try price(start.terminal, found)),
    })
    .max_by(slide => slide.saving)
}

// Returns none if the terminal can't make this shift.
fn price(described: Terminal, found: Shift) -> Int? {
  var total = 0
  for change in found.edits(described.width) { total += try described.cost(op_for(change, found)) }
  total
}

fn op_for(change: Edit, found: Shift) -> Op {
  counted(if change.inserts { :insert_chars } else { :delete_chars }, found.distance.abs())
}

fn apply(edit next: Draft, slides: [Slide]) {
  for slide in slides {
    for change in slide.shift.edits(next.screen.width) {
      next.move_to(Spot { row: slide.row, column: change.at })
      next.send(op_for(change, slide.shift))
    }
  }
}
