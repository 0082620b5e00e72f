// Finds what has moved along a strip, such as the rows of a screen or the cells of a row.

// The items in start..end move by `distance`, toward the end if it's positive. Those that leave
// that range are lost, and blanks take their place. That leaves `gain` fewer cells wrong.
pub data Shift { start: Int, end: Int, distance: Int, gain: Int }

// Things seldom move further in one frame, and each distance takes a pass over the screen.
const max_distance = 32

// Returns the shifts that help. `misses(to, from)` counts the cells that would be wrong if the item
// at `to` were replaced by the one at `from`, or by a blank for none.
//
// For each distance it tries the best range, the best that reaches the end, and the whole strip,
// since terminals have shorter commands for those two.
pub fn helpful(size: Int, misses: fn(Int, Int?) -> Int) -> List<Shift> {
  staying = List.filled_by(size, at => misses(at, at))
  if staying.sum() == 0 { return [] }

  blanking = running_totals(size, at => staying[at] - misses(at, none))
  reach = min(max_distance, size - 1)
  var found = List<Shift>()
  for distance in -reach..=reach {
    if distance == 0 { continue }

    moving = running_totals(size, at => if 0 <= at - distance < size {
      staying[at] - misses(at, at - distance)
    } else {
      0
    })

    for shift in best_ranges(size, distance, blanking, moving) {
      if shift.gain > 0 { found.push_unique(shift) }
    }
  }

  found
}

// The total of a..b is result[b] - result[a].
fn running_totals(size: Int, value: fn(Int) -> Int) -> List<Int> {
  var totals = List.filled(size + 1, 0)
  for at in 0..size { totals[at + 1] = totals[at] + value(at) }
  totals
}

// A range has blanks at one side and moved items in the rest. So its gain is one term that depends
// on its start plus one that depends on its end, and a single pass finds the best pair.
fn best_ranges(size: Int, distance: Int, blanking: [Int], moving: [Int]) -> [Shift; 3] {
  var start = 0, best: Shift? = none
  for end in distance.abs() + 1..=size {
    latest = end - distance.abs() - 1
    if gain(latest, end, distance, blanking, moving)
        > gain(start, end, distance, blanking, moving) {
      start = latest
    }

    total = gain(start, end, distance, blanking, moving)
    if total > (best?.gain else Int.min_value()) {
      best = Shift { start, end, distance, gain: total }
    }
  }

  [
    best else panic("the distance is less than the size"),
    Shift { start, end: size, distance, gain: gain(start, size, distance, blanking, moving) },
    Shift { start: 0, end: size, distance, gain: gain(0, size, distance, blanking, moving) },
  ]
}

fn gain(start: Int, end: Int, distance: Int, blanking: [Int], moving: [Int]) -> Int {
  (moved_start, moved_end) = (start + max(distance, 0), end + min(distance, 0))
  (blanking[moved_start] - blanking[start])
    + (moving[moved_end] - moving[moved_start])
    + (blanking[end] - blanking[moved_end])
}

// An insertion or a deletion, which moves everything after it.
pub data Edit { at: Int, inserts: Bool }

// Returns the edits that make this shift, in order. One is enough if it reaches the strip's end.
pub fn Shift.edits(self, size: Int) -> List<Edit> {
  at_start = Edit { at: @start, inserts: @distance > 0 }
  at_end = Edit { at: @end - @distance.abs(), inserts: @distance < 0 }
  if @end == size {
    [at_start]
  } else if @distance < 0 {
    [at_start, at_end]
  } else {
    [at_end, at_start]
  }
}
