// Works out when frames are sent under --keep-time, from README.md alone. It marks each byte's time
// on the line as busy or not, and shares nothing with the schedule.

// The size is what the frame costs if it's sent.
pub data Load { size: Int, is_held: Bool }

// Times are in bytes from the start. A skipped frame has no beginning.
pub data Timetable { beginnings: List<Int?>, end: Int, late_by: Int }

pub fn timetable(loads: [Load], baud: Int, frames_per_second: Int) -> Timetable {
  var dues = List.filled_by(loads.size + 1, count => count * baud / (10 * frames_per_second))
  length = dues[loads.size]
  var busy = Set<Int>(), beginnings = List<Int?>()
  for index, load in loads {
    times = List.filled_by(dues[index + 1] - dues[index], offset => dues[index] + offset)
    may_skip = not load.is_held and index < loads.size - 1
    if may_skip and busy.has(dues[index]) and times.all(time => busy.has(time)) {
      beginnings.push(none)
      continue
    }

    beginning = first_free(busy, dues[index])
    beginnings.push(beginning)
    for time in beginning..beginning + load.size { busy.add(time) }
    if load.is_held {
      setback = first_free(busy, beginning + times.size) - dues[index + 1]
      for edit due in dues[index + 1..] { due += setback }
    }
  }

  end = first_free(busy, dues[loads.size])
  Timetable { beginnings, end, late_by: end - length }
}

fn first_free(busy: Set<Int>, from: Int) -> Int {
  var time = from
  while busy.has(time) { time += 1 }
  time
}
