import ./schedule_model { Load }

fn scheduled(loads: [Load], speed: Pace) -> List<Update> {
  var updates = List<Update>()
  for load in loads {
    timing = Schedule { speed, frame_count: loads.size }.timing(updates, load.is_held)
    size = if timing is :skipped(_) { 0 } else { load.size }
    updates.push(Update { bytes: List.filled(size, 'x'), redraw_size: size, ending: [], timing })
  }

  updates
}

// Takes each frame's size, with a ! if it's held, at ten frames a second. Returns the frames with
// a dot for each idle byte, and a dash for one that's skipped.
fn line_use(baud: Int, sizes: Str) -> Text {
  speed = Pace { baud, frames_per_second: 10 }
  loads = sizes.words().map(word => Load {
    size: word.trim_suffix("!").to_int() else panic("it's a size"),
    is_held: word.ends_with("!"),
  })

  var frames = List<Text>()
  for index, update in scheduled(loads, speed) {
    shown = if update.is_skipped() { "-" } else { update.bytes.utf8_lossy() }
    frames.push(shown + ".".repeat(speed.idle_bytes(index, update.busy_bytes())))
  }

  frames.join("|")
}

test line_use {
  // A frame is sent if any of its time is left, and the last one is sent anyway.
  300, "5 1 1"      => "xxxxx|x|x.."
  300, "6 1 1"      => "xxxxxx|-|x.."
  300, "10 0 1"     => "xxxxxxxxxx|-|x"
  // Idle time isn't saved up.
  300, "0 0 6 1 1"  => "...|...|xxxxxx|-|x.."
  // A held frame has all of its time, and the later ones don't catch up.
  300, "7 1! 1 1"   => "xxxxxxx|x..|x..|x.."
  300, "7! 1 1"     => "xxxxxxx|x..|x.."
  // At half a byte a frame, every other frame has no time at all.
  50, "0 0 1 0 0"   => "|.|x|-|"
  50, "0 2 0 0 0 0" => "|xx|-|-||."
}

type Small = Int where 0 <= it <= 20
type Slow = Int where 1 <= it <= 900

test "any frames begin when a plain model says, or are skipped" (
  frames: [(Small, Bool)],
  baud: Slow,
) {
  speed = Pace { baud, frames_per_second: each(7, 10) }
  loads = frames.map(((size, is_held)) => Load { size, is_held })
  expected = schedule_model.timetable(loads, baud, speed.frames_per_second)
  var now = 0
  for index, update in scheduled(loads, speed) {
    expect expected.beginnings[index] == if update.is_skipped() { none } else { some(now) }
    now += update.span(index, speed)
  }

  expect now == expected.end
}
