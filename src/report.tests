import ./stream { Update }

// At 10 frames a second, 1200 baud carries 12 bytes a frame.
fn report_on(sizes: [Size], is_verbose: Bool) -> List<Text> {
  updates =
    sizes.map(size => Update { bytes: List.filled(size, u8(0)), redraw_size: 20, ending: [] })
  speed = Pace { baud: 1200, frames_per_second: 10 }
  describe(Stream { updates }, speed, is_verbose).lines().map(line => "{line}")
}

test "a frame is flagged from the first byte that doesn't fit" {
  expect report_on([12, 13, 0, 20], false) == [
    "frame 2: 13 bytes, too heavy by 1",
    "frame 4: 20 bytes, too heavy by 8",
    "4 frames in 45 bytes. Redrawing each would take 80.",
    "1200 baud carries 12 bytes a frame, so 2 frames are too heavy. All would fit at 2000 baud.",
  ]
}

test "a verbose report lists the light frames too" {
  expect report_on([1], true) == [
    "frame 1: 1 byte (a redraw takes 20)",
    "1 frame in 1 byte. Redrawing each would take 20.",
    "1200 baud carries 12 bytes a frame, so no frame is too heavy.",
  ]
}

// Returns the last line for one frame that keeps time, where a byte takes a hundredth of a second.
fn timekeeping_of(size: Size) -> Text {
  update = Update {
    bytes: List.filled(size, u8(0)),
    redraw_size: size,
    ending: [],
    timing: :sent(0),
  }

  stream = Stream { updates: [update], timekeeping: :on([update]) }
  report = describe(stream, Pace { baud: 1000, frames_per_second: 10 }, false)
  report.lines().last() else panic("it has totals")
}

test timekeeping_of {
  0    => "Skipped 0 of 1 frames, and ends 0.0 s late."
  10   => "Skipped 0 of 1 frames, and ends 0.0 s late."
  11   => "Skipped 0 of 1 frames, and ends 0.1 s late."
  20   => "Skipped 0 of 1 frames, and ends 0.1 s late."
  21   => "Skipped 0 of 1 frames, and ends 0.2 s late."
  1001 => "Skipped 0 of 1 frames, and ends 10.0 s late."
}

type Load = Int where 0 <= it <= 30

test "the speed that the report suggests is the slowest that flags nothing" (sizes: [Load]) {
  updates =
    sizes.map(size => Update { bytes: List.filled(size, u8(0)), redraw_size: 30, ending: [] })
  stream = Stream { updates }
  text = describe(stream, Pace { baud: 1, frames_per_second: 7 }, false)
  advice = text.cut_text("All would fit at ").1 else return
  baud = advice.trim_suffix(" baud.").to_int() else panic("it's a number")
  expect not describe(stream, Pace { baud, frames_per_second: 7 }, false).contains("too heavy by")
  expect describe(stream, Pace { baud: baud - 1, frames_per_second: 7 }, false)
    .contains("too heavy by 1\n")
}
