// Tells the author what a stream costs, and which frames are too heavy.
import ./message { is_printable_lines }
import ./pace { Pace }
import ./stream { Stream, Update, elapsed }

// Has a line for each heavy frame, or for every frame if `is_verbose`, and then the totals.
pub fn describe(stream: Stream, speed: Pace, is_verbose: Bool) -> Text {
  claim is_report(result, stream, speed, is_verbose)
  claim is_printable_lines(result)

  var report = "", heavy_count = 0
  for index, update in stream.updates {
    spec done = stream.updates[..index]

    invariant report == lines(done, speed, is_verbose)
    invariant heavy_count == done.count(each => is_late(each, speed))

    is_heavy = speed.is_heavy(update.bytes.size)
    heavy_count += Int(is_heavy)
    if is_heavy or is_verbose { report.add(frame_line(index, update, speed, is_verbose)) }
  }

  sent_count = stream.updates.count(update => not update.is_skipped())
  total = stream.updates.sum(update => update.bytes.size)
  redrawn = stream.updates.sum(update => update.redraw_size)
  report.add("{sent_count.with_noun("frame", "frames")} in {bytes(total)}. ")
  report.add("Redrawing each would take {redrawn.with_commas()}.\n")
  report.add("{speed.baud} baud carries {bytes(speed.budget())} a frame, so ")
  if heavy_count == 0 {
    report.add("no frame is too heavy.")
  } else {
    report.add("{heavy_count.with_noun("frame is", "frames are")} too heavy. ")
    report.add("All would fit at {speed.baud_needed(heaviest(stream.unskipped()))} baud.")
  }

  if stream.keeps_time() { report + "\n" + timekeeping_line(stream, speed) } else { report }
}

fn heaviest(updates: [Update]) -> Size {
  claim result == largest(updates)

  updates.map(update => update.bytes.size).max() else 0
}

fn timekeeping_line(stream: Stream, speed: Pace) -> Text {
  claim result == timekeeping(stream.updates, speed)

  skipped = stream.updates.count(update => update.is_skipped())
  late_bytes = stream.duration(speed) - speed.bytes_during(stream.updates.size)
  tenths = (late_bytes * pace.bits_per_byte * 10).ceil_div(speed.baud)
  "Skipped {skipped.with_commas()} of {stream.updates.size.with_commas()} frames, "
    + "and ends {tenths / 10}.{tenths % 10} s late."
}

fn frame_line(index: Size, update: Update, speed: Pace, is_verbose: Bool) -> Text {
  claim result == line(index + 1, update, speed, is_verbose)

  if update.is_skipped() { return "frame {index + 1}: skipped\n" }

  size = update.bytes.size
  var text = "frame {index + 1}: {bytes(size)}"
  if is_verbose {
    text.add(" (a redraw takes {update.redraw_size.with_commas()})")
  }

  if speed.is_heavy(size) {
    text.add(", too heavy by {(size - speed.budget()).with_commas()}")
  }

  text + "\n"
}

fn bytes(size: Int) -> Text { size.with_noun("byte", "bytes") }

// The report flags just the frames that the line can't carry in time, and counts them.
pub spec fn is_report(text: [u8], stream: Stream, speed: Pace, is_verbose: Bool) -> Bool {
  updates = stream.updates
  listing = lines(updates, speed, is_verbose) + totals(updates, speed)
  text == match stream.timekeeping {
    :off => listing + verdict(updates, speed, largest(updates))
    :on(unskipped) =>
      listing + verdict(updates, speed, largest(unskipped)) + "\n" + timekeeping(updates, speed)
  }
}

// At ten bits a byte, sending the frame takes longer than the frame lasts.
spec fn is_late(update: Update, speed: Pace) -> Bool {
  update.bytes.size * 10 * speed.frames_per_second > speed.baud
}

spec fn lines(updates: [Update], speed: Pace, is_verbose: Bool) -> [u8] {
  last = updates.last() else return []
  earlier = lines(updates[..updates.size - 1], speed, is_verbose)
  is_listed = is_verbose or is_late(last, speed)
  if is_listed { earlier + line(updates.size, last, speed, is_verbose) } else { earlier }
}

spec fn line(number: Int, update: Update, speed: Pace, is_verbose: Bool) -> [u8] {
  if update.timing is :skipped(_) { return "frame " + signed_decimal(number) + ": skipped\n" }

  size = update.bytes.size
  redraw = " (a redraw takes " + decimal_with_commas(update.redraw_size) + ")"
  flag = ", too heavy by " + decimal_with_commas(size - carried(speed))
  "frame "
    + signed_decimal(number)
    + ": "
    + counted(size, "byte", "bytes")
    + (if is_verbose { redraw } else { [] })
    + (if is_late(update, speed) { flag } else { [] })
    + "\n"
}

spec fn totals(updates: [Update], speed: Pace) -> [u8] {
  sent = counted(updates.sum(update => update.bytes.size), "byte", "bytes")
  redrawn = decimal_with_commas(updates.sum(update => update.redraw_size))
  limit = counted(carried(speed), "byte", "bytes")
  sent_count = updates.count(update => update.timing is not :skipped(_))
  frames = counted(sent_count, "frame", "frames") + " in " + sent + ". "
  redraws = "Redrawing each would take " + redrawn + ".\n"
  frames + redraws + signed_decimal(speed.baud) + " baud carries " + limit + " a frame, so "
}

spec fn verdict(updates: [Update], speed: Pace, largest_size: Int) -> [u8] {
  late = updates.count(update => is_late(update, speed))
  if late == 0 { return "no frame is too heavy." }

  needed = signed_decimal(largest_size * 10 * speed.frames_per_second)
  counted(late, "frame is", "frames are") + " too heavy. All would fit at " + needed + " baud."
}

// Lateness is how far the end is past the script's own length, in tenths of a second, rounded up.
spec fn timekeeping(updates: [Update], speed: Pace) -> [u8] {
  skipped = decimal_with_commas(updates.count(update => update.timing is :skipped(_)))
  length = updates.size * speed.baud / (10 * speed.frames_per_second)
  tenths = ((elapsed(updates, speed) - length) * 100).ceil_div(speed.baud)
  seconds = signed_decimal(tenths / 10) + "." + signed_decimal(tenths % 10)
  frames = skipped + " of " + decimal_with_commas(updates.size) + " frames"
  "Skipped " + frames + ", and ends " + seconds + " s late."
}

spec fn largest(updates: [Update]) -> Int {
  claim every update in updates { update.bytes.size <= result }
  claim result == 0 or any update in updates { update.bytes.size == result }

  last = updates.last() else return 0
  max(largest(updates[..updates.size - 1]), last.bytes.size)
}

spec fn carried(speed: Pace) -> Int { speed.baud / (10 * speed.frames_per_second) }

spec fn counted(count: Int, one: [u8], many: [u8]) -> [u8] {
  decimal_with_commas(count) + " " + if count == 1 { one } else { many }
}
