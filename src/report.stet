// Tells the author what a stream costs, and which frames are too heavy.
import ./pace { Pace }
import ./stream { Stream, Update }

// Has a line for each heavy frame, or for every frame if `is_verbose`, and then the totals.
pub fn describe(stream: Stream, speed: Pace, is_verbose: Bool) -> Text {
  claim is_report(result, stream.updates, speed, is_verbose)

  var report = "", heavy_count = 0, heaviest: Size = 0
  for index, update in stream.updates {
    spec done = stream.updates[..index]

    invariant report == lines(done, speed, is_verbose)
    invariant heavy_count == done.count(each => is_late(each, speed))
    invariant heaviest == largest(done)

    size = update.bytes.size
    is_heavy = speed.is_heavy(size)
    heavy_count += Int(is_heavy)
    heaviest = max(heaviest, size)
    if is_heavy or is_verbose { report.add(frame_line(index, update, speed, is_verbose)) }
  }

  total = stream.updates.sum(update => update.bytes.size)
  redrawn = stream.updates.sum(update => update.redraw_size)
  report.add("{stream.updates.size.with_noun("frame", "frames")} in {bytes(total)}. ")
  report.add("Redrawing each would take {redrawn.with_commas()}.\n")
  report.add("{speed.baud} baud carries {bytes(speed.budget())} a frame, so ")
  if heavy_count == 0 { return report + "no frame is too heavy." }

  report.add("{heavy_count.with_noun("frame is", "frames are")} too heavy. ")
  report + "All would fit at {speed.baud_needed(heaviest)} baud."
}

fn frame_line(index: Size, update: Update, speed: Pace, is_verbose: Bool) -> Text {
  claim result == line(index + 1, update, speed, is_verbose)

  size = update.bytes.size
  var text = "frame {index + 1}: {bytes(size)}"
  if is_verbose {
    text.add(" (a redraw takes {update.redraw_size.with_commas()})")
  }

  if speed.is_heavy(size) {
    text.add(", too heavy by {(size - speed.budget()).with_commas()}")
  }

  text + "\n"
}

fn bytes(size: Int) -> Text { size.with_noun("byte", "bytes") }

// The report flags just the frames that the line can't carry in time, and counts them.
pub spec fn is_report(text: [u8], updates: [Update], speed: Pace, is_verbose: Bool) -> Bool {
  text == lines(updates, speed, is_verbose) + totals(updates, speed) + verdict(updates, speed)
}

// At ten bits a byte, sending the frame takes longer than the frame lasts.
spec fn is_late(update: Update, speed: Pace) -> Bool {
  update.bytes.size * 10 * speed.frames_per_second > speed.baud
}

spec fn lines(updates: [Update], speed: Pace, is_verbose: Bool) -> [u8] {
  last = updates.last() else return []
  earlier = lines(updates[..updates.size - 1], speed, is_verbose)
  is_listed = is_verbose or is_late(last, speed)
  if is_listed { earlier + line(updates.size, last, speed, is_verbose) } else { earlier }
}

spec fn line(number: Int, update: Update, speed: Pace, is_verbose: Bool) -> [u8] {
  size = update.bytes.size
  redraw = " (a redraw takes " + decimal_with_commas(update.redraw_size) + ")"
  flag = ", too heavy by " + decimal_with_commas(size - carried(speed))
  "frame "
    + signed_decimal(number)
    + ": "
    + counted(size, "byte", "bytes")
    + (if is_verbose { redraw } else { [] })
    + (if is_late(update, speed) { flag } else { [] })
    + "\n"
}

spec fn totals(updates: [Update], speed: Pace) -> [u8] {
  sent = counted(updates.sum(update => update.bytes.size), "byte", "bytes")
  redrawn = decimal_with_commas(updates.sum(update => update.redraw_size))
  limit = counted(carried(speed), "byte", "bytes")
  frames = counted(updates.size, "frame", "frames") + " in " + sent + ". "
  redraws = "Redrawing each would take " + redrawn + ".\n"
  frames + redraws + signed_decimal(speed.baud) + " baud carries " + limit + " a frame, so "
}

spec fn verdict(updates: [Update], speed: Pace) -> [u8] {
  late = updates.count(update => is_late(update, speed))
  if late == 0 { return "no frame is too heavy." }

  needed = signed_decimal(largest(updates) * 10 * speed.frames_per_second)
  counted(late, "frame is", "frames are") + " too heavy. All would fit at " + needed + " baud."
}

spec fn largest(updates: [Update]) -> Int {
  claim every update in updates { update.bytes.size <= result }
  claim result == 0 or any update in updates { update.bytes.size == result }

  last = updates.last() else return 0
  max(largest(updates[..updates.size - 1]), last.bytes.size)
}

spec fn carried(speed: Pace) -> Int { speed.baud / (10 * speed.frames_per_second) }

spec fn counted(count: Int, one: [u8], many: [u8]) -> [u8] {
  decimal_with_commas(count) + " " + if count == 1 { one } else { many }
}
