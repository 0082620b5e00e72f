// Tells the author what a stream costs, and which frames are too heavy.
import ./pace { Pace }
import ./stream { Stream }

// Has a line for each heavy frame, or for every frame if `is_verbose`, and then the totals.
pub fn describe(stream: Stream, speed: Pace, is_verbose: Bool) -> Text {
  var report = "", heavy_count = 0, heaviest: Size = 0
  for index, update in stream.updates {
    size = update.bytes.size
    is_heavy = speed.is_heavy(size)
    heavy_count += Int(is_heavy)
    heaviest = max(heaviest, size)
    if not is_heavy and not is_verbose { continue }

    report.add("frame {index + 1}: {bytes(size)}")
    if is_verbose {
      report.add(" (a redraw takes {update.redraw_size.with_commas()})")
    }

    if is_heavy {
      report.add(", too heavy by {(size - speed.budget()).with_commas()}")
    }

    report.push('\n')
  }

  total = stream.updates.sum(update => update.bytes.size)
  redrawn = stream.updates.sum(update => update.redraw_size)
  report.add("{stream.updates.size.with_noun("frame", "frames")} in {bytes(total)}. ")
  report.add("Redrawing each would take {redrawn.with_commas()}.\n")
  report.add("{speed.baud} baud carries {bytes(speed.budget())} a frame, so ")
  if heavy_count == 0 { return report + "no frame is too heavy." }

  report.add("{heavy_count.with_noun("frame is", "frames are")} too heavy. ")
  report + "All would fit at {speed.baud_needed(heaviest)} baud."
}

fn bytes(size: Int) -> Text { size.with_noun("byte", "bytes") }
