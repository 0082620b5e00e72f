// Decides which frames to skip, so that a banner keeps time on a slow line.
import ./pace { Pace }
import ./stream { Timing, Update }

pub data Schedule { speed: Pace, frame_count: Size }

// Returns what becomes of the frame that follows these.
pub fn Schedule.timing(self, earlier: [Update], is_held: Bool) -> Timing {
  if is_held { return :held }

  lag = backlog(earlier, @speed)
  is_last = earlier.size + 1 == @frame_count
  is_crowded_out = lag > 0 and lag >= @speed.bytes_in(earlier.size)
  if is_crowded_out and not is_last { :skipped(lag) } else { :sent(lag) }
}

// Returns how many bytes the line still has to send when the frame after these falls due.
fn backlog(updates: [Update], speed: Pace) -> Size {
  last = updates.last() else return 0
  if last.timing is :held { return 0 }

  max(last.busy_bytes() - speed.bytes_in(updates.size - 1), 0)
}
