// Decides which frames to skip, so that a banner keeps time on a slow line.
import ./animation { Scene }
import ./pace { Pace }
import ./stream { Timing, Update, are_unscheduled, elapsed }

part proofs/schedule

pub data Schedule { speed: Pace, frame_count: Size }

// Returns what becomes of the frame that follows these.
pub fn Schedule.timing(self, earlier: [Update], is_held: Bool) -> Timing {
  claim @gives(result, earlier, is_held)

  if is_held { return :held }

  lag = backlog(earlier, @speed)
  is_last = earlier.size + 1 == @frame_count
  is_crowded_out = lag > 0 and lag >= @speed.bytes_in(earlier.size)
  if is_crowded_out and not is_last { :skipped(lag) } else { :sent(lag) }
}

// Returns how many bytes the line still has to send when the frame after these falls due.
fn backlog(updates: [Update], speed: Pace) -> Size {
  last = updates.last() else return 0
  if last.timing is :held { return 0 }

  max(last.busy_bytes() - speed.bytes_in(updates.size - 1), 0)
}

// When a frame falls due, and when the line has sent the frames before it, in bytes from the start.
spec data Times { due: Int, free: Int }

// A frame that's sent begins as soon as it's due and the line is free.
spec fn Times.beginning(self) -> Int { max(@due, @free) }

// The times of the frame that follows these.
spec fn times_after(updates: [Update], scenes: [Scene], speed: Pace) -> Times {
  last = updates.last() else return Times { due: 0, free: 0 }
  index = updates.size - 1
  times = times_after(updates[..index], scenes, speed)
  free = if last.is_skipped() { times.free } else { times.beginning() + last.bytes.size }
  if holds(scenes, index) {
    Times { due: max(times.beginning() + speed.slot(index), free), free }
  } else {
    Times { due: times.due + speed.slot(index), free }
  }
}

spec fn holds(scenes: [Scene], index: Int) -> Bool {
  scenes.get(index) is some(scene) and scene.is_held
}

// A frame is skipped exactly when the line is busy as it falls due and for all of its time, unless
// it's held or the last. The line is idle only until the next frame is due.
pub spec fn follows_schedule(updates: [Update], scenes: [Scene], speed: Pace) -> Bool {
  every index, update in updates {
    times = times_after(updates[..index], scenes, speed)
    is_busy = times.free > times.due and times.free >= times.due + speed.slot(index)
    update.is_skipped() == (is_busy and not holds(scenes, index) and index != scenes.size - 1)
      and elapsed(updates[..index + 1], speed)
        == times_after(updates[..index + 1], scenes, speed).beginning()
  }
}

// What an author relies on, whatever the rule for skipping is. The first frame, the last and the
// held ones are sent. None begins before it's due, and only a held one or the last begins after its
// time is over. A held one stays for all of its time.
pub spec fn is_punctual(updates: [Update], scenes: [Scene], speed: Pace) -> Bool {
  every index, update in updates {
    beginning = elapsed(updates[..index], speed)
    due = times_after(updates[..index], scenes, speed).due
    is_essential = holds(scenes, index) or index == scenes.size - 1
    if update.is_skipped() {
      index > 0 and not is_essential
    } else {
      index * speed.baud / (10 * speed.frames_per_second) <= due <= beginning
        and (is_essential or beginning <= due + speed.slot(index))
        and if holds(scenes, index) {
          elapsed(updates[..index + 1], speed) >= beginning + speed.slot(index)
        }
    }
  }
}
