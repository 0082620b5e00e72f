// Counts a script's frames without running it, so that an endless one is refused at once.
import ./script { Change, Statement }

pub const max_frames = 100_000

// It reads backward, and so meets each statement as it is the last time that it runs.
pub fn is_too_long(statements: [Statement]) -> Bool {
  var waited = 0  // The frames that are waited for from here on.
  var extra = 0   // The frames that follow the last statement.
  var waited_at_ends = List<Int>(), settled = Set<Size>()
  for statement in reverse statements {
    match statement.step {
      :wait(frames, _) => waited += frames
      :end_repeat => waited_at_ends.push(waited)
      :repeat(times) => {
        afterward = waited_at_ends.pop() else panic("the parser refuses a `repeat` with no `end`")
        waited = afterward + (waited - afterward) * times
      }
      :change(sprite, change) => {
        // Only a sprite's last move is sure to finish, and then only if it isn't placed or hidden.
        is_last = change is not :recolor(_) and settled.add(sprite)
        extra = max(extra, (if is_last { frames_to_show(change) } else { 1 }) - waited)
      }
    }

    // Stopping here also keeps nested repeats from overflowing.
    if waited + extra > max_frames { return true }
  }

  false
}

fn frames_to_show(change: Change) -> Int {
  match change {
    :move_to(_, over) | :move_by(_, over) => over else 1
    :place(_) | :recolor(_) | :hide => 1
  }
}
