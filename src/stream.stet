// A compiled banner, and the bytes that are sent for it.
import io
import ./pace { Pace }
import ./screen { Screen, playback_joins }
import ./terminal { Terminal, plain }

// A frame's place in the schedule. Its lag is how many bytes of earlier frames the line still has
// to send when it falls due.
pub type Timing =
  | sent(lag: Size)
  | skipped(lag: Size)  // It has no bytes, so the last frame that was sent stays on the screen.
  | held  // It's a `hold`'s, so its time begins when it does, and the next waits for it.

// With no schedule, a frame isn't due until the line is free, so it never lags.
pub const unscheduled = Timing.sent(0)

// The bytes that lead to a frame from the one before it. If no frame follows, the ending does. It
// leaves the terminal ready for whatever comes next, and changes no cell.
pub data Update {
  bytes: List<u8>,
  redraw_size: Size,
  ending: List<u8>,
  timing: Timing = unscheduled,
}

pub fn Update.is_skipped(self) -> Bool { @timing is :skipped(_) }

// Returns how long the line is busy for, from when the frame's time begins.
pub fn Update.busy_bytes(self) -> Int {
  match @timing {
    :held => @bytes.size
    :sent(lag) | :skipped(lag) => lag + @bytes.size
  }
}

// Returns how long it is from this frame's first byte to the next frame's, counted in bytes.
pub fn Update.span(self, index: Size, speed: Pace) -> Size {
  @bytes.size + speed.idle_bytes(index, @busy_bytes())
}

pub spec fn are_unscheduled(updates: [Update]) -> Bool {
  every update in updates { update.timing is :sent(0) }
}

// Whether a stream keeps time, which is what --keep-time asks for.
pub type Timekeeping =
  | off                          // A heavy frame delays the later ones.
  | on(unskipped: List<Update>)  // These are the frames that it would otherwise have had.

pub data Stream { updates: List<Update>, timekeeping: Timekeeping = :off }

pub fn Stream.keeps_time(self) -> Bool { @timekeeping is :on(_) }

// Returns the frames as they are when none is skipped.
pub fn Stream.unskipped(self) -> [Update] {
  match @timekeeping {
    :off => @updates
    :on(unskipped) => unskipped
  }
}

// Returns how long it is until the last frame has been sent and its time is over, counted in bytes.
pub fn Stream.duration(self, speed: Pace) -> Int {
  claim result == elapsed(@updates, speed)

  var total = 0
  for index, update in @updates { total += update.span(index, speed) }

  total
}

// How many bytes' time these frames take, with the line's idle time.
pub spec fn elapsed(updates: [Update], speed: Pace) -> Int {
  last = updates.last() else return 0
  index = updates.size - 1
  elapsed(updates[..index], speed) + last.bytes.size + max(speed.slot(index) - last.busy_bytes(), 0)
}

// Keeps time, by sending a byte after each frame for as long as the line would be idle.
pub data Idling { speed: Pace, byte: u8 }

// Returns none if the terminal has no `fill`.
pub fn Idling.of(described: Terminal, speed: Pace) -> Idling? {
  claim (result is none) == (described.filler() is none)
  claim if result is some(idling) { idling.speed == speed and is_ignored(idling, described) }

  byte = try described.filler()
  if described.read([byte]) != (plain(:fill), 1) { panic("a `fill` is one byte") }
  Idling { speed, byte }
}

pub spec fn is_ignored(idling: Idling?, described: Terminal) -> Bool {
  if idling is some(idle) { described.reading([idle.byte]) == (plain(:fill), 1) } else { true }
}

// Writes to standard output if there's no `out`.
pub fn Stream.save(self, idling: Idling?, out: Path?) {
  claim if succeeds and out is none { io.printed() == @bytes(idling) }

  io.save_or_print(out, add => {
    for index in 0..@updates.size { add(piece(@updates[index], index, idling)) }
    if @updates.last() is some(last) { add(last.ending) }
  })
}

fn piece(update: Update, index: Size, idling: Idling?) -> List<u8> {
  claim result == update.bytes + pause(idling, index, update.busy_bytes())

  var bytes = update.bytes
  if idling is some(idle) {
    bytes.grow_by(idle.speed.idle_bytes(index, update.busy_bytes()), idle.byte)
  }

  bytes
}

// All that's sent.
pub spec fn Stream.bytes(self, idling: Idling?) -> [u8] { ended(@updates, idling) }

// These bytes are the stream's first frames, each whole, and the ending that follows them.
pub spec fn Stream.can_stop_with(self, bytes: [u8]) -> Bool {
  any count in 0..=@updates.size { bytes == ended(@updates[..count], none) }
}

// These frames and then an ending, or nothing if there are no frames.
pub spec fn ended(updates: [Update], idling: Idling?) -> [u8] {
  last = updates.last() else return []
  joined(updates, idling) + last.ending
}

// Each frame's bytes in turn, with its idle bytes after it.
pub spec fn joined(updates: [Update], idling: Idling?) -> [u8] {
  claim if idling is some(idle) { result.size == elapsed(updates, idle.speed) }

  last = updates.last() else return []
  index = updates.size - 1
  joined(updates[..index], idling) + last.bytes + pause(idling, index, last.busy_bytes())
}

spec fn pause(idling: Idling?, index: Int, busy_bytes: Int) -> [u8] {
  idle = idling else return []
  repeated_byte(idle.byte, idle.speed.slot(index) - busy_bytes)
}

// Idle bytes make no difference to what the frames leave on the screen.
pub proof fn idling_changes_nothing(
  start: Screen,
  described: Terminal,
  updates: [Update],
  idling: Idling?,
) {
  require is_ignored(idling, described)
  require every count in 0..=updates.size {
    start.playback(described, joined(updates[..count], none)) is not none
  }

  decreases updates.size
  claim start.playback(described, joined(updates, idling))
    == start.playback(described, joined(updates, none))

  if updates.last() is some(last) {
    earlier = updates[..updates.size - 1]
    idling_changes_nothing(start, described, earlier, idling)
    playback_joins(start, described, joined(earlier, none), last.bytes)
    playback_joins(
      start,
      described,
      joined(earlier, idling) + last.bytes,
      pause(idling, earlier.size, last.busy_bytes()),
    )
    if idling is some(idle) and start.playback(described, joined(updates, none)) is some(shown) {
      fill_does_nothing(shown, described, idle, idle.speed.slot(earlier.size) - last.busy_bytes())
    }
  }
}

proof fn fill_does_nothing(shown: Screen, described: Terminal, idle: Idling, count: Int) {
  require is_ignored(idle, described)
  decreases count
  claim shown.playback(described, repeated_byte(idle.byte, count)) == some(shown)

  if count > 0 {
    fill_does_nothing(shown, described, idle, count - 1)
    playback_joins(shown, described, repeated_byte(idle.byte, count - 1), [idle.byte])
  }
}
