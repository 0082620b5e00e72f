// How much a serial line can carry while a frame lasts.
import ./script { Count }
import ./terminal { Baud }

// Each byte takes a start bit and a stop bit.
pub const bits_per_byte = 10

pub data Pace { baud: Baud, frames_per_second: Count }

// Returns the most bytes that arrive within one frame's time.
pub fn Pace.budget(self) -> Size { @baud / (bits_per_byte * @frames_per_second) }

pub fn Pace.is_heavy(self, size: Size) -> Bool {
  // Sending takes size * 10 / baud seconds, and a frame lasts 1 / frames_per_second.
  claim result == (size * 10 * @frames_per_second > @baud)

  size > @budget()
}

// Returns the slowest line on which a frame of this size isn't heavy.
pub fn Pace.baud_needed(self, size: Size) -> i128 {
  claim @is_heavy(size) == (@baud < result)

  i128(size) * bits_per_byte * @frames_per_second
}

// Returns how many bytes the line could carry in the rest of a frame's time.
pub fn Pace.idle_bytes(self, frame_index: Size, size: Size) -> Int {
  claim result >= 0 and size + result >= @budget()
  claim if @is_heavy(size) { result == 0 } else { size + result <= @budget() + 1 }
  claim result == max(@slot(frame_index) - size, 0)

  max(@bytes_in(frame_index) - size, 0)
}

// Returns a frame's time in whole bytes. A frame seldom lasts a whole number of them, so some get
// one more than the budget, which keeps the clock from drifting.
pub fn Pace.bytes_in(self, frame_index: Size) -> Int {
  claim result == @slot(frame_index) and @budget() <= result <= @budget() + 1

  @bytes_during(frame_index + 1) - @bytes_during(frame_index)
}

// How many bytes the line finishes sending between a frame's start and the next one's.
pub spec fn Pace.slot(self, frame_index: Int) -> Int {
  (frame_index + 1) * @baud / (10 * @frames_per_second)
    - frame_index * @baud / (10 * @frames_per_second)
}

// Returns how many whole bytes the first frames last.
pub fn Pace.bytes_during(self, frames: Int) -> Int {
  frames * @baud / (bits_per_byte * @frames_per_second)
}

pub fn Pace.frame_time(self) -> Duration { 1s / @frames_per_second }

// The whole seconds are taken apart, since a Duration can't hold a second for each bit of a long
// banner on a fast line.
pub fn Pace.time_to_send(self, size: Size) -> Duration {
  bits = size * bits_per_byte
  1s * (bits / @baud) + 1s * (bits % @baud) / @baud
}
