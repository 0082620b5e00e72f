// How much a serial line can carry while a frame lasts.
import ./script { Count }
import ./terminal { Baud }

// Each byte takes a start bit and a stop bit.
const bits_per_byte = 10

pub data Pace { baud: Baud, frames_per_second: Count }

// Returns the most bytes that arrive within one frame's time.
pub fn Pace.budget(self) -> Size { @baud / (bits_per_byte * @frames_per_second) }

pub fn Pace.is_heavy(self, size: Size) -> Bool {
  // Sending takes size * 10 / baud seconds, and a frame lasts 1 / frames_per_second.
  claim result == (size * 10 * @frames_per_second > @baud)

  size > @budget()
}

// Returns the slowest line on which a frame of this size isn't heavy.
pub fn Pace.baud_needed(self, size: Size) -> Int { size * bits_per_byte * @frames_per_second }
