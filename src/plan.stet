// Chooses how to get from what's on the screen to the next frame.
import ./draft { Draft }
import ./frame { Frame }
import ./paint { paint }
import ./redraw
import ./screen { Screen }
import ./terminal { Terminal }

// Returns the cheapest bytes that it finds, or none if it finds nothing shorter than `limit`.
pub fn shortcut(described: Terminal, before: Screen, target: Frame, limit: Int) -> List<u8>? {
  start = Draft(described, before)
  var best = paint(start, target, limit)
  if redraw.wiped(start) is some(empty) {
    best = paint(empty, target, best?.cost else limit) else best
  }

  described.spell((try best).ops)
}
