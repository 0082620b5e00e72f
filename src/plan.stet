// Chooses how to get from what's on the screen to the next frame.
import ./draft { Draft }
import ./frame { Frame }
import ./paint { paint }
import ./redraw
import ./screen { Screen }
import ./scroll
import ./slide
import ./terminal { Terminal }

// Returns the cheapest bytes that it finds, or none if it finds nothing shorter than `limit`.
pub fn shortcut(described: Terminal, before: Screen, target: Frame, limit: Int) -> List<u8>? {
  start = Draft(described, before)
  scrolled = scroll.scrolled(start, target)

  // Each opening is a different way to begin, and painting finishes them all.
  var openings: List<Draft> = [start]
  openings.append(slide.slid(start, target))
  if scrolled.first() is some(likeliest) { openings.append(slide.slid(likeliest, target)) }
  openings.append(scrolled)
  openings.append(redraw.wipes(start))

  best = try paint(openings, target, limit)
  described.spell(best.ops)
}
