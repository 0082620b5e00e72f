// Turns frames into bytes. Nothing that chooses commands is trusted: each frame's bytes are played
// back before they're accepted.
import ./animation { Animation }
import ./draft { Draft }
import ./frame { Color, Frame, Glyph, Side }
import ./plan
import ./redraw { redraw }
import ./route
import ./screen { Screen, Spot }
import ./script { Script }
import ./stream { Stream, Update }
import ./terminal { Terminal, colored }

pub type Obstacle =
  | too_large(width: Side, height: Side)
  | lacks_color(Color)
  | lacks_glyph(Glyph)
  | lacks_commands
  | corner_scrolls

// The terminal can't show the frame that has this number, counting from 1.
pub data Unshowable { frame: Int, obstacle: Obstacle }

pub fn compile(banner: Script, described: Terminal) -> Stream {
  var frames = Animation(banner), shown = Screen(described), updates = List<Update>()
  while frames.next() is some(picture) {
    update = advance(edit shown, described, picture) catch obstacle {
      fail Unshowable { frame: updates.size + 1, obstacle }
    }

    updates.push(update)
  }

  Stream { updates, ending: ending(described, shown, banner.height) }
}

// Returns the bytes that make a screen show a picture in its top left corner, and applies them.
pub fn advance(edit shown: Screen, described: Terminal, picture: Frame) -> Update {
  // The bytes play back as declared commands, and the screen then shows the picture and no more.
  claim if succeeds {
    (old shown).playback(described, result.bytes) == some(shown)
      and shown.shows(picture.padded(described.width, described.height))
  }

  // They cost no more than a redraw.
  claim if succeeds {
    redraw(described, old shown, picture.padded(described.width, described.height)) is some(simple)
      and result.bytes.size <= simple.size
      and result.redraw_size == simple.size
  }

  if misfit(described, picture) is some(obstacle) { fail obstacle }

  target = picture.padded(described.width, described.height)
  simple = redraw(described, shown, target) else fail why_undrawable(described, shown, target)
  redraw_size = simple.size
  bytes = shorter(simple, plan.shortcut(described, shown, target, redraw_size))
  after = shown.played(described, bytes) else panic("a frame's bytes are all declared")
  if not after.shows(target) { panic("a frame's bytes draw that frame") }

  shown = after
  Update { bytes, redraw_size }
}

fn shorter(take simple: List<u8>, take clever: List<u8>?) -> List<u8> {
  if clever is some(bytes) and bytes.size < simple.size { bytes } else { simple }
}

fn misfit(described: Terminal, picture: Frame) -> Obstacle? {
  if picture.width > described.width or picture.height > described.height {
    return :too_large(picture.width, picture.height)
  }

  for cell in picture.cells {
    if not described.shows(cell.glyph) { return :lacks_glyph(cell.glyph) }
    if not described.has_color(cell.color) { return :lacks_color(cell.color) }
  }

  none
}

fn why_undrawable(described: Terminal, shown: Screen, take target: Frame) -> Obstacle {
  if described.margin != :wrap { return :lacks_commands }

  target.cells[target.cells.size - 1] = frame.blank
  if redraw(described, shown, target) is none { :lacks_commands } else { :corner_scrolls }
}

// Resets the color, and moves the cursor below the banner if the terminal can.
fn ending(described: Terminal, shown: Screen, banner_height: Side) -> List<u8> {
  claim shown.playback(described, result) is some(after)
    and is_left_ready(described, shown, after, banner_height)

  var reset = Draft(described, shown)
  if shown.pen != Color.default {
    reset.send(colored(:default)) catch _ { panic("a terminal with colors has a default one") }
  }

  below = resting_place(described, banner_height)
  bytes = described.spell((reset.attempt((edit next) => next.move_to(below)) else reset).ops)
  after = shown.played(described, bytes) else panic("an ending's bytes are all declared")
  if not is_left_ready(described, shown, after, banner_height) {
    panic("an ending only resets the color and the cursor")
  }

  bytes
}

fn is_left_ready(described: Terminal, before: Screen, after: Screen, banner_height: Side) -> Bool {
  below = resting_place(described, banner_height)
  can_move = route.find(described, before.cursor, below) is not none
  after.cells == before.cells
    and after.pen == Color.default
    and after.cursor == if can_move { :at(below) } else { before.cursor }
}

fn resting_place(described: Terminal, banner_height: Side) -> Spot {
  Spot { row: min(banner_height, described.height - 1), column: 0 }
}

pub fn Obstacle.explain(self, described: Terminal) -> Text {
  match self {
    :too_large(width, height) =>
      "it's {width} by {height}, and the screen is {described.width} by {described.height}"
    :lacks_color(color) => "the terminal has no `color {color.name}` (try --drop-colors)"
    :lacks_glyph(glyph) => "the terminal only shows ASCII, and not `{glyph}`"
    :lacks_commands => "the terminal's commands aren't enough to redraw its screen"
    :corner_scrolls => "writing in the bottom right corner would scroll the screen"
  }
}
