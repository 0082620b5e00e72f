// Turns frames into bytes. Nothing that chooses commands is trusted: each frame's bytes are played
// back before they're accepted.
import ./animation { Animation, scenes }
import ./frame { Color, Frame, Glyph, Side, blank }
import ./plan
import ./redraw { redraw }
import ./render { Pose, seen }
import ./route
import ./schedule { Schedule }
import ./screen { Screen, Spot, playback_joins }
import ./script { Script }
import ./stream {
  Idling, Timing, Update, are_unscheduled, ended, idling_changes_nothing, is_ignored, joined,
  unscheduled,
}
import ./terminal { Op, Terminal, colored }

part proofs/compiler

pub type Obstacle =
  | too_large(width: Side, height: Side)
  | lacks_color(Color)
  | lacks_glyph(Glyph)
  | lacks_commands
  | corner_scrolls

// The terminal can't show the frame that has this number, counting from 1.
pub data Unshowable { frame: Int, obstacle: Obstacle }

// With a schedule, it skips the frames that the line has no time for, and doesn't check them.
pub fn compile(banner: Script, described: Terminal, schedule: Schedule? = none) -> List<Update> {
  // The whole stream shows the script's frames, with or without idle bytes between them.
  claim if succeeds {
    every idling: Idling? {
      if is_ignored(idling, described) { plays_back(result, idling, described, banner) }
    }
  }

  claim if succeeds and schedule is none { are_unscheduled(result) }
  claim if succeeds and schedule is some(timer) { timer.has_timed(result, scenes(banner)) }
  claim if succeeds { beats_redraws(result, described) }
  claim if succeeds { can_end_anywhere(result, described, banner) }

  var frames = Animation(banner), shown = Screen(described), updates = List<Update>()
  while frames.next() is some(picture) {
    invariant frames.remaining() == scenes(banner)[updates.size..]
    invariant updates.size > 0 or not frames.is_shown
    invariant viewed(described, joined(updates, none)) == some(shown)
    invariant if updates.last() is some(last) {
      shown.playback(described, last.ending) is some(after)
        and is_left_ready(described, shown, after, banner.height)
    }

    // Each of the claims above holds of the frames so far.
    invariant if schedule is some(timer) { timer.has_timed(updates, scenes(banner)) }
    invariant shows_scenes(updates, none, described, banner)
    invariant beats_redraws(updates, described)
    invariant can_end_anywhere(updates, described, banner)

    spec before = shown
    timing = schedule?.timing(updates, frames.is_held) else unscheduled
    update = if timing is :skipped(_) {
      Update { bytes: [], redraw_size: 0, ending: ending(described, shown, banner.height), timing }
    } else {
      advance(edit shown, described, picture, timing) catch obstacle {
        fail Unshowable { frame: updates.size + 1, obstacle }
      }
    }

    proof add_frame(updates, update, before, shown, described, banner)
    updates.push(update)
  }

  prove every idling: Idling? {
    if is_ignored(idling, described) { plays_back(updates, idling, described, banner) }
  } by {
    add_ending(updates, idling, shown, described, banner)
  }

  updates
}

// What a terminal shows after these bytes, if nothing was known of it before them.
spec fn viewed(described: Terminal, bytes: [u8]) -> Screen? {
  Screen(described).playback(described, bytes)
}

// The whole stream is text and declared commands. It shows each of the script's frames that isn't
// skipped, once and in order, and then leaves the last on a screen that's ready for whatever comes
// next.
pub spec fn plays_back(
  updates: [Update],
  idling: Idling?,
  described: Terminal,
  banner: Script,
) -> Bool {
  0 < updates.size == scenes(banner).size
    and shows_scenes(updates, idling, described, banner)
    and viewed(described, joined(updates, idling)) is some(last)
    and viewed(described, ended(updates, idling)) is some(after)
    and is_left_ready(described, last, after, banner.height)
}

// Whichever frame the stream stops after, that frame's ending leaves the terminal ready.
pub spec fn can_end_anywhere(updates: [Update], described: Terminal, banner: Script) -> Bool {
  every count in 1..=updates.size {
    viewed(described, joined(updates[..count], none)) is some(last)
      and viewed(described, ended(updates[..count], none)) is some(after)
      and is_left_ready(described, last, after, banner.height)
  }
}

// Each frame is on the screen as soon as its bytes have arrived, and still is after its idle bytes.
// Nothing is sent for one that's skipped.
spec fn shows_scenes(
  updates: [Update],
  idling: Idling?,
  described: Terminal,
  banner: Script,
) -> Bool {
  every index, update in updates {
    viewed(described, joined(updates[..index], idling) + update.bytes) is some(shown)
      and viewed(described, joined(updates[..index + 1], idling)) == some(shown)
      and scenes(banner).get(index) is some(scene)
      and if update.is_skipped() {
        update.bytes.is_empty()
      } else {
        shows_scene(shown, banner, scene.poses)
      }
  }
}

// The whole banner is in the screen's top left corner, and every other cell is blank.
spec fn shows_scene(shown: Screen, banner: Script, poses: [Pose?]) -> Bool {
  banner.width <= shown.width and banner.height <= shown.height and every row in 0..shown.height {
    every column in 0..shown.width {
      is_in_banner = row < banner.height and column < banner.width
      shown.cells[row * shown.width + column]
        == if is_in_banner { seen(banner.sprites, poses, row, column) } else { blank }
    }
  }
}

// No frame costs more than it would to redraw what it shows, on the screen that it starts from.
pub spec fn beats_redraws(updates: [Update], described: Terminal) -> Bool {
  every index, update in updates {
    viewed(described, joined(updates[..index], none)) is some(before)
      and beats_redraw(update, before, described)
  }
}

spec fn beats_redraw(update: Update, before: Screen, described: Terminal) -> Bool {
  if update.is_skipped() { return update.bytes.is_empty() and update.redraw_size == 0 }

  before.playback(described, update.bytes) is some(after) and any target: Frame {
    after.shows(target)
      and redraw(described, before, target) is some(simple)
      and update.bytes.size <= simple.size == update.redraw_size
  }
}

// Returns the bytes that make a screen show a picture in its top left corner, and applies them.
pub fn advance(
  edit shown: Screen,
  described: Terminal,
  picture: Frame,
  timing: Timing = unscheduled,
) -> Update {
  // The bytes play back as declared commands, and the screen then shows the picture and no more.
  claim if succeeds {
    (old shown).playback(described, result.bytes) == some(shown)
      and shown.shows(picture.padded(described.width, described.height))
  }

  // They cost no more than a redraw.
  claim if succeeds {
    redraw(described, old shown, picture.padded(described.width, described.height)) is some(simple)
      and result.bytes.size <= simple.size
      and result.redraw_size == simple.size
  }

  claim if succeeds {
    shown.playback(described, result.ending) is some(after)
      and is_left_ready(described, shown, after, picture.height)
  }

  claim if succeeds {
    picture.width <= described.width and picture.height <= described.height
  }

  claim if succeeds { result.timing == timing }

  if misfit(described, picture) is some(obstacle) { fail obstacle }

  target = picture.padded(described.width, described.height)
  simple = redraw(described, shown, target) else fail why_undrawable(described, shown, target)
  redraw_size = simple.size
  bytes = shorter(simple, plan.shortcut(described, shown, target, redraw_size))
  after = shown.played(described, bytes) else panic("a frame's bytes are all declared")
  if not after.shows(target) { panic("a frame's bytes draw that frame") }

  shown = after
  Update { bytes, redraw_size, ending: ending(described, shown, picture.height), timing }
}

fn shorter(take simple: List<u8>, take clever: List<u8>?) -> List<u8> {
  if clever is some(bytes) and bytes.size < simple.size { bytes } else { simple }
}

fn misfit(described: Terminal, picture: Frame) -> Obstacle? {
  if picture.width > described.width or picture.height > described.height {
    return :too_large(picture.width, picture.height)
  }

  for cell in picture.cells {
    if not described.shows(cell.glyph) { return :lacks_glyph(cell.glyph) }
    if not described.has_color(cell.color) { return :lacks_color(cell.color) }
  }

  none
}

fn why_undrawable(described: Terminal, shown: Screen, take target: Frame) -> Obstacle {
  if described.margin != :wrap { return :lacks_commands }

  target.cells[target.cells.size - 1] = blank
  if redraw(described, shown, target) is none { :lacks_commands } else { :corner_scrolls }
}

// Resets the color, and moves the cursor below the banner if the terminal can.
fn ending(described: Terminal, shown: Screen, banner_height: Side) -> List<u8> {
  claim shown.playback(described, result) is some(after)
    and is_left_ready(described, shown, after, banner_height)

  var ops: List<Op> = if shown.pen == Color.default { [] } else { [colored(:default)] }
  below = resting_place(described, banner_height)
  if route.find(described, shown.cursor, below) is some(way) { ops.extend(way.ops) }

  bytes = described.spell(ops)
  after = shown.played(described, bytes) else panic("an ending's bytes are all declared")
  if not is_left_ready(described, shown, after, banner_height) {
    panic("an ending only resets the color and the cursor")
  }

  bytes
}

fn is_left_ready(described: Terminal, before: Screen, after: Screen, banner_height: Side) -> Bool {
  below = resting_place(described, banner_height)
  can_move = route.find(described, before.cursor, below) is not none
  after.cells == before.cells
    and after.pen == Color.default
    and after.cursor == if can_move { :at(below) } else { before.cursor }
}

fn resting_place(described: Terminal, banner_height: Side) -> Spot {
  // It's the start of the first row that the banner leaves free, or else of the last row.
  claim result.column == 0 and result.row < described.height
  claim result.row == banner_height or result.row == described.height - 1 < banner_height

  Spot { row: min(banner_height, described.height - 1), column: 0 }
}

pub fn Obstacle.explain(self, described: Terminal) -> Text {
  match self {
    :too_large(width, height) =>
      "it's {width} by {height}, and the screen is {described.width} by {described.height}"
    :lacks_color(color) => "the terminal has no `color {color.name}` (try --drop-colors)"
    :lacks_glyph(glyph) => "the terminal only shows ASCII, and not `{glyph}`"
    :lacks_commands => "the terminal's commands aren't enough to redraw its screen"
    :corner_scrolls => "writing in the bottom right corner would scroll the screen"
  }
}
