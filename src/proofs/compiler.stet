// The steps from one frame's claims to a whole stream's.
part of compiler

// `compile` builds the stream a frame at a time, with no idle bytes.
proof fn add_frame(
  updates: [Update],
  update: Update,
  before: Screen,
  after: Screen,
  described: Terminal,
  banner: Script,
) {
  require viewed(described, joined(updates, none)) == some(before)
  require shows_scenes(updates, none, described, banner), beats_redraws(updates, described)
  require before.playback(described, update.bytes) == some(after)
  require scenes(banner).get(updates.size) is some(poses) and shows_scene(after, banner, poses)
  require beats_redraw(update, before, described)
  claim viewed(described, joined(updates + [update], none)) == some(after)
  claim shows_scenes(updates + [update], none, described, banner)
  claim beats_redraws(updates + [update], described)

  playback_joins(Screen(described), described, joined(updates, none), update.bytes)
}

// With idle bytes, each frame starts from the same screen as without, and so does the ending.
proof fn add_ending(
  compiled: Stream,
  idling: Idling?,
  last: Screen,
  described: Terminal,
  banner: Script,
) {
  require is_ignored(idling, described), 0 < compiled.updates.size == scenes(banner).size
  require shows_scenes(compiled.updates, none, described, banner)
  require viewed(described, joined(compiled.updates, none)) == some(last)
  require last.playback(described, compiled.ending) is some(after)
    and is_left_ready(described, last, after, banner.height)
  claim plays_back(compiled, idling, described, banner)

  updates = compiled.updates
  start = Screen(described)
  prove every count in 0..=updates.size {
    viewed(described, joined(updates[..count], idling))
      == viewed(described, joined(updates[..count], none))
  } by {
    add_idling(updates, count, idling, described, banner)
  }

  prove every index, update in updates {
    viewed(described, joined(updates[..index], idling) + update.bytes)
      == viewed(described, joined(updates[..index], none) + update.bytes)
  }

  prove shows_scenes(updates, idling, described, banner)
  playback_joins(start, described, joined(updates, idling), compiled.ending)
}

proof fn add_idling(
  updates: [Update],
  count: Int,
  idling: Idling?,
  described: Terminal,
  banner: Script,
) {
  require is_ignored(idling, described), shows_scenes(updates, none, described, banner)
  require 0 <= count <= updates.size
  claim viewed(described, joined(updates[..count], none)) is not none
  claim viewed(described, joined(updates[..count], idling))
    == viewed(described, joined(updates[..count], none))

  idling_changes_nothing(Screen(described), described, updates[..count], idling)
}
