// The steps from one frame's claims to a whole stream's.
part of compiler

// `compile` builds the stream a frame at a time, with no idle bytes.
proof fn add_frame(
  updates: [Update],
  update: Update,
  before: Screen,
  after: Screen,
  described: Terminal,
  banner: Script,
) {
  require viewed(described, joined(updates, none)) == some(before)
  require shows_scenes(updates, none, described, banner), beats_redraws(updates, described)
  require before.playback(described, update.bytes) == some(after)
  require scenes(banner).get(updates.size) is some(scene)
    and (update.is_skipped() or shows_scene(after, banner, scene.poses))
  require beats_redraw(update, before, described)
  require can_end_anywhere(updates, described, banner)
  require after.playback(described, update.ending) is some(ready)
    and is_left_ready(described, after, ready, banner.height)
  claim viewed(described, joined(updates + [update], none)) == some(after)
  claim shows_scenes(updates + [update], none, described, banner)
  claim beats_redraws(updates + [update], described)
  claim can_end_anywhere(updates + [update], described, banner)

  playback_joins(Screen(described), described, joined(updates, none), update.bytes)
  playback_joins(Screen(described), described, joined(updates + [update], none), update.ending)
}

// With idle bytes, each frame starts from the same screen as without, and so does the ending.
proof fn add_ending(
  updates: [Update],
  idling: Idling?,
  last: Screen,
  described: Terminal,
  banner: Script,
) {
  require is_ignored(idling, described), 0 < updates.size == scenes(banner).size
  require shows_scenes(updates, none, described, banner)
  require viewed(described, joined(updates, none)) == some(last)
  require updates.last() is some(final)
    and last.playback(described, final.ending) is some(after)
    and is_left_ready(described, last, after, banner.height)
  claim plays_back(updates, idling, described, banner)

  start = Screen(described)
  prove every count in 0..=updates.size {
    viewed(described, joined(updates[..count], idling))
      == viewed(described, joined(updates[..count], none))
  } by {
    add_idling(updates, count, idling, described, banner)
  }

  prove every index, update in updates {
    viewed(described, joined(updates[..index], idling) + update.bytes)
      == viewed(described, joined(updates[..index], none) + update.bytes)
  }

  prove shows_scenes(updates, idling, described, banner)
  playback_joins(start, described, joined(updates, idling), updates[updates.size - 1].ending)
}

proof fn add_idling(
  updates: [Update],
  count: Int,
  idling: Idling?,
  described: Terminal,
  banner: Script,
) {
  require is_ignored(idling, described), shows_scenes(updates, none, described, banner)
  require 0 <= count <= updates.size
  claim viewed(described, joined(updates[..count], none)) is not none
  claim viewed(described, joined(updates[..count], idling))
    == viewed(described, joined(updates[..count], none))

  idling_changes_nothing(Screen(described), described, updates[..count], idling)
}
