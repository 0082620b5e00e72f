// The steps from one frame's claims to a whole stream's.
part of compiler

proof fn add_frame(
  updates: [Update],
  update: Update,
  before: Screen,
  after: Screen,
  described: Terminal,
  banner: Script,
) {
  require viewed(described, joined(updates, none)) == some(before)
  require shows_scenes(updates, none, described, banner), beats_redraws(updates, described)
  require before.playback(described, update.bytes) == some(after)
  require scenes(banner).get(updates.size) is some(poses) and shows_scene(after, banner, poses)
  require beats_redraw(update, before, described)
  claim viewed(described, joined(updates + [update], none)) == some(after)
  claim shows_scenes(updates + [update], none, described, banner)
  claim beats_redraws(updates + [update], described)

  longer = updates + [update]
  playback_joins(Screen(described), described, joined(updates, none), update.bytes)
  prove every count in 0..=updates.size { longer[..count] == updates[..count] }
  prove longer[..updates.size] == updates and longer[..updates.size + 1] == longer
  prove joined(longer, none) == joined(updates, none) + update.bytes
}

proof fn add_ending(
  compiled: Stream,
  idling: Idling?,
  last: Screen,
  described: Terminal,
  banner: Script,
) {
  require is_ignored(idling, described), 0 < compiled.updates.size == scenes(banner).size
  require shows_scenes(compiled.updates, none, described, banner)
  require viewed(described, joined(compiled.updates, none)) == some(last)
  require last.playback(described, compiled.ending) is some(after)
    and is_left_ready(described, last, after, banner.height)
  claim plays_back(compiled, idling, described, banner)

  updates = compiled.updates
  start = Screen(described)
  prove every count in 0..=updates.size {
    viewed(described, joined(updates[..count], idling))
      == viewed(described, joined(updates[..count], none))
  } by {
    add_idling(updates, count, idling, described, banner)
  }

  prove every index, update in updates {
    viewed(described, joined(updates[..index], idling) + update.bytes)
      == viewed(described, joined(updates[..index], none) + update.bytes)
  } by {
    add_idling(updates, index, idling, described, banner)
    playback_joins(start, described, joined(updates[..index], idling), update.bytes)
    playback_joins(start, described, joined(updates[..index], none), update.bytes)
  }

  prove shows_scenes(updates, idling, described, banner)
  prove updates[..updates.size] == updates
  playback_joins(start, described, joined(updates, idling), compiled.ending)
}

proof fn add_idling(
  updates: [Update],
  count: Int,
  idling: Idling?,
  described: Terminal,
  banner: Script,
) {
  require is_ignored(idling, described), shows_scenes(updates, none, described, banner)
  require 0 <= count <= updates.size
  claim viewed(described, joined(updates[..count], none)) is not none
  claim viewed(described, joined(updates[..count], idling))
    == viewed(described, joined(updates[..count], none))

  prove every fewer in 0..=count {
    viewed(described, joined(updates[..count][..fewer], none)) is not none
  } by {
    prove updates[..count][..fewer] == updates[..fewer]
    if fewer > 0 { prove updates[..fewer] == updates[..(fewer - 1) + 1] }
  }

  idling_changes_nothing(Screen(described), described, updates[..count], idling)
}
