// The steps from each frame's timing to the whole schedule's.
part of schedule

// What `timing` and `backlog` return, in terms that can't overflow.
spec fn Schedule.gives(self, timing: Timing, earlier: [Update], is_held: Bool) -> Bool {
  may_skip = earlier.size + 1 != @frame_count
  match timing {
    :held => is_held
    :sent(lag) | :skipped(lag) => not is_held
      and lag == lag_after(earlier, @speed)
      and (timing is :skipped(_)) == (may_skip and lag > 0 and lag >= @speed.slot(earlier.size))
  }
}

spec fn lag_after(updates: [Update], speed: Pace) -> Int {
  last = updates.last() else return 0
  if last.timing is :held { 0 } else { max(last.busy_bytes() - speed.slot(updates.size - 1), 0) }
}

// Each frame has the timing that the schedule gives it, and one that's skipped has no bytes.
pub spec fn Schedule.has_timed(self, updates: [Update], scenes: [Scene]) -> Bool {
  every index, update in updates {
    @gives(update.timing, updates[..index], holds(scenes, index))
      and if update.is_skipped() { update.bytes.is_empty() }
  }
}

pub proof fn timings_follow_schedule(schedule: Schedule, updates: [Update], scenes: [Scene]) {
  require schedule.has_timed(updates, scenes), schedule.frame_count == scenes.size
  decreases updates.size
  claim follows_schedule(updates, scenes, schedule.speed)
  claim elapsed(updates, schedule.speed) == times_after(updates, scenes, schedule.speed).beginning()
  claim lag_after(updates, schedule.speed)
    == elapsed(updates, schedule.speed) - times_after(updates, scenes, schedule.speed).due

  if updates.size > 0 {
    timings_follow_schedule(schedule, updates[..updates.size - 1], scenes)
  }
}

// If no frame is heavy, the line is always free when the next falls due.
pub proof fn light_frames_follow_schedule(updates: [Update], scenes: [Scene], speed: Pace) {
  require are_unscheduled(updates),
    every update in updates { not speed.is_heavy(update.bytes.size) }
  decreases updates.size
  claim follows_schedule(updates, scenes, speed)
  claim times_after(updates, scenes, speed).free <= times_after(updates, scenes, speed).due
  claim elapsed(updates, speed) == times_after(updates, scenes, speed).due

  if updates.size > 0 {
    light_frames_follow_schedule(updates[..updates.size - 1], scenes, speed)
  }
}

pub proof fn schedule_is_punctual(updates: [Update], scenes: [Scene], speed: Pace) {
  require follows_schedule(updates, scenes, speed)
  decreases updates.size
  claim is_punctual(updates, scenes, speed)
  claim times_after(updates, scenes, speed).due
    >= updates.size * speed.baud / (10 * speed.frames_per_second)

  if updates.size > 0 {
    schedule_is_punctual(updates[..updates.size - 1], scenes, speed)
  }
}
