// Signals that end `play`. The scripts in test/ send real ones.
import sim
import tasks
import unix { SignalKind }
import server/scenarios { start_command }
import ../main { tiny, red_commands, with_tool, write_script, write_inputs }
import ../terminal { Margin }
import ./trial { Trial, saved_stream }

test "an interrupted play finishes its frame at once, and ends as a stream does" with scenarios {
  signal: SignalKind = each(:int, :term)

  // At a byte a second, that's inside the first command, or in the pause after the frame.
  baud = each(10, 1200)
  with_tool(() => {
    write_inputs(
      "size 4 1; fps 1; sprite a red; |hi; place a 1 1; wait 1; hide a",
      "{tiny}; {red_commands}",
    )
    playing = start_command("play a.anim a.term --baud {baud}")
    _ = tasks.sleep(500ms)
    playing.signal(signal)
    expect playing.wait_for_exit(50ms) == Int(signal.exit_code())
    expect playing.stdout().replace("\u{1b}", "^") == "^0^Z^1hi^0\n"
  })
}

test "Ctrl-\\ ends play at once, with no more bytes and no message" with scenarios {
  (baud, sent) = each((10, "\u{1b}"), (1200, "\u{1b}Zhi"))
  with_tool(() => {
    write_script("size 4 1; fps 1; sprite a; |hi; place a 1 1; wait 1; hide a")
    playing = start_command("play a.anim a.term --baud {baud}")
    _ = tasks.sleep(500ms)
    playing.signal(:quit)
    expect playing.wait_for_exit(50ms) == 131
    expect playing.stdout() == sent and playing.stderr() == ""
  })
}

test "whenever play is interrupted, it leaves the frame under way whole, and the terminal ready" (
  seed: u64,
  margin: Margin,
) with scenarios {
  trial = Trial.accepted(seed, margin) else return
  keeps_time = each(false, true)
  var rng = copy trial.rng
  signal = [SignalKind.int, :term][rng.below(2)]
  trial.run(() => {
    sim.set_max_delay(0ms)  // A signal that came late could find the next frame under way.
    options = "a.anim a.term --drop-colors{if keeps_time { " --keep-time" } else { "" }}"
    (whole, sizes) = saved_stream(options)
    length = if keeps_time {
      trial.timetable(sizes, trial.machine.baud).end
    } else {
      sizes.sum(size => max(size, trial.budget()))
    }

    length_ms = length * 100 / trial.budget()

    playing = start_command("play {options}")
    if rng.below(10) > 0 { _ = tasks.sleep(Duration.from_ms(rng.below(length_ms - 10))) }
    seen = playing.stdout_bytes().size
    playing.signal(signal)
    expect playing.wait_for_exit(10ms) == Int(signal.exit_code())

    var begun = 0
    while sizes[..begun].sum() < seen { begun += 1 }
    sent = playing.stdout_bytes()
    if begun == 0 {
      expect sent.is_empty()
      return
    }

    end = sizes[..begun].sum()
    expect sent.starts_with(whole[..end])
    var viewer = trial.viewer()
    viewer.receive(sent[..end])
    expect viewer.shows(trial.screen_at(begun - 1))
    trial.expect_ending(viewer, sent[end..])
  })
}
