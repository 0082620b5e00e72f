// --keep-time, in `compile` and in `play`.
import sim
import tasks
import server/scenarios { CommandResult, read_file_bytes, run_command, start_command }
import ../main { strip, with_tool, write_inputs }
import ../terminal { Margin }
import ./trial { Trial, saved_stream, listed_frames }

// Returns a script whose sprites are a word, B, C, D and a red R.
fn letters(word: Str, statements: Str) -> Text {
  sprites = "sprite a; |{word}; sprite b; |B; sprite c; |C; sprite d; |D; sprite r red; |R"
  "size 12 1; fps 10; {sprites}; {statements}"
}

// In what the command prints, ^ is the strip's `clear` and a dot is its `fill`.
fn run_on_strip(command: Str, options: Str) -> CommandResult {
  result = run_command("{command} a.anim a.term {options}")
  CommandResult { ..result, stdout: result.stdout.replace("\u{1a}", "^").replace("\u{0}", ".") }
}

const word_then_b = "place a 1 1; wait 1; hide a; place b 1 1; wait 1"
const word_b_c = "{word_then_b}; hide b; place c 1 1"

test "--keep-time skips a frame whose time is all taken, and draws the next without it"
    with scenarios {
  with_tool(() => {
    write_inputs(letters("hello", "{word_b_c}; wait 1"), strip)
    stderr = """
      frame 1: 6 bytes (a redraw takes 6), too heavy by 3
      frame 2: skipped
      frame 3: 2 bytes (a redraw takes 2)
      2 frames in 8 bytes. Redrawing each would take 8.
      300 baud carries 3 bytes a frame, so 1 frame is too heavy. All would fit at 600 baud.
      Skipped 1 of 3 frames, and ends 0.0 s late.

      """
    expect run_on_strip("compile", "--keep-time --verbose")
      == CommandResult { stdout: "^hello^C\r", stderr }
  })
}

test "--keep-time sends a frame that's only late, and fills only where the line is idle"
    with scenarios {
  with_tool(() => {
    write_inputs(letters("hell", "{word_then_b}; place c 2 1; wait 1"), strip)
    result = run_on_strip("compile", "--keep-time --pace")
    expect result.exit_code == 0 and result.stdout == "^hell^BC.\r"
    expect result.stderr.ends_with("\nSkipped 0 of 3 frames, and ends 0.0 s late.\n")
  })
}

test "--keep-time sends the last frame, however late it is" with scenarios {
  with_tool(() => {
    write_inputs(letters("greetings", word_b_c), strip)
    result = run_on_strip("compile", "--keep-time --pace")
    expect result.exit_code == 0 and result.stdout == "^greetings^C\r"
    expect result.stderr.ends_with("\nSkipped 1 of 3 frames, and ends 0.1 s late.\n")
  })
}

test "a held frame has all of its time, and moves the schedule back" with scenarios {
  with_tool(() => {
    write_inputs(letters("greetings", "{word_b_c}; hold 2; place d 2 1; wait 1"), strip)
    result = run_on_strip("compile", "--keep-time --pace")
    expect result.exit_code == 0 and result.stdout == "^greetings^C....D..\r"
    expect result.stderr.ends_with("\nSkipped 1 of 5 frames, and ends 0.2 s late.\n")
  })
}

test "the speed that --keep-time suggests also fits the frames that it skipped" with scenarios {
  with_tool(() => {
    statements = each(
      "place d 5 1; wait 1; place a 1 1; wait 1; hide a; hide d; place c 1 1",
      "place d 5 1; wait 1; place a 1 1; hide d; wait 1; hide a; place c 1 1",
    )

    write_inputs(letters("greetings", statements), strip)
    stderr = """
      frame 1: 6 bytes, too heavy by 3
      2 frames in 8 bytes. Redrawing each would take 8.
      300 baud carries 3 bytes a frame, so 1 frame is too heavy. All would fit at 1000 baud.
      Skipped 1 of 3 frames, and ends 0.0 s late.

      """
    expect run_on_strip("compile", "--keep-time") == CommandResult { stdout: "^    D^C\r", stderr }
  })
}

test "--keep-time with --pace fills out the frames of a banner that has no heavy one"
    with scenarios {
  with_tool(() => {
    write_inputs(letters("a", "place a 1 1; wait 2; place b 2 1"), strip)
    result = run_on_strip("compile", "--keep-time --pace")
    expect result.exit_code == 0 and result.stdout == "^a....B..\r"
    expect result.stderr.ends_with(
      "no frame is too heavy.\nSkipped 0 of 3 frames, and ends 0.0 s late.\n"
    )
  })
}

test "without --keep-time, a hold is a wait" with scenarios {
  with_tool(() => {
    write_inputs(letters("greetings", "{word_b_c}; repeat 2; hold 1; end; place d 2 1"), strip)
    result = run_on_strip("compile", "--pace")
    expect result.exit_code == 0 and result.stdout == "^greetings^B.^C....D..\r"
    expect result.stderr.contains("5 frames in 15 bytes")

    write_inputs(letters("greetings", "{word_b_c}; repeat 2; wait 1; end; place d 2 1"), strip)
    expect run_on_strip("compile", "--pace") == result
  })
}

test "play --keep-time skips by the line speed that's asked for, and ends on time" with scenarios {
  with_tool(() => {
    sim.set_max_delay(0ms)
    write_inputs(
      letters("hell", "place d 1 1; wait 2; hide d; {word_b_c}; wait 1; place d 2 1"),
      strip,
    )
    start = Clock.monotonic()
    expect run_on_strip("play", "--keep-time --baud 250")
      == CommandResult { stdout: "^D^hell^CD\r" }
    expect 600ms <= Clock.monotonic() - start < 640ms
  })
}

test "play --keep-time lasts as long as a heavy last frame, even if its ending is empty"
    with scenarios {
  with_tool(() => {
    sim.set_max_delay(0ms)
    write_inputs(
      letters("greetings", "place a 1 1"),
      "size 12 1; baud 50; margin stay; clear \\x1a",
    )
    start = Clock.monotonic()
    expect run_on_strip("play", "--keep-time") == CommandResult { stdout: "^greetings" }
    expect 2s <= Clock.monotonic() - start < 2040ms
  })
}

test "--keep-time refuses a banner for the same reason, even over a frame that it would skip"
    with scenarios {
  red = "place a 1 1; wait 1; hide a; place r 1 1; wait 1; hide r; place c 1 1; wait 1"
  (statements, reason) = each(
    (red, "can't show frame 2"),
    ("{red}; move a by 1 0", "can't show frame 2"),
    ("{word_b_c}; wait 1; move a by 1 0", "has to be placed"),
    ("place a 1 1; wait 60000; hold 40001", "100,000"),
  )

  with_tool(() => {
    write_inputs(letters("hello", statements), strip)
    result = run_on_strip(each("compile", "play"), "--keep-time")
    expect result.exit_code == 1 and result.stdout == "" and result.stderr.contains(reason)
    expect result == run_on_strip("compile", "")
  })
}

test "with --keep-time, any script's frames are skipped or shown in an emulator when a model says" (
  seed: u64,
  margin: Margin,
) with scenarios {
  var trial = Trial.accepted(seed, margin) else return
  baud = 20 + trial.rng.below(trial.machine.baud)  // A frame may last less than a byte.
  trial.run(() => {
    options = "a.anim a.term --keep-time --drop-colors --baud {baud}"
    summary = run_command("compile {options} -o paced --pace --verbose").stderr
    paced = read_file_bytes("paced") else panic("it's saved")
    listed = listed_frames(summary)
    expected = trial.timetable(listed.map(entry => entry.0), baud)

    var viewer = trial.viewer(), at = 0, unpaced = List<u8>()
    for index, (size, is_flagged) in listed {
      expect summary.contains("frame {index + 1}: skipped") == (expected.beginnings[index] is none)
      expect is_flagged == (size * 100 > baud)
      beginning = expected.beginnings[index] else continue
      expect paced[at..beginning].all(byte => byte == 0)
      at = beginning + size
      viewer.receive(paced[beginning..at])
      unpaced.extend(paced[beginning..at])
      expect viewer.shows(trial.screen_at(index))
    }

    expect paced[at..expected.end].all(byte => byte == 0)
    trial.expect_ending(viewer, paced[expected.end..])
    unpaced.extend(paced[expected.end..])
    expect run_command("compile {options} -o out --verbose").stderr == summary
    expect read_file_bytes("out") == unpaced

    skipped = expected.beginnings.count(beginning => beginning is none)
    seconds = (F64(expected.late_by * 100) / F64(baud)).ceil() / 10
    expect summary.lines().last()
      == "Skipped {skipped} of {trial.shots.size} frames, and ends {seconds.to_fixed(1)} s late."
  })
}

test "with --keep-time, play begins each of any script's frames within a byte of the model's time" (
  seed: u64,
  margin: Margin,
) with scenarios {
  var trial = Trial.accepted(seed, margin) else return
  baud = 20 + trial.rng.below(980)  // At these speeds, `play` writes a byte at a time.
  trial.run(() => {
    sim.set_max_delay(0ms)
    options = "a.anim a.term --keep-time --drop-colors --baud {baud}"
    (whole, sizes) = saved_stream(options)
    expected = trial.timetable(sizes, baud)

    start = Clock.monotonic()
    playing = start_command("play {options}")
    half_a_byte = 5s / baud
    for index, time in expected.beginnings + [some(expected.end)] {
      size = sizes.get(index) else whole.size - sizes.sum()
      if time is some(beginning) and size > 0 {
        if beginning > 0 {
          _ = tasks.sleep(start + 10s * beginning / baud - half_a_byte - Clock.monotonic())
          expect playing.stdout_bytes().size == sizes[..index].sum()
        }

        _ = tasks.sleep(start + 10s * beginning / baud + half_a_byte / 2 - Clock.monotonic())
        expect playing.stdout_bytes().size > sizes[..index].sum()
      }
    }

    // An ending may have no bytes, so it's the exit that marks the end.
    end = start + 10s * expected.end / baud
    expect playing.wait_for_exit(end + half_a_byte - Clock.monotonic()) == 0
    expect Clock.monotonic() > end - half_a_byte and playing.stdout_bytes() == whole
  })
}

test "at the speed that the report suggests, --keep-time changes nothing in any script's stream" (
  seed: u64,
  margin: Margin,
  is_paced: Bool,
) with scenarios {
  trial = Trial.accepted(seed, margin) else return
  trial.run(() => {
    command = "compile a.anim a.term --drop-colors{if is_paced { " --pace" } else { "" }}"
    advice = run_command("{command} --keep-time --baud 1").stderr.cut_text("would fit at ").1
    baud = advice?.words().first() else panic("the first frame is too heavy")
    usual = run_command("{command} --baud {baud}")
    expect usual.stderr.ends_with("no frame is too heavy.\n")

    stderr = "{usual.stderr}Skipped 0 of {trial.shots.size} frames, and ends 0.0 s late.\n"
    expect run_command("{command} --baud {baud} --keep-time") == CommandResult { ..usual, stderr }
  })
}
