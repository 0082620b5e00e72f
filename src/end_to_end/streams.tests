// The streams that `compile` and `play` write, and the report on them.
import server/scenarios { CommandResult, read_file, read_file_bytes, run_command }
import ../main { tiny, strip, red_commands, xterm, with_tool, write_terminal, write_inputs }
import ../terminal { Margin }
import ./trial { Trial, listed_frames }

const hello_stream = "\u{1b}Zhi\u{1b}Z hi\n"

test "compile prints the stream, or saves it" with scenarios {
  with_tool(() => {
    expect run_command("compile a.anim a.term").stdout == hello_stream
    expect run_command("compile a.anim a.term -o out").stdout == ""
    expect read_file("out") == hello_stream
  })
}

test "heavy frames are flagged, and the stream is still written" with scenarios {
  with_tool(() => {
    expect run_command("compile a.anim a.term").stderr.ends_with("no frame is too heavy.\n")
    stderr = """
      frame 2: 5 bytes, too heavy by 1
      2 frames in 9 bytes. Redrawing each would take 9.
      400 baud carries 4 bytes a frame, so 1 frame is too heavy. All would fit at 500 baud.

      """
    expect run_command("compile a.anim a.term --baud 400")
      == CommandResult { stdout: hello_stream, stderr }
    expect run_command("compile a.anim a.term --baud 0").exit_code == 2
  })
}

// Compiles one row of text at a position, and returns the stream and the report's first line.
fn compile_text(text: Str, column: Int, row: Int, terminal_lines: Str) -> (Text, Text) {
  write_inputs("size 5 {row}; sprite a; |{text}; place a {column} {row}", terminal_lines)
  result = run_command("compile a.anim a.term --verbose")
  expect result.exit_code == 0
  (result.stdout.replace("\u{1b}", "^"), result.stderr.lines()[0])
}

test "a frame and its redraw begin with the wipe that's shortest in the end" with scenarios {
  ansi = `size 80 24; baud 300; margin deferred; clear \e[H\e[2J; erase_all \e[2J; `
    + `goto \e[{row};{column}H; carriage_return \r; linefeed \n`
  wrapping = `size 5 1; baud 300; margin wrap; home \x1e; `
    + `erase_all \e[2J; erase_below \e[J; erase_right \e[K`
  colored = `size 80 24; baud 9600; margin deferred; home \e[H; newline \eE; erase_all \e[2J; `
    + `erase_below \e[J; color default \e[m`
  with_tool(() => {
    expect compile_text("hi", 1, 1, ansi)
      == ("^[H^[2Jhi\r\n", "frame 1: 9 bytes (a redraw takes 9), too heavy by 6")
    expect compile_text("hi", 1, 20, ansi)
      == ("^[2J^[20;1Hhi\r\n", "frame 1: 13 bytes (a redraw takes 13), too heavy by 10")
    expect compile_text("##", 2, 1, wrapping).1
      == "frame 1: 7 bytes (a redraw takes 7), too heavy by 4"
    expect compile_text("hi", 1, 1, colored).1 == "frame 1: 11 bytes (a redraw takes 11)"
    expect compile_text("hi", 1, 1, xterm.utf8_lossy()).1 == "frame 1: 11 bytes (a redraw takes 11)"
  })
}

test "a terminal may find its first cell by setting the row and the column apart" with scenarios {
  (lines, stream, size) = each(
    (
      `size 80 24; goto_row \e[{row}d; goto_column \e[{column}G; erase_all \e[2J`,
      "^[2J^[1d^[1Ghi^[1G^[2d",
      14,
    ),
    (
      `size 80 24; goto \e[{row};{column}H; goto_row \e{row}d; carriage_return \r; erase_below \eJ`,
      "^1d\r^Jhi\r^2d",
      8,
    ),
    (`size 5 1; carriage_return \r`, "\rhi   \r", 6),
  )

  with_tool(() => {
    expect compile_text("hi", 1, 1, "baud 9600; margin stay; {lines}")
      == (stream, "frame 1: {size} bytes (a redraw takes {size})")
  })
}

test "a slow command is padded, and a one-byte field has its number added" with scenarios {
  lines = `size 12 4; baud 300; margin stay; clear \x1a length 3; fill \0; `
    + `goto \e={row+31:byte}{column+31:byte}`
  with_tool(() => {
    write_inputs("size 10 3; sprite s; |hi; place s 9 3", lines)
    result = run_command("compile a.anim a.term --verbose")
    expect result.exit_code == 0 and result.stdout == "\u{1a}\u{0}\u{0}\u{1b}=\"(hi\u{1b}=# "
    expect result.stderr.starts_with("frame 1: 9 bytes (a redraw takes 17), too heavy by 6\n")
  })
}

test "a banner that moves up is scrolled by a newline in the last row" with scenarios {
  lines = `size 5 2; baud 9600; margin stay; clear \x1a; newline \n; carriage_return \r`
  with_tool(() => {
    write_inputs(
      "size 4 2; sprite s; |aaaa; |bbbb; |cccc; place s 1 1; wait 1; move s by 0 -1",
      lines,
    )
    expect run_command("play a.anim a.term") == CommandResult { stdout: "\u{1a}aaaa\nbbbb\ncccc\r" }
  })
}

test "--pace fills out each frame's time, if the terminal has a byte for that" with scenarios {
  with_tool(() => {
    expect run_command("compile a.anim a.term --pace") == CommandResult {
      exit_code: 1,
      stderr: "marquee: --pace needs a terminal that has `fill`\n",
    }

    write_terminal("{tiny}; fill \\x7f")
    expect run_command("compile a.anim a.term --pace --baud 600").stdout
      == "\u{1b}Zhi\u{7f}\u{7f}\u{1b}Z hi\u{7f}\n"
  })
}

test "play takes a frame's time for each frame, or longer on a slow line" with scenarios {
  (baud, expected) = each((1200, 200ms), (10, 9s))
  with_tool(() => {
    start = Clock.monotonic()
    expect run_command("play a.anim a.term --baud {baud}") == CommandResult { stdout: hello_stream }
    expect expected <= Clock.monotonic() - start < expected + 50ms
  })
}

test "--drop-colors drops only the colors that the terminal lacks" with scenarios {
  with_tool(() => {
    write_inputs(
      "size 1 1; sprite x blue; |x; place x 1 1; wait 1; color x red; wait 1; color x cyan",
      "{tiny}; {red_commands}",
    )
    expect run_command("{each("compile", "play")} a.anim a.term --drop-colors").stdout
        .replace("\u{1b}", "^")
      == "^0^Zx^Z^1x^Z^0x\n"
  })
}

test "--drop-colors leaves a sprite in the color that the terminal has" with scenarios {
  with_tool(() => {
    write_inputs(
      "size 2 1; sprite a blue; |a; sprite b red; |b; place a 1 1; place b 2 1",
      "{strip}; {red_commands}",
    )
    result = run_command("compile a.anim a.term --drop-colors")
    expect result.exit_code == 0 and result.stdout == "\u{1b}0\u{1a}a\u{1b}1b\u{1b}0\r"
    expect result.stderr.contains("1 frame in 7 bytes")
  })
}

test "any script's saved stream shows its frames in an emulator, on time unless they're flagged" (
  seed: u64,
  margin: Margin,
  is_paced: Bool,
) with scenarios {
  trial = Trial(seed, margin)
  trial.run(() => {
    pacing = if is_paced { " --pace" } else { "" }
    result = run_command("compile a.anim a.term -o out --verbose --drop-colors{pacing}")
    if trial.shots.is_empty() {
      expect result.exit_code == 1 and result.stderr.contains("has to be placed before it can move")
      expect read_file_bytes("out") is none
      return
    }

    sent = read_file_bytes("out") else panic("it's saved")
    listed = listed_frames(result.stderr)
    expect result.exit_code == 0 and listed.size == trial.shots.size

    var viewer = trial.viewer(), at = 0
    for index, (size, is_flagged) in listed {
      expect is_flagged == (size > trial.budget())
      end = at + if is_paced { max(size, trial.budget()) } else { size }
      for part in [sent[at..at + size], sent[at + size..end]] {
        viewer.receive(part)
        expect viewer.shows(trial.screen_at(index))
      }

      at = end
    }

    trial.expect_ending(viewer, sent[at..])
  })
}
