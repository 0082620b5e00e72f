// What's refused, and the limit on a script's length.
import server/scenarios { CommandResult, read_file, run_command, write_file }
import ../main { hello, strip, xterm, with_tool, write_script, write_inputs }

test "nothing is written if a later frame can't be shown" with scenarios {
  with_tool(() => {
    write_script("{hello}; color hi red")
    write_file("out", "old")
    stderr = "marquee: can't show frame 2: the terminal has no `color red` (try --drop-colors)\n"
    expect run_command("compile a.anim a.term") == CommandResult { exit_code: 1, stderr }
    expect run_command("compile a.anim a.term -o out") == CommandResult { exit_code: 1, stderr }
    expect read_file("out") == "old"
  })
}

test "a banner that a terminal can't show is refused with the reason" with scenarios {
  (art, lines, reason) = each(
    ("ab", `size 1 1; margin stay`, "it's 2 by 1, and the screen is 1 by 1"),
    ("é", `size 2 1; margin stay; clear \eZ`, "the terminal only shows ASCII, and not `U+00E9`"),
    ("ab", `size 2 1; margin stay`, "the terminal's commands aren't enough to redraw its screen"),
    (
      "ab",
      `size 2 1; margin wrap; clear \eZ`,
      "writing in the bottom right corner would scroll the screen",
    ),
  )

  with_tool(() => {
    write_inputs("size 2 1; sprite a; |{art}; place a 1 1", "baud 300; {lines}")
    expect run_command("{each("compile", "play")} a.anim a.term")
      == CommandResult { exit_code: 1, stderr: "marquee: can't show frame 1: {reason}\n" }
  })
}

test "a banner that can't be shown is refused for that, before --pace is" with scenarios {
  reason = "can't show frame 1: writing in the bottom right corner would scroll the screen"
  with_tool(() => {
    write_inputs(
      "size 2 1; sprite s; |ab; place s 1 1",
      "size 2 1; baud 300; margin wrap; clear \\x1a",
    )
    expect run_command("compile a.anim a.term --pace")
      == CommandResult { exit_code: 1, stderr: "marquee: {reason}\n" }
  })
}

test "the stream never overwrites an input" with scenarios {
  with_tool(() => {
    out = each("a.anim", "./a.anim", "./a.term")
    expect run_command("compile a.anim a.term -o {out}")
      == CommandResult { exit_code: 1, stderr: "marquee: --out would overwrite an input\n" }
  })
}

const placed = "size 5 1; sprite a; |hi; place a 1 1"

const too_long = CommandResult {
  exit_code: 1,
  stderr: "marquee: a.anim: a script may have at most 100,000 frames\n",
}

test "a script of over 100,000 frames is refused" with scenarios {
  with_tool(() => {
    statements =
      each("wait 100001", "wait 60000; hold 40001", "repeat 1000; wait 100; end; move a by 1 0")
    write_inputs("{placed}; {statements}", strip)
    write_file("out", "old")
    expect run_command("compile a.anim a.term -o out") == too_long
    expect read_file("out") == "old"
  })
}

test "every command refuses an endless script, however large its screen" with scenarios {
  shaking = "move a by 1 1; wait 1; move a by -1 -1; wait 1"
  statements = each(
    "wait 1000000000",
    "move a to 3 1 over 1000000000",
    "repeat 1000000000; repeat 1000000000; {shaking}; end; end",
  )

  command = each("compile a.anim a.term", "play a.anim a.term", "frames a.anim")
  with_tool(() => {
    write_inputs(
      "size 1000 1000; sprite a; |hi; place a 1 1; {statements}",
      xterm.utf8_lossy().replace("size 80 24", "size 1000 1000"),
    )
    expect run_command(command) == too_long
  })
}

test "a script of just 100,000 frames is compiled" with scenarios {
  with_tool(() => {
    write_inputs("{placed}; wait 100000", strip)
    result = run_command("compile a.anim a.term")
    expect result.exit_code == 0 and result.stdout == "\u{1a}hi\r"
    expect result.stderr.starts_with("100,000 frames in 3 bytes")
  })
}

test "a long move that's cut short counts only for the frames that were shown" with scenarios {
  with_tool(() => {
    write_inputs("{placed}; move a to 1000000 1 over 1000000000; wait 2; place a 3 1", strip)
    expect run_command("frames a.anim")
      == CommandResult { stdout: "frame 1\n|hi   |\nframe 2\n|hi   |\nframe 3\n|  hi |\n" }
  })
}
