import server/scenarios { CommandResult, run_command, write_file }

const hello = """
  size 4 1
  sprite hi
    |hi
  place hi 1 1
  wait 1
  place hi 2 1
  """

// Runs a test's commands on a machine that has the sample files.
fn with_tool(scene: fn()) {
  scenarios.run(main, autostart: false, files: [("hello.anim", hello)], scene)
}

test "frames prints each frame" with scenarios {
  with_tool(() => {
    expect run_command("frames hello.anim")
      == CommandResult { stdout: "frame 1\n|hi  |\nframe 2\n| hi |\n" }
  })
}

test "a mistake is reported with its file and line, and can't reach the terminal raw"
    with scenarios {
  with_tool(() => {
    write_file("bad.anim", "size 1 1\n\u{1b}c")
    expect run_command("frames bad.anim")
      == CommandResult { exit_code: 1, stderr: "marquee: bad.anim:2: `\\x1bc` isn't a statement\n" }
  })
}

test "a missing file exits with 2" with scenarios {
  with_tool(() => {
    expect run_command("frames x")
      == CommandResult { exit_code: 2, stderr: "marquee: \"x\": no such file or folder\n" }
  })
}
