// `frames`, which prints a script's frames as text.
import random
import server/scenarios { CommandResult, run_command }
import ../main { with_tool, write_script }
import ../script_model

test "frames prints each frame" with scenarios {
  with_tool(() => {
    expect run_command("frames a.anim")
      == CommandResult { stdout: "frame 1\n|hi  |\nframe 2\n| hi |\n" }
  })
}

test "frames prints nothing if a later statement is refused" with scenarios {
  with_tool(() => {
    write_script("size 5 1; sprite a; |hi; place a 1 1; wait 2; hide a; move a by 1 0")
    expect run_command("frames a.anim") == CommandResult {
      exit_code: 1,
      stderr: "marquee: a.anim:7: a sprite has to be placed before it can move\n",
    }
  })
}

test "frames prints all of any script's frames, or else nothing" (seed: u64) with scenarios {
  var rng = random.new(seed)
  (text, frames) = script_model.random_script(edit rng)
  pictures = frames else []
  sketches = List.filled_by(pictures.size, index => "frame {index + 1}\n{pictures[index].sketch()}")
  with_tool(() => {
    write_script(text)
    result = run_command("frames a.anim")
    expect result.exit_code == Int(frames is none) and result.stdout == sketches.join("")
  })
}
