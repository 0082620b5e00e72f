// What the random tests share: a script and a terminal to try it on, and ways to judge the stream.
import random
import server/scenarios { read_file_bytes, run_command }
import ../emulator { Emulator }
import ../frame { Cell, Frame }
import ../machine { Machine }
import ../main { with_tool, write_inputs }
import ../schedule_model { Load, Timetable }
import ../script_model { Shot }
import ../terminal { Margin }

// A random script, and a random terminal that fits it. A test can draw its other choices from
// `rng`. The script has no shots if it moves a hidden sprite, and so is refused.
pub data Trial { rng: random.Rng, text: Text, shots: List<Shot>, machine: Machine }

pub fn Trial.new(seed: u64, margin: Margin) -> Trial {
  var rng = random.new(seed)
  (text, shots) = script_model.random_script_with_holds(edit rng)
  machine = fitting_machine(edit rng, margin)
  Trial { rng, text, shots: shots else [], machine }
}

// Returns none if the script is refused.
pub fn Trial.accepted(seed: u64, margin: Margin) -> Trial? {
  trial = Trial(seed, margin)
  if trial.shots.is_empty() { none } else { trial }
}

// It has all of the emulator's commands but `color blue`.
fn fitting_machine(edit rng: random.Rng, margin: Margin) -> Machine {
  (width, height) = (script_model.width + rng.below(2), script_model.height + rng.below(2))
  var lengths = Map<Text, Int>()
  for command in emulator.commands { lengths[command] = 1 + rng.below(6) }
  for command in emulator.colors[..2] { lengths[command] = 1 + rng.below(6) }
  Machine { width, height, margin, baud: 100 * (1 + rng.below(20)), lengths }
}

// Runs a test's commands with the script as a.anim, and the terminal as a.term.
pub fn Trial.run(self, scene: fn()) {
  with_tool(() => {
    write_inputs(@text, @machine.file())
    scene()
  })
}

// Returns the bytes that the line carries in a frame, at the default ten frames a second.
pub fn Trial.budget(self) -> Int { @machine.baud / 100 }

pub fn Trial.viewer(self) -> Emulator { @machine.viewer(:red) }

// Returns the whole screen, as it should be at this frame with --drop-colors.
pub fn Trial.screen_at(self, index: Int) -> Frame {
  picture = @shots[index].picture
  cells =
    picture.cells.map(cell => if cell.color == :blue { Cell(cell.glyph, :default) } else { cell })
  Frame { ..picture, cells }.padded(@machine.width, @machine.height)
}

pub fn Trial.expect_ending(self, shown: Emulator, bytes: [u8]) {
  var viewer = copy shown
  viewer.receive(bytes)
  expect viewer.has_same_cells(shown) and viewer.pen == :default
  expect viewer.is_at(min(script_model.height, @machine.height - 1), 0)
}

// Returns when the model would send the frames, if they have these sizes.
pub fn Trial.timetable(self, sizes: [Int], baud: Int) -> Timetable {
  expect sizes.size == @shots.size
  loads = List.filled_by(sizes.size, at => Load { size: sizes[at], is_held: @shots[at].is_held })
  schedule_model.timetable(loads, baud, 10)
}

// Returns the stream that `compile` saves for these arguments, and each frame's size.
pub fn saved_stream(arguments: Str) -> (List<u8>, List<Int>) {
  sizes = listed_frames(run_command("compile {arguments} -o out -v").stderr).map(entry => entry.0)
  (read_file_bytes("out") else panic("it's saved"), sizes)
}

// Returns each frame's size, and whether it's flagged, from a verbose report. A skipped frame has
// no bytes.
pub fn listed_frames(text: Str) -> List<(Int, Bool)> {
  text.lines().filter(line => line.starts_with("frame ")).map(line => {
    if line.ends_with(": skipped") { return (0, false) }

    size = line.words().get(2)?.to_int() else panic("it's a small size")
    (size, line.contains("too heavy"))
  })
}
