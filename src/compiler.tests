import random { Rng }
import ./description
import ./emulator
import ./frame { Cell }
import ./machine { Machine }
import ./redraw_model
import ./terminal { Margin }
import ./helpers { picture, readable, showing, terminal_for }
import ./screen { cursor_at }

fn obstacle_to(lines: Str, rows: Str) -> Obstacle? {
  described = terminal_for(picture("  /  "), lines)
  var shown = Screen(described)
  _ = advance(edit shown, described, picture(rows)) catch obstacle { return obstacle }
  none
}

test obstacle_to {
  `margin wrap; clear \eZ`, "ab/c " => none
  `margin wrap; clear \eZ`, "abc"   => Obstacle.too_large(3, 1)
  `margin wrap; clear \eZ`, "a/b/c" => Obstacle.too_large(1, 3)
  `margin wrap; clear \eZ`, "A"     => Obstacle.lacks_color(:red)
  `margin wrap; clear \eZ`, "é"     => Obstacle.lacks_glyph('é')
  `margin wrap; clear \eZ`, "ab/cd" => Obstacle.corner_scrolls
  `margin wrap; newline \n`, "a"    => Obstacle.lacks_commands
  `margin stay; clear \eZ`, "  / a" => Obstacle.lacks_commands
}

test "a stream ends in the default color, below the banner" {
  lines = `margin stay; clear \eZ; newline \n; color default \e0; color red \e1`
  described = terminal_for(picture("  /  /  "), lines)
  updates = compile(script.parse("size 1 2\nsprite a red\n|a\nplace a 1 1"), described)
  expect updates.map(update => readable(update.bytes)) == ["^0^Z^1a"]
  expect readable(updates[0].ending) == "^0\n\n"
}

test "each frame has the ending that its own cursor and color need" {
  lines = `margin stay; clear \eZ; newline \n; color default \e0; color red \e1`
  text = "size 1 2\nsprite a red\n|a\nplace a 1 1\nwait 2\ncolor a default\nmove a by 0 1"
  updates = compile(script.parse(text), terminal_for(picture("  /  /  "), lines))
  expect updates.map(update => readable(update.ending)) == ["^0\n\n", "^0\n\n", "\n"]
}

test "the cursor stays put at the end if the terminal can't get it below the banner" {
  described = terminal_for(picture("  /  "), `margin wrap; clear \eZ`)
  updates = compile(script.parse("size 1 1\nsprite a\n|a\nplace a 1 1"), described)
  expect updates[0].ending.is_empty()
}

test "an ending is rejected if it changes a cell, or leaves a color or the cursor behind" {
  described = terminal_for(picture("  /  "), `margin stay; newline \n`)
  before = showing(described, picture("ab/  "))
  ready = Screen { ..before, cursor: cursor_at(1, 0) }
  expect is_left_ready(described, before, ready, 1)

  scrolled = Screen { ..ready, cells: showing(described, picture("  /  ")).cells }
  wrong = each(scrolled, Screen { ..ready, pen: :red }, before)
  expect not is_left_ready(described, before, wrong, 1)
}

fn random_machine(edit rng: Rng) -> Machine {
  var lengths = Map<Text, Int>()
  richness = 2 + rng.below(9)
  for command in emulator.commands {
    if rng.below(10) < richness {
      lengths[command] = if rng.below(6) == 0 { 1 + rng.below(30) } else { 1 }
    }
  }

  if rng.below(2) == 0 {
    for color in emulator.colors { lengths[color] = 1 }
  }

  Machine {
    width: 1 + rng.below(24),
    height: 1 + rng.below(7),
    margin: Margin.all[rng.below(3)],
    baud: 300,
    lengths,
  }
}

fn Machine.has(self, action: Str) -> Bool {
  @lengths.any((command, _) => command.starts_with("{action} "))
}

fn Machine.terminal(self) -> Terminal { description.parse(@file()) }

// Changes a frame as an animation might: it paints a run, or moves a band of rows or of columns.
fn Machine.disturb(self, edit cells: List<Cell>, edit rng: Rng) {
  start = rng.below(cells.size)
  (top, row_end) = (start / @width * @width, (start / @width + 1) * @width)
  match rng.below(7) {
    0 => cells[start..start + 1 + rng.below(cells.size - start)].fill(frame.blank)
    1 => cells[start..start + 1 + rng.below(row_end - start)].fill(@random_cell(edit rng))
    2 => rotate(edit cells, @width, edit rng)
    3 => rotate(
      edit cells[top..top + (1 + rng.below(@height - top / @width)) * @width],
      @width,
      edit rng,
    )
    4 => rotate(
      edit cells[top + rng.below(start - top + 1)..start + 1 + rng.below(row_end - start)],
      1,
      edit rng,
    )
    else => for index in start..start + 1 + rng.below(cells.size - start) {
      cells[index] = @random_cell(edit rng)
    }
  }
}

fn rotate(edit cells: [Cell], unit: Int, edit rng: Rng) {
  distance = min((1 + rng.below(3)) * unit, cells.size)
  if rng.below(2) == 0 { cells.rotate_left(distance) } else { cells.rotate_right(distance) }
}

fn Machine.random_cell(self, edit rng: Rng) -> Cell {
  color = if @has("color") { [Color.default, :red, :blue][rng.below(3)] } else { Color.default }
  Cell(['a', 'b', 'c', '1', '█', ' '][rng.below(6)], color)
}

// Counts the bytes of the plainest redraw: go home and write every cell, with newlines if needed.
fn Machine.plain_redraw_size(self, cells: [Cell], take pen: Color?) -> Int? {
  if @margin == :wrap { return none }

  var size = max(try @lengths.get(`home \e[H`), 3)
  if @margin == :stay {
    size += (@height - 1) * max(try @lengths.get(`newline \eE`), 2)
  }

  if pen is none { (size, pen) = (size + 3, Color.default) }
  for cell in cells {
    if cell.glyph != ' ' and cell.color != pen {
      size += if cell.color == :default { 3 } else { 5 }
      pen = cell.color
    }

    size += cell.glyph.utf8_size()
  }

  size
}

// Compiles random frames for a random terminal, and returns the commands that were used.
fn check_random_animation(seed: u64) -> Set<Text> {
  var rng = random.new(seed)
  machine = random_machine(edit rng)
  described = machine.terminal()
  var viewer = machine.viewer(if machine.has("color") { :blue } else { :default })
  var shown = Screen(described), cells = Frame.empty(machine.width, machine.height).cells
  for _ in 0..12 {
    for _ in 0..=rng.below(2) { machine.disturb(edit cells, edit rng) }
    target = Frame { width: machine.width, height: machine.height, cells }
    plain_size = machine.plain_redraw_size(cells, shown.pen)
    shortest = redraw_model.shortest(described, shown, target)
    update = advance(edit shown, described, target) catch obstacle {
      can_reach_corner =
        machine.margin != :wrap or (machine.has("insert_chars") and machine.width > 1)
      expect obstacle is :lacks_commands | :corner_scrolls
      expect shortest is none
      expect plain_size is none and not (machine.has("goto") and can_reach_corner)
      continue
    }

    viewer.receive(update.bytes)
    expect viewer.shows(target)
    expect update.bytes.size <= update.redraw_size
    expect update.redraw_size == shortest
    if plain_size is some(limit) { expect update.redraw_size <= limit }
  }

  if shown.cursor != :unknown {
    before_ending = viewer
    banner_height = 1 + rng.below(machine.height)
    viewer.receive(ending(described, shown, banner_height))
    expect viewer.has_same_cells(before_ending) and viewer.pen == :default
    if machine.has("goto") {
      expect viewer.is_at(min(banner_height, machine.height - 1), 0)
    }
  }

  expect viewer.used.all(command => machine.lengths.has(command))
  viewer.used
}

test "any terminal shows every frame, by its own commands, for no more than a redraw" (seed: u64) {
  _ = check_random_animation(seed)
}

test "the random animations use every command" {
  var used = Set<Text>()
  for seed in 0..300 { used.add_all(check_random_animation(u64(seed))) }
  expect emulator.commands.filter(command => not used.has(command)).is_empty()
}

fn Machine.first_frame_size(self, cells: List<Cell>) -> Int? {
  described = @terminal()
  var shown = Screen(described)
  target = Frame { width: @width, height: @height, cells }
  update = advance(edit shown, described, target) catch _ { return none }
  update.bytes.size
}

test "declaring another wipe never makes a first frame dearer" (seed: u64) {
  var rng = random.new(seed)
  var machine = random_machine(edit rng)
  var cells = Frame.empty(machine.width, machine.height).cells
  for _ in 0..=rng.below(3) { machine.disturb(edit cells, edit rng) }

  wipe = each(`clear \x0c`, `erase_all \e[2J`)
  machine.lengths.swap_remove(wipe)
  without = machine.first_frame_size(cells) else return
  machine.lengths[wipe] = 1 + rng.below(8)
  expect machine.first_frame_size(cells) is some(size) and size <= without
}

const adm3a: [u8] = embed "../terminals/adm3a.term"

test "an ADM-3A is addressed in its own way" {
  banner = script.parse("size 80 24\nsprite a\n|hi\nplace a 34 11\nmove a by 2 0 over 2")
  updates = compile(banner, description.parse(adm3a.utf8_lossy()))
  expect updates.map(update => readable(update.bytes)) == ["\u{1a}^=*Bhi", "\u{8}\u{8} hi"]
}
