// Draws a frame's sprites.
import ./frame { Cell, Color, Frame, Glyph, blank }
import ./script { Point, Script, Sprite }

// How a frame shows a sprite that isn't hidden.
pub data Pose { corner: Point, color: Color }

// There's a pose for each of the script's sprites, which is none if it's hidden.
pub fn render(script: Script, poses: [Pose?]) -> Frame {
  claim is_rendering(result, script, poses)

  var picture = Frame.empty(script.width, script.height)
  for number, pose in poses {
    // Each sprite is drawn over the picture of those behind it.
    invariant is_rendering(picture, script, poses[..number])

    if pose is some(shown) { draw(edit picture, script.sprites[number], shown) }
  }

  picture
}

// The picture is the banner's size, so whatever is outside that is cut off.
pub spec fn is_rendering(picture: Frame, script: Script, poses: [Pose?]) -> Bool {
  picture.width == script.width
    and picture.height == script.height
    and every row in 0..picture.height {
      every column in 0..picture.width {
        picture.cell(row, column) == seen(script.sprites, poses, row, column)
      }
    }
}

// A cell shows the last sprite that covers it, and is blank if none does.
pub spec fn seen(sprites: [Sprite], poses: [Pose?], row: Int, column: Int) -> Cell {
  if poses.is_empty() { return blank }

  front = poses.size - 1
  if poses[front] is some(pose)
      and sprites.get(front) is some(sprite)
      and covering(sprite, pose, row, column) is some(cell) {
    return cell
  }

  seen(sprites, poses[..front], row, column)
}

// A sprite covers the cells from each row's first character to its last, spaces included. A pose
// counts from 1, and a frame from 0.
spec fn covering(sprite: Sprite, pose: Pose, row: Int, column: Int) -> Cell? {
  art = try sprite.rows.get(row + 1 - pose.corner.y)
  glyph = try art.glyphs.get(column + 1 - pose.corner.x - art.indent)
  Cell { glyph, color: if glyph == ' ' { :default } else { pose.color } }
}

fn draw(edit picture: Frame, sprite: Sprite, pose: Pose) {
  claim picture.width == old picture.width and picture.height == old picture.height
  claim every row in 0..picture.height {
    every column in 0..picture.width {
      picture.cell(row, column)
        == (covering(sprite, pose, row, column) else (old picture).cell(row, column))
    }
  }

  for down, art in sprite.rows {
    invariant every row in 0..picture.height {
      every column in 0..picture.width {
        drawn = if row < pose.corner.y - 1 + down {
          covering(sprite, pose, row, column)
        } else {
          none
        }

        picture.cell(row, column) == (drawn else (old picture).cell(row, column))
      }
    }

    row = pose.corner.y - 1 + down
    if 0 <= row < picture.height {
      write(edit picture, row, pose.corner.x - 1 + art.indent, art.glyphs, pose.color)
    }
  }
}

// Writes characters along a row, apart from those that fall outside it.
fn write(edit picture: Frame, in_row: Int, start: Int, glyphs: [Glyph], color: Color) {
  require 0 <= in_row < picture.height
  claim picture.width == old picture.width and picture.height == old picture.height
  claim every row in 0..picture.height {
    every column in 0..picture.width {
      picture.cell(row, column)
        == if row == in_row and 0 <= column - start < glyphs.size {
          Cell(glyphs[column - start], color)
        } else {
          (old picture).cell(row, column)
        }
    }
  }

  for across, glyph in glyphs {
    at = start + across
    if 0 <= at < picture.width {
      picture.cells[in_row * picture.width + at] = Cell(glyph, color)
    }
  }
}
