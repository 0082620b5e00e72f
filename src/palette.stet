// Rewrites a script for a terminal that lacks some of its colors.
import ./frame { Color }
import ./script { Script, Sprite, Statement }

// Changes each color that isn't kept to the default one.
pub fn keep_colors(edit banner: Script, is_kept: fn(Color) -> Bool) {
  claim has_colors_of(banner, old banner, is_kept)

  for edit sprite in banner.sprites {
    if not is_kept(sprite.color) { sprite.color = :default }
  }

  for edit statement in banner.statements {
    if statement.step is :change(sprite, :recolor(color)) and not is_kept(color) {
      statement.step = :change(sprite, :recolor(:default))
    }
  }
}

// The banner is the original, but for the colors that aren't kept.
pub spec fn has_colors_of(banner: Script, original: Script, is_kept: fn(Color) -> Bool) -> Bool {
  banner == Script { ..original, sprites: banner.sprites, statements: banner.statements }
    and banner.sprites == original.sprites.map(sprite => if is_kept(sprite.color) {
      sprite
    } else {
      Sprite { ..sprite, color: :default }
    })
    and banner.statements == original.statements.map(statement => match statement.step {
      :change(sprite, :recolor(color)) if not is_kept(color) => Statement {
        ..statement,
        step: :change(sprite, :recolor(:default)),
      }
      else => statement
    })
}
