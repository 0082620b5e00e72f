// Rewrites a script to have a viewer's name in it. The script has been parsed by now, so nothing in
// a name can be taken for a statement or a comment.
import cli
import system
import ./animation { scenes }
import ./art { ArtRow }
import ./message { is_printable }
import ./script { Script, Sprite }
import ./terminal { Charset }

const placeholder = `{name}`

// Returns the script as it's shown to this viewer, on a terminal that has this charset.
pub fn with_name(name: cli.AnyText?, take written: Script, charset: Charset) -> Script {
  // No name is refused. It's the same script, with the name in it if there is one.
  claim succeeds and match name {
    some(given) => greets(result, written, showable(system.raw_name_bytes(given.text()), charset))
    none => result == written
  }

  // A name never changes how many frames there are, or any sprite's place or color in them.
  claim scenes(result) == scenes(written)

  // Whatever the name holds, it makes no difference to a script that doesn't ask for it.
  claim if not (any sprite in written.sprites { asks_for_name(sprite) }) { result == written }

  var banner = written
  if name is some(given) {
    shown = showable(system.raw_name_bytes(given.text()), charset)
    for edit sprite in banner.sprites { fill_in_name(edit sprite, shown) }
  }

  banner
}

// Returns the name with a ? for each character that art can't hold or the charset lacks, and for
// each byte that isn't part of a character.
fn showable(name: [u8], charset: Charset) -> Text {
  claim if charset == :ascii { is_printable(result) }
  claim if is_printable(name) { result.bytes == name }

  var shown = "", at = 0
  while at < name.size {
    (char, size) = name.decode_char(at) else ('?', 1)
    is_kept = char is ' '..='~' or (charset == :utf8 and art.can_hold(char))
    shown.push_char(if is_kept { char } else { '?' })
    at += size
  }

  shown
}

fn fill_in_name(edit sprite: Sprite, shown: Str) {
  claim sprite_greets(sprite, old sprite, shown)
  claim if not asks_for_name(old sprite) { sprite == old sprite }

  for edit row in sprite.rows {
    if row.text.contains(placeholder) {
      row = ArtRow.of(row.text.replace(placeholder, shown))
        else panic("a row can hold any name that's showable")
    }
  }
}

// The banner is the original, but for the rows that have {name} in them, which have the name in its
// place.
spec fn greets(banner: Script, original: Script, name: Str) -> Bool {
  banner == Script { ..original, sprites: banner.sprites }
    and banner.sprites.size == original.sprites.size
    and every number, sprite in banner.sprites {
      sprite_greets(sprite, original.sprites[number], name)
    }
}

spec fn sprite_greets(sprite: Sprite, original: Sprite, name: Str) -> Bool {
  sprite == Sprite { ..original, rows: sprite.rows }
    and sprite.rows.size == original.rows.size
    and every down, row in sprite.rows { row_greets(row, original.rows[down], name) }
}

spec fn row_greets(row: ArtRow, original: ArtRow, name: Str) -> Bool {
  if not original.text.contains(`{name}`) { return row == original }

  row.text == original.text.replace(`{name}`, name) and row.shows_its_text()
}

spec fn asks_for_name(sprite: Sprite) -> Bool {
  any row in sprite.rows { row.text.contains(`{name}`) }
}
