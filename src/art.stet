// A row of a sprite's art, and the characters that one can hold.
import unicode
import ./frame { Glyph }

// A sprite hides what's behind it from the first character of each row to the last. `text` is
// the whole row, as it was written.
pub data ArtRow { text: Text, indent: Size, glyphs: List<Glyph> }

// Returns none if the text has a character that art can't hold.
pub fn ArtRow.of(text: Str) -> ArtRow? {
  claim if result is some(row) { row.text == text and row.shows_its_text() }

  var glyphs = List<Glyph>()
  for char in text.trim_chars(" ").chars {
    invariant glyphs.map(glyph => Int(glyph)) + utf8_chars(_rest)
      == utf8_chars(text.trim_chars(" "))

    glyphs.push(try as_glyph(char))
  }

  ArtRow { text, indent: text.skip(0, " "), glyphs }
}

// The row is the text without the spaces at its ends, and each character keeps its column.
pub spec fn ArtRow.shows_its_text(self) -> Bool {
  @glyphs.map(glyph => Int(glyph)) == utf8_chars(@text.trim_chars(" "))
    and @indent <= @text.size
    and (every at in 0..@indent { @text[at] == ' ' })
    and @text.get(@indent) != ' '
}

pub fn can_hold(char: Char) -> Bool { as_glyph(char) is not none }

fn as_glyph(char: Char) -> Glyph? {
  if char.is_unsafe_to_print() or unicode.char_width(char) != 1 { return none }
  if unicode.category(char) == :unassigned { return none }
  Glyph.of(char)
}
