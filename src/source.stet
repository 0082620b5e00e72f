// Scripts and terminal files are both lines of words, in which a word that begins with # starts a
// comment.
import ./frame { Color, Side, max_side }

// Something wrong in a file. It has no line if it's about the whole file.
pub data Mistake { line: Int?, message: Text }

pub type Line {
  pub readonly number: Int,
  pub readonly text: Str,
  words: List<Str>,
  words_read: Size = 0,
}

// Returns the lines that have words on them.
pub fn lines(source: Str) -> List<Line> {
  var found = List<Line>()
  for index, text in source.trim_prefix("\u{feff}").lines() {
    var words = text.words().list()
    if words.find_where(word => word.starts_with("#")) is some(comment) { words.truncate(comment) }
    if not words.is_empty() { found.push(Line { number: index + 1, text, words }) }
  }

  found
}

pub fn Line.mistake(self, take message: Text) -> Mistake { Mistake { line: @number, message } }

pub fn Line.is_finished(self) -> Bool { @words_read >= @words.size }

// Reads the next word. `what` describes it, for the message if it's missing.
pub fn Line.word(edit self, what: Str) -> Text {
  word: Text = @words.get(@words_read) else fail @mistake("expected {what}")
  @words_read += 1
  word
}

// Reads the next word only if it's this one.
pub fn Line.eat(edit self, word: Str) -> Bool {
  if @is_finished() or @words[@words_read] != word { return false }
  @words_read += 1
  true
}

pub fn Line.integer(edit self, what: Str, low: Int, high: Int) -> Int {
  claim if succeeds { low <= result <= high }

  word = @word(what)
  if word.to_int() is some(number) and low <= number <= high { return number }
  fail @mistake("expected {what} from {low} to {high}, but found `{word}`")
}

// Reads a width and a height.
pub fn Line.size(edit self) -> (Side, Side) {
  width = @integer("a width", 1, max_side)
  height = @integer("a height", 1, max_side)
  (width, height)
}

pub fn Line.color(edit self) -> Color {
  word = @word("a color")
  Color.from_name(word) else fail @mistake("`{word}` isn't a color")
}

// Fails if any words are left.
pub fn Line.finish(self) {
  if @words.get(@words_read) is some(word) { fail @mistake("didn't expect `{word}`") }
}

// Stores a setting that a file may give only once.
pub fn Line.set_once<T>(self, edit setting: T?, take value: T) {
  if setting is not none { fail @mistake("`{@words[0]}` was already given") }
  setting = value
}
