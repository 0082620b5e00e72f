// Reads the file that describes a terminal. README.md gives its format.
import ./frame { Color, Side }
import ./source { Line, Mistake }
import ./template { Slot, Template }
import ./terminal { Action, Baud, Charset, Form, Margin, Terminal }

const max_length = 100_000

data Declaration { line: Int, form: Form }

type Parser {
  size: (Side, Side)? = none,
  baud: Baud? = none,
  margin: Margin? = none,
  charset: Charset? = none,
  declarations: List<Declaration> = [],
}

pub fn parse(text: Str) -> Terminal {
  var parser = Parser {}, lines = source.lines(text)
  for edit line in lines { parser.read_line(edit line) }

  (width, height) = parser.size else fail missing("size")
  forms = parser.declarations.map(declaration => declaration.form)
  described = Terminal {
    width,
    height,
    baud: parser.baud else fail missing("baud"),
    margin: parser.margin else fail missing("margin"),
    charset: parser.charset else :ascii,
    forms_by_action: terminal.by_action(forms),
    forms,
  }

  for declaration in parser.declarations {
    if flaw(declaration.form, described) is some(message) {
      fail Mistake { line: declaration.line, message }
    }
  }

  described
}

fn missing(setting: Str) -> Mistake { Mistake { line: none, message: "`{setting}` is missing" } }

fn Parser.read_line(edit self, edit line: Line) {
  keyword = line.word("a setting or a command")
  match keyword {
    "size" => line.set_once(edit @size, line.size())
    "baud" => line.set_once(edit @baud, line.integer("a speed", 1, terminal.max_baud))
    "margin" => {
      margin = Margin.from_name(line.word("a margin"))
      line.set_once(
        edit @margin,
        margin else fail line.mistake("a margin is stay, wrap or deferred"),
      )
    }
    "charset" => {
      charset = Charset.from_name(line.word("a charset"))
      line.set_once(edit @charset, charset else fail line.mistake("a charset is ascii or utf8"))
    }
    else => @read_form(keyword, edit line)
  }

  line.finish()
}

fn Parser.read_form(edit self, keyword: Str, edit line: Line) {
  action =
    Action.from_name(keyword) else fail line.mistake("`{keyword}` isn't a setting or a command")
  color = if action == :color { line.color() } else { Color.default }
  text = line.word("the command's bytes")
  spelling = template.parse(text) catch problem { fail line.mistake(problem.message) }
  min_length = if line.eat("length") { line.integer("a length", 1, max_length) } else { 0 }
  if @declarations.first_where(other => other.form.template.clashes_with(spelling)) is some(other) {
    fail line.mistake(
      "a terminal couldn't tell this from the command on line {other.line}, since one can begin with the other"
    )
  }

  has_count = spelling.fields().any(field => field.slot == :count)
  form = Form { action, color, template: spelling, has_count, min_length }
  @declarations.push(Declaration { line: line.number, form })
}

// Returns the reason that a terminal can't have this form, if there is one.
fn flaw(form: Form, described: Terminal) -> Text? {
  if not begins_with_control(form.template, described.charset) {
    return "a command has to begin with a control byte, or it would be shown as text"
  }

  fields = form.template.fields()
  needed = needed_slots(form)
  if fields.size != needed.size or not needed.all(slot => fields.any(field => field.slot == slot)) {
    names = needed.map(slot => "\{{slot.name}}").join(" and ")
    return "`{form.action.name}` takes {if needed.is_empty() { "no fields" } else { names }}"
  }

  for field in fields {
    is_vertical = field.slot == :row or form.action.operands == :rows
    highest = if is_vertical { described.height } else { described.width }
    if not field.reaches(highest) {
      return "this can't spell each {field.slot.name} from 1 to {highest}"
    }
  }

  if form.action == :fill
      and (form.template.length(template.Arguments {}) > 1 or form.min_length > 1) {
    return "`fill` has to be one byte"
  }

  if form.min_length > 0 and not described.has(:fill) {
    return "`length` needs a `fill` to pad with"
  }

  if form.action == :color and described.cost(terminal.colored(:default)) is none {
    return "a terminal with colors needs `color default`"
  }

  none
}

fn begins_with_control(spelling: Template, charset: Charset) -> Bool {
  charset.is_control(spelling.first_byte() else return false)
}

fn needed_slots(form: Form) -> List<Slot> {
  match form.action.operands {
    :nothing => []
    :row => [:row]
    :column => [:column]
    :position => [:row, :column]
    // Sending either of these twice isn't the same as sending it with a count of two.
    :rows | :columns if form.has_count or form.action is :erase_chars | :repeat => [:count]
    :rows | :columns => []
  }
}
