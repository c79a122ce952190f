// The lines of a driveline file. Each is a keyword, a name and some settings, as in
// `shaft axle stiffness=9e5`. A # starts a comment.
import ./input { Field, Mistake }

pub type Keyword = engine | mass | shaft | coupling | mesh | gearbox | gear
pub data Statement { line: Int, keyword: Keyword, name: Field, settings: Map<Text, Text> }

pub fn parse_all(text: Str) -> List<Statement> {
  var statements = List<Statement>()
  for index, written in text.trim_prefix("\u{feff}").lines() {
    // Many editors show this as a new line, so a comment could hide a statement.
    if written.has('\r') {
      fail Mistake { line: index + 1, message: "a carriage return has no line feed after it" }
    }

    words = written.cut('#').0.words().list()
    if not words.is_empty() { statements.push(parse(index + 1, words)) }
  }

  statements
}

fn parse(line: Int, words: [Str]) -> Statement {
  require words.size > 0

  keyword = Keyword.from_name(words[0]) else {
    known = Keyword.all.map(each => each.name).join(", ")
    fail Field { line, key: "the first word", text: words[0] }.must_be("one of {known}")
  }

  if words.size < 2 or words[1].has('=') {
    fail Mistake { line, message: "expected a name after {keyword.name}" }
  }

  var settings = Map<Text, Text>()
  for word in words[2..] {
    (key, some(value)) = word.cut('=')
      else fail Mistake { line, message: "expected key=value, not \"{word}\"" }
    if settings.has(key) { fail Mistake { line, message: "{key} is set twice" } }
    settings[key] = value
  }

  Statement { line, keyword, name: Field { line, key: "a name", text: words[1] }, settings }
}

pub fn Statement.setting(self, key: Str) -> Field {
  @optional_setting(key) else fail @mistake("needs {key}=")
}

pub fn Statement.optional_setting(self, key: Str) -> Field? {
  Field { line: @line, key, text: try @settings.get(key) }
}

// Refuses any other setting, so that one which is misspelled or unsupported can't go unnoticed.
pub fn Statement.allow_only(self, keys: [Str]) {
  for key, _ in @settings {
    if not keys.has(key) { fail @mistake("doesn't take {key}=") }
  }
}

pub fn Statement.only_setting(self, key: Str) -> Field {
  @allow_only([key])
  @setting(key)
}

pub fn Statement.mistake(self, complaint: Str) -> Mistake {
  Mistake { line: @line, message: "{@keyword.name} {@name.text} {complaint}" }
}
