test "comments and blank lines are skipped, but still counted" {
  text = "\u{feff}# A tractor\r\n\r\n  shaft\taxle  stiffness=9e5  # both sides\r\n"
  [axle] = parse_all(text) else panic("there's one statement")
  expect axle.keyword == :shaft and axle.name.text == "axle"
  expect axle.only_setting("stiffness") == Field { line: 3, key: "stiffness", text: "9e5" }
}

fn mistake_in(text: Str) -> Text {
  for statement in parse_all(text) catch e { return e.message } {
    _ = statement.only_setting("inertia") catch e { return e.message }
  }

  "no mistake"
}

test mistake_in {
  "mass"                         => "expected a name after mass"
  "mass inertia=1"               => "expected a name after mass"
  "mass hub 1"                   => `expected key=value, not "1"`
  "mass hub inertia=1 inertia=2" => "inertia is set twice"
  "mass hub"                     => "mass hub needs inertia="
  "mass hub inertia=1 damping=2" => "mass hub doesn't take damping="
}

const scraps = ["\n", "\r\n", "\r", " ", "# note", "#", " mass hub inertia=1\n", " gear N #"]

test "each statement that an editor shows is read, or else the first lone CR is named" (
  picks: List<u8>,
) {
  text = picks.map(pick => scraps[Int(pick) % scraps.size]).join("")
  for at, byte in text.bytes {
    if byte == '\r' and text.get(at + 1) != '\n' {
      _ = parse_all(text) catch e {
        expect e.line == text[..at].count("\n") + 1
        return
      }

      panic("a lone CR was accepted")
    }
  }

  shown = text.split_in(ascii_set("\r\n")).filter(line => not line.cut('#').0.is_blank())
  expect parse_all(text).map(statement => statement.name.text[..])
    == shown.map(line => line.words().list()[1])
}
