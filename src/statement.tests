test "comments and blank lines are skipped, but still counted" {
  text = "\u{feff}# A tractor\r\n\r\n  shaft\taxle  stiffness=9e5  # both sides\r\n"
  [axle] = parse_all(text) else panic("there's one statement")
  expect axle.keyword == :shaft and axle.name.text == "axle"
  expect axle.only_setting("stiffness") == Field { line: 3, key: "stiffness", text: "9e5" }
}

fn mistake_in(text: Str) -> Text {
  for statement in parse_all(text) catch e { return e.message } {
    _ = statement.only_setting("inertia") catch e { return e.message }
  }

  "no mistake"
}

test mistake_in {
  "mass"                         => "expected a name after mass"
  "mass inertia=1"               => "expected a name after mass"
  "mass hub 1"                   => `expected key=value, not "1"`
  "mass hub inertia=1 inertia=2" => "inertia is set twice"
  "mass hub"                     => "mass hub needs inertia="
  "mass hub inertia=1 damping=2" => "mass hub doesn't take damping="
}
