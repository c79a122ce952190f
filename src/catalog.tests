import random

const header = "name,stiffness,rated_torque,input_inertia,output_inertia\n"

test "columns are found by name, as a spreadsheet writes them" {
  text = "\u{feff}Price, Name,output_inertia,input_inertia,rated_torque,stiffness\r\n"
    + "9,\"Flex, 40\",0.02,0, 650 ,1.2e3\r\n\r\n"
  expect parse_whole(text, with_pulses: false)
    == [Coupling { name: "Flex, 40", stiffness: 1200.0, rated_torque: 650.0, output_inertia: 0.02 }]
}

test "columns that aren't read may share a heading" {
  text = "name,stiffness,unit,rated_torque,unit,input_inertia,output_inertia\n"
    + "A,1300,Nm/rad,650,Nm,0,0\n"
  expect parse_whole(text, with_pulses: false)
    == [Coupling { name: "A", stiffness: 1300.0, rated_torque: 650.0 }]
}

fn mistake_in(text: Str, with_pulses: Bool = false) -> Text {
  _ = parse_whole(text, with_pulses) catch e { return "{e.line else 0}: {e.message}" }
  "no mistake"
}

test "a mistake is reported with its line" {
  expect mistake_in(each("", header)) == "0: there are no couplings"
  expect mistake_in("name,stiffness\nA,1") == "0: there's no rated_torque column"
  expect mistake_in(header + "A,1,1,0,0\nA,2,2,0,0") == "3: the name A is used twice"
  expect mistake_in(header + ",1,1,0,0") == `2: name must be printable text, not ""`
  expect mistake_in(header + "\"A\nB\",1,1,0,0").starts_with("2: name must be printable text")
  expect mistake_in(header + "A,1,1,-1,0")
    == `2: input_inertia must be a number from 0 to 1e15, not "-1"`
  expect mistake_in(header + each("A,1,1", "A,1,300,1,0,0"))
    == "2: a row has a different number of cells than the header"
  expect mistake_in("\n Stiffness," + header + "1,A,2,1,0,0")
    == "2: there's more than one stiffness column"
}

test "a rating has to be a number in range" {
  rating = each("", "0", "-5", "1e16", "1e999", "nan", "inf", "600Nm")
  expect mistake_in(header + "A,1,{rating},0,0")
    == "2: rated_torque must be a number from 1e-15 to 1e15, not \"{rating}\""
}

const full_header = header.trim() + ",Vibratory_Limit,loss_factor\n"

const bare = Coupling { name: "A", stiffness: 1.0, rated_torque: 2.0 }

test "with pulses, a coupling has a loss factor and a limit" {
  factor = each(0.001, 0.18, 1.0)
  expect parse_whole(full_header + "A,1,2,0,0, 160.5 ,{factor}", with_pulses: true)
    == [Coupling { ..bare, loss_factor: factor, vibratory_limit: 160.5 }]
}

test "without pulses, those columns are ignored" {
  expect parse_whole(full_header + "A,1,2,0,0," + each("160,0.18", ",n/a"), with_pulses: false)
    == [bare]
  expect parse_whole("loss_factor," + full_header + "1,A,1,2,0,0,1,1", with_pulses: false) == [bare]
}

test "with pulses, they're read as strictly as the rest" {
  expect mistake_in(header, with_pulses: true) == "0: there's no loss_factor column"
  expect mistake_in("loss_factor," + header, with_pulses: true)
    == "0: there's no vibratory_limit column"
  expect mistake_in("loss_factor," + full_header, with_pulses: true)
    == "1: there's more than one loss_factor column"

  cell = each("", "0", "-1", "1e16", "nan")
  expect mistake_in(full_header + "A,1,2,0,0,1,{cell}", with_pulses: true)
    == "2: loss_factor must be a number from 0.001 to 1, not \"{cell}\""
  expect mistake_in(full_header + "A,1,2,0,0,{cell},1", with_pulses: true)
    == "2: vibratory_limit must be a number from 1e-15 to 1e15, not \"{cell}\""
}

const harmless_notes = [
  "",
  "Acme",
  `""`,
  `" "`,
  `""""`,
  `", Inc."`,
  "\"Acme,\nLeeds\"",
  "\" x\r\n,y\"",
  "\"\"\"\n\"",
  "\"a\"\",\n\"\"\n\"",
]

const ditto_notes = [`"`, `"  `, "\"\nnote\"", "\" ,\"\"a\"\"\nb\"", "\",a\rb\""]

test "each row is read as a coupling of its own, or else the first ditto mark is named" (
  seed: u32,
) {
  var rng = random.new(seed), first_ditto: (Int, Bool)? = none, expected = List<Coupling>()
  var text = if rng.chance(0.3) { "\u{feff}" } else { "" }
  (note_at, ditto_at) = (rng.below(6), rng.below(7))
  ending = if rng.chance(0.5) { "\n" } else { "\r\n" }
  for row in 0..rng.between(2, 6) {
    var cells: List<Text> = ["C{row}", "{row}", "{10 * row}", "0", "0"]
    if row == 0 {
      cells = header.trim().split(',').map(heading => "{heading}")
    } else {
      expected.push(Coupling { name: cells[0], stiffness: F64(row), rated_torque: F64(10 * row) })
    }

    is_ditto = rng.chance(0.25)
    notes: [Str] = if is_ditto { ditto_notes } else { harmless_notes }
    cells.insert(note_at, harmless_notes[rng.below(harmless_notes.size)])
    cells.insert(ditto_at, notes[rng.below(notes.size)])
    if is_ditto and first_ditto is none {
      // A later quote in the row may close the mark on its own line, and make some other mistake.
      may_close =
        cells[ditto_at].count(`"`) == 1 and cells[ditto_at + 1..].any(cell => cell.has('"'))
      first_ditto = ((text + cells[..ditto_at].join(",")).count("\n") + 1, may_close)
    }

    text.add(cells.join(",") + ending.repeat(rng.between(1, 2)))
  }

  mistake = mistake_in(text)
  match first_ditto {
    some((line, false)) => expect mistake.starts_with("{line}: ") and mistake.contains("ditto mark")
    some((_, true)) => expect mistake != "no mistake"
    none => expect parse_whole(text, with_pulses: false) == expected
  }
}

test "a mistake in an earlier row comes before a ditto mark" {
  earlier = each("A,0,1,0,0\n", "A,1,1\n", "5\" disc,1,1,0,0\n")
  expect mistake_in(header + earlier + "B,\",1,0,0\nC,\",1,0,0\n") == mistake_in(header + earlier)
}
