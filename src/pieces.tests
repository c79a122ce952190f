import random

const columns = "name,stiffness,rated_torque,input_inertia,output_inertia\n"

fn header_of(text: Str, with_pulses: Bool = false) -> Header {
  Header.read(text.bytes, with_pulses) else panic("it's a header")
}

test "the usual ways to write a catalog don't need the CSV reader" {
  row = each("A,1.5,2,0,.25", "\"A\",\"1.5\",2,0,\"0.25\"", " A , 1.5e0 ,+2,0.0,0.25 ")
  expect header_of(columns).simple_rows(row + each("", "\n", "\r\n"))
    == [Coupling { name: "A", stiffness: 1.5, rated_torque: 2.0, output_inertia: 0.25 }]
}

test "a row that's a cell short isn't made up from the next one" {
  expect header_of(columns).couplings_in("A,1,1,0\n0,B,1,1,0,0\n") is none
}

test "a header has to be whole, and have every column once" {
  expect Header.read(
    each("", "\n", "name\n", columns.trim(), "Name," + columns).bytes,
    with_pulses: false,
  ) is none
}

fn random_number(edit rng: random.Rng) -> Text {
  var text = "{rng.between(1, 9)}"
  for _ in 0..rng.below(10) { text.add("{rng.below(10)}") }
  if rng.chance(0.7) { text.insert(rng.below(text.size + 1), ".") }
  text
}

const odd_bits = [
  ",",
  "\n",
  "\r",
  "\r\n",
  "\"",
  "\"\"",
  "\",\"",
  " ",
  "\t",
  ".",
  "-",
  "e",
  "0",
  "/",
  ":",
  "é",
  "\u{7f}",
  "\u{85}",
  "\u{202e}",
  "\u{feff}",
  "9999999999999999",
]

test "a piece is read just as the CSV reader reads it, even if it's damaged" (
  seed: u32,
  with_pulses: Bool,
) {
  var rng = random.new(seed)
  var names: List<Str> = [
    "Name", "stiffness", "rated_torque", "input_inertia", "output_inertia", "price",
  ]
  if with_pulses or rng.chance(0.3) { names += ["loss_factor", "vibratory_limit"] }
  rng.shuffle(edit names)
  line = "\u{feff}{names.join(",")}\r\n"
  ending = if rng.chance(0.5) { "\n" } else { "\r\n" }
  var rows = ""
  for row in 0..rng.between(1, 5) {
    cells = names.map(name => {
      cell = match name {
        "Name" => "Row{row}{"x".repeat(3 * row)}"
        "loss_factor" => "{F64(rng.below(1100)) / 1000.0}"
        else => random_number(edit rng)
      }

      if rng.chance(0.05) { "\"{cell}\"" } else { cell }
    })

    rows.add(cells.join(",") + ending)
  }

  for _ in 0..20 {
    var piece = copy rows
    piece.truncate(piece.size - rng.below(3))
    for at in List.filled_by(rng.below(3), _ => rng.below(piece.size + 1)).sorted().reversed() {
      piece.insert(at, odd_bits[rng.below(odd_bits.size)])
    }

    expect header_of(line, with_pulses).couplings_in(piece.bytes)
      == plain_rows(line + piece, with_pulses)
  }
}

test "other columns make no difference to either reader, whatever is in them" (seed: u32) {
  var rng = random.new(seed)
  var headings = columns.trim().split(',').map(heading => "{heading}")
  var cells: List<Text> = ["A", "1.5", "2", "0", "0.25"]
  others = ["", "unit", "Unit", " unit ", "7", "names", "stiffness 2", "é", "\"a,\"\"b\"\"\""]
  for _ in 0..rng.below(6) {
    at = rng.below(cells.size + 1)
    headings.insert(at, others[rng.below(others.size)])
    cells.insert(at, others[rng.below(others.size)])
  }

  (line, row) = (headings.join(",") + "\n", cells.join(",") + "\n")
  expected = Coupling { name: "A", stiffness: 1.5, rated_torque: 2.0, output_inertia: 0.25 }
  expect catalog.parse_whole(line + row, with_pulses: false) == [expected]
  expect header_of(line).couplings_in(row.bytes) == [expected]
}

fn plain_rows(text: Str, with_pulses: Bool) -> List<Coupling>? {
  catalog.read_refusing_dittos(text, with_pulses) catch _ { return none }
}

test "a short number is read as the library reads it, whatever byte is in it" (seed: u32, odd: u8) {
  var rng = random.new(seed)
  for _ in 0..20 {
    var cell = random_number(edit rng).first_bytes(rng.between(1, 9)).bytes.list()
    if rng.chance(0.5) {
      cell[rng.below(cell.size)] = if rng.chance(0.3) { '.' } else { odd }
    }

    row = concat(["9.9.9.9,", cell])
    expect number_in(row, (8, row.size)) == cell.trim().to_float()
  }
}

expect short_number("name,1.5".bytes.load_le64(0), 3) == 1.5
expect short_number("12345678".bytes.load_le64(0), 8) == 12_345_678.0
