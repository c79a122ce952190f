import system { FakeDisk }
import ./input { Mistake }
import ./ranking { Ranking }
import ./samples { small_driveline }

with Fs, Disk, FileInfo, FileControl = FakeDisk.new()

const columns = "name,stiffness,rated_torque,input_inertia,output_inertia,notes\n"

fn rows(count: Int) -> Text {
  List.filled_by(count, i => "C{i},{100 + 37 * i},{90 + i},0.1,0,\n").join("")
}

fn ranked_names(results: Results, survey: Survey) -> List<Text> {
  ranking = Ranking.of(results.entries, survey.driveline.engine)
  List.filled_by(ranking.count(), rank => {
    place = ranking.place(rank)
    results.names[place.page].at(place.row).utf8_lossy()
  })
}

// Streams c.csv, with a survey that expects about this many couplings.
fn streamed(couplings: Size, size_of_piece: Size, requested: [Text] = []) -> Results {
  survey = Survey.new(small_driveline(), couplings)
  Intake { survey, requested }.file_in_pieces("c.csv", size_of_piece)
}

test "a text in pieces of any size gives what it does row by row" {
  whole = columns + rows(20) + "\n\n\nlast,5,100,0,0,\"two\nlines\""
  survey = Survey.new(small_driveline(), 100)
  intake = Intake { survey, requested: ["C7"] }
  expected = intake.text_row_by_row(whole)
  found = intake.text_in_pieces(whole.bytes, each(1, 50, 5000))
  expect ranked_names(found, survey) == ranked_names(expected, survey)
  expect found.contest.pick() == expected.contest.pick() and found.named("C7")?.name == "C7"
}

test "so does a file that's streamed, wherever its lines fall among the pieces" {
  whole = columns + rows(12) + "\nlong,5,100,0,0,{"x".repeat(1100)}" + each("", "\r\n")
  io.save("c.csv", whole)
  survey = Survey.new(small_driveline(), 100)
  intake = Intake { survey, requested: [] }
  found = intake.file_in_pieces("c.csv", each(3, 19, 20, 21, 64, 5000))
  expect ranked_names(found, survey) == ranked_names(intake.text_row_by_row(whole), survey)
}

test "a streamed file needs a coupling, and no name twice, however far apart" {
  io.save("c.csv", columns + each("\n\n", rows(2 * pieces_at_once) + "C0,1,1,0,0,\n"))
  expect streamed(1, 20) fails GaveUp {}
}

test "the first of the best wins, whichever batch of pieces it's in" {
  // A stiffness of 1000 does best here, and a very soft coupling beats a rigid one.
  var lines = List.filled_by(3 * pieces_at_once, i => "C{i},1e9,100,0,0,\n")
  first = each(0, pieces_at_once, 2 * pieces_at_once + 1)
  lines[1] = "weak,1000,99,0,0,\n"
  lines[first] = "first,1e-3,100,0,0,\n"
  lines.push("tied,1e-3,200,0,0,\n")
  io.save("c.csv", columns + lines.join(""))
  found = streamed(100, 20, ["first"])
  expect found.contest.pick().coupling.name == "first" and found.named("first")?.name == "first"
}

test "each requested coupling is kept whole, whether or not they share a piece" {
  io.save("c.csv", columns + rows(20))
  found = streamed(100, each(20, 5000), ["C10", "c2", "C1"])
  expect found.named("C1")?.stiffness == 137.0 and found.named("C10")?.stiffness == 470.0
  expect found.named("c2") is none
}

test "a quoted cell that looks like rows isn't streamed as rows" {
  io.save("c.csv", columns + "A,5,100,0,0,\"like\n{rows(9)}\"\n")
  expect streamed(1, 40) fails GaveUp {}
}

test "ditto marks are refused whether or not they share a piece" {
  whole = columns + rows(5) + "A,5,100,0,0,\"\nB,5,100,0,0,\"\nlast,5,100,0,0,\n"
  io.save("c.csv", whole)
  (survey, size) = (Survey.new(small_driveline(), 100), each(1, 20, 50, 5000))
  intake = Intake { survey, requested: [] }
  expect intake.text_in_pieces(whole.bytes, size) fails GaveUp {}
  expect intake.file_in_pieces("c.csv", size) fails GaveUp {}
  expect intake.text_row_by_row(whole) fails Mistake { line: 7, .. }
}

test "the first mistake is reported, whichever pieces the mistakes are in" {
  (twice, bad) = ("C3,1,1,0,0,\n", "D,0,1,0,0,\n")
  expect scan_text(
    small_driveline(),
    columns + rows(500) + twice + each("", bad),
    [],
  ) fails Mistake { line: 502, message: "the name C3 is used twice" }

  expect scan_text(small_driveline(), columns + bad + rows(500) + twice, []) fails Mistake {
    line: 2,
    ..,
  }
}
