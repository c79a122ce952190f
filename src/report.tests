import random
import ./blocks { Progress }
import ./catalog { Coupling }
import ./description
import ./plain
import ./plain_report
import ./quantity { Quantity }
import ./sample_files { pulsing, tractor }
import ./samples {
  damped_catalog, odd_driveline, pulsing_driveline, random_catalog, random_driveline, results_of,
  small_driveline, small_stiffness, spread,
}

// Returns the summary, and the coupling that the last table is for.
fn summarize(
  driveline: Driveline,
  couplings: [Coupling],
  block_size: Size,
  preferred: Coupling? = none,
) -> (Text, Coupling) {
  survey = Survey.new(driveline, 1000)
  surveyed = results_of(survey, couplings, 2)
  advice = adviser.advise(surveyed.contest, survey, preferred)
  shown = adviser.subject_of(surveyed.contest, advice)
  summary = Summary.new(survey, surveyed, advice)
  var progress = Progress.new(summary), block = List<u8>(), bytes = List<u8>()
  while progress.next_block(block_size, edit block) {
    expect bytes.size % block_size == 0 and block.size <= block_size
    bytes.extend(block)
  }

  (bytes.into_text() else panic("a report is text"), shown)
}

// Leaves out the blank line that comes before the last table.
fn summary_of(driveline: Driveline, couplings: [Coupling]) -> Text {
  summarize(driveline, couplings, 64).0.trim_suffix("\n")
}

// The summary and the last tables, as the command prints them.
fn whole_report(
  driveline: Driveline,
  couplings: [Coupling],
  block_size: Size,
  preferred: Coupling? = none,
) -> Text {
  (summary, shown) = summarize(driveline, couplings, block_size, preferred)
  summary + last_tables(driveline, shown).utf8_lossy()
}

const firm = Coupling { name: "firm", stiffness: small_stiffness, rated_torque: 200.0 }
const rigid = Coupling { name: "rigid", stiffness: 100.0 * small_stiffness, rated_torque: 100.0 }

fn in_neutral() -> Driveline {
  driveline = small_driveline()
  Driveline { ..driveline, gears: [driveline.gears[1]] }
}

test "a coupling that keeps the working range clear is recommended" {
  expect summary_of(in_neutral(), [firm, rigid]) == """
    The engine works from 550 to 1000 rpm, with 100 N m.
    Recommended: rigid, with a margin of 592.8%.

    Couplings, widest margin first:
    coupling  N m  rating  margin  set by
    rigid     100  ok      592.8%  mode 1 in N, order 1.5 at 6928 rpm
    firm      200  ok      -26.0%  mode 1 in N, order 1.5 at 693 rpm

    Resonances inside the working range:
    firm: mode 1 in every gear

    """
}

test "a weak coupling isn't recommended, even if it's the only clear one" {
  weak = Coupling { ..rigid, rated_torque: 99.9 }
  text = summary_of(in_neutral(), [firm, weak])
  expect text.contains("Least bad: firm, with a margin of -26.0%.")
    and not text.contains("Recommended")
  expect text.contains("rigid     99.9  too weak")

  alone = summary_of(in_neutral(), [weak])
  expect alone.lines()[1] == "No coupling in the catalog is rated for that torque."
  expect alone.ends_with("working range:\nnone\n")
}

test "the summary names just the resonances that the plain solver puts in the range" (seed: u32) {
  var rng = random.new(seed), expected = List<Text>(), named = List<Text>()
  driveline = random_driveline(edit rng)
  couplings = random_catalog(edit rng, 2)
  for coupling in couplings {
    for gear in driveline.gears {
      for i, mode in plain.modes(gear.chain.closed_by(coupling)) {
        if driveline.engine.excites(mode.hertz) {
          expected.push("{coupling.name}: mode {i + 1} {gear.name}")
        }
      }
    }
  }

  every_gear = driveline.gears.map(gear => gear.name).join(", ")
  text = summary_of(driveline, couplings).replace("every gear", every_gear)
  for line in text.lines().filter(line => line.contains(": mode ")) {
    (resonance, some(gears)) = line.cut_text(" in ") else panic("a line names its gears")
    for gear in gears.split_text(", ") { named.push("{resonance} {gear}") }
  }

  expect named.sorted() == expected.sorted()
}

test "the whole report is the plain one's, byte for byte" (seed: u32) {
  var rng = random.new(seed)
  var driveline = odd_driveline(edit rng), couplings = random_catalog(edit rng, rng.between(1, 5))
  endings = ["", "", "-a-long-name", " é", "聯軸器", "e\u{301}", "👨\u{200d}🌾"]
  for edit gear in driveline.gears { gear.name += endings[rng.below(endings.size)] }
  for edit coupling in couplings {
    coupling.name += endings[rng.below(endings.size)]
    if rng.chance(0.3) { coupling.rated_torque = spread(edit rng, 1e-14, 1e14) }
  }

  expect whole_report(driveline, couplings, rng.between(1, 500))
    == plain_report.text(driveline, couplings)
}

test "so is the example tractor's, with a larger catalog" {
  var rng = random.new(1)
  (driveline, couplings) = (description.parse(tractor), random_catalog(edit rng, 100))
  expect whole_report(driveline, couplings, 4096) == plain_report.text(driveline, couplings)
}

test "and so is its report with pulses, whether or not any coupling passes" {
  var rng = random.new(1)
  driveline = description.parse(pulsing.replace("limit=1500", each("limit=1500", "limit=0.5")))
  var couplings = damped_catalog(edit rng, 6)
  couplings.push(Coupling { ..couplings[0], name: "聯軸器-twin" })
  expect whole_report(driveline, couplings, 50) == plain_report.text(driveline, couplings)
}

test "so is the report with a preferred coupling, with or without pulses" (seed: u32) {
  var rng = random.new(seed)
  var driveline = pulsing_driveline(edit rng)
  if rng.chance(0.3) { driveline.engine.pulses = [] }

  // Couplings of one family often come close to each other.
  base = damped_catalog(edit rng, 1)[0]
  couplings = List.filled_by(3, i => Coupling {
    ..base,
    name: "C{i}",
    stiffness: base.stiffness * spread(edit rng, 0.5, 2.0),
    rated_torque: F64(100 * rng.between(4, 7)),
    vibratory_limit: Quantity(spread(edit rng, 100.0, 1e4)),
  })

  expect whole_report(driveline, couplings, 64, couplings[1])
    == plain_report.text(driveline, couplings, couplings[1])
}
