import math { tau }
import random
import ./description
import ./plain
import ./samples { random_catalog, random_driveline, spring }

// In gear, the chain is three masses of 1 on two springs of (20 pi)^2, which resonate at 10 Hz and
// 10 sqrt(3) Hz. In neutral, it's masses of 1 and 0.5 on one such spring.
const stiffness = (10.0 * tau).powi(2)

fn small_driveline() -> Driveline {
  description.parse("""
    engine twin min_rpm=550 max_rpm=1000 torque=100 orders=1,1.5
    mass flywheel inertia=1
    coupling damper
    mass pinion inertia=0.5
    gearbox box
    mass wheel inertia=0.125
    shaft axle stiffness={stiffness / 4.0}
    mass load inertia=0.25
    gear high box=0.5
    gear N box=neutral
    """)
}

test "the table has each mode of each gear, and marks the working speeds" {
  expect resonance_table(small_driveline(), spring(stiffness)) == """
    Resonances with spring, and the rpm that excites each (* is a working speed):
    gear  mode      Hz  order 1  order 1.5  twists most
    high     1  10.000     *600        400  axle (67%)
    high     2  17.321     1039       *693  axle (67%)
    N        1  17.321     1039       *693  damper (100%)

    """
}

fn summary_of(driveline: Driveline, couplings: [Coupling]) -> Text {
  outcomes = survey.outcomes(driveline, couplings)
  summary(driveline, outcomes, choice.decide(outcomes, driveline.engine.torque))
}

const firm = Coupling { name: "firm", stiffness, rated_torque: 200.0 }
const rigid = Coupling { name: "rigid", stiffness: 100.0 * stiffness, rated_torque: 100.0 }

fn in_neutral() -> Driveline {
  driveline = small_driveline()
  Driveline { ..driveline, gears: [driveline.gears[1]] }
}

test "a coupling that keeps the working range clear is recommended" {
  expect summary_of(in_neutral(), [firm, rigid]) == """
    The engine works from 550 to 1000 rpm, with 100 N m.
    Recommended: rigid, with a margin of 592.8%.

    Couplings, widest margin first:
    coupling  N m  rating  margin  set by
    rigid     100  ok      592.8%  mode 1 in N, order 1.5 at 6928 rpm
    firm      200  ok      -26.0%  mode 1 in N, order 1.5 at 693 rpm

    Resonances inside the working range:
    firm: mode 1 in every gear

    """
}

test "a weak coupling isn't recommended, even if it's the only clear one" {
  weak = Coupling { ..rigid, rated_torque: 99.9 }
  text = summary_of(in_neutral(), [firm, weak])
  expect text.contains("Least bad: firm, with a margin of -26.0%.")
    and not text.contains("Recommended")
  expect text.contains("rigid     99.9  too weak")

  alone = summary_of(in_neutral(), [weak])
  expect alone.lines()[1] == "No coupling in the catalog is rated for that torque."
  expect alone.ends_with("working range:\nnone\n")
}

test "the summary names just the resonances that the plain solver puts in the range" (seed: u32) {
  var rng = random.new(seed), expected = List<Text>(), named = List<Text>()
  driveline = random_driveline(edit rng)
  couplings = random_catalog(edit rng, 2)
  for coupling in couplings {
    for gear in driveline.gears {
      for i, mode in plain.modes(gear.chain.closed_by(coupling)) {
        if driveline.engine.excites(mode.hertz) {
          expected.push("{coupling.name}: mode {i + 1} {gear.name}")
        }
      }
    }
  }

  every_gear = driveline.gears.map(gear => gear.name).join(", ")
  text = summary_of(driveline, couplings).replace("every gear", every_gear)
  for line in text.lines().filter(line => line.contains(": mode ")) {
    (resonance, some(gears)) = line.cut_text(" in ") else panic("a line names its gears")
    for gear in gears.split_text(", ") { named.push("{resonance} {gear}") }
  }

  expect named.sorted() == expected.sorted()
}
