import math { pi }
import random
import ./chain { Chain }
import ./driveline { Gear }
import ./plain { Mode }
import ./samples { agrees, chain_of, small_driveline, small_stiffness, spread, spring }

test "the table has each mode of each gear, and marks the working speeds" {
  expect text(small_driveline(), spring(small_stiffness)).utf8_lossy() == """
    Resonances with spring, and the rpm that excites each (* is a working speed):
    gear  mode      Hz  order 1  order 1.5  twists most
    high     1  10.000     *600        400  axle (67%)
    high     2  17.321     1039       *693  axle (67%)
    N        1  17.321     1039       *693  damper (100%)

    """
}

// By exact arithmetic, these modes are 8e-13 apart. Each has 99.8% of its twist in one end's shaft.
test "like parts at the two ends each get a row, though their frequencies are almost the same" {
  chain = OpenChain {
    engine_side: named(chain_of([0.01, 5.0, 0.1], [1e6, 2000.0]), "front"),
    wheel_side: named(chain_of([5.0, 5.0, 0.01], [2000.0, 1e6]), "rear"),
  }

  expect last_rows(chain, spring(1e4), 2) == ["1593.140 rear1 (100%)", "1593.140 front0 (100%)"]
}

// These modes are more than the tolerance apart, and each has 49.8% of its twist at each end. It's
// a tie, so both end shafts are called s0.
test "a mirror image's ends share the twist evenly" {
  side = chain_of([0.02, 5.0, 2.0], [5e4, 1e5])
  chain = OpenChain { engine_side: side, wheel_side: side.reversed() }
  expect last_rows(chain, spring(1e4), 2) == ["252.153 s0 (50%)", "252.153 s0 (50%)"]
}

fn named(take chain: Chain, prefix: Str) -> Chain {
  for i, edit shaft in chain.shafts { shaft.name = "{prefix}{i}" }
  chain
}

// Returns the frequency, the shaft and its share from each of the table's last rows.
fn last_rows(chain: OpenChain, coupling: Coupling, count: Size) -> List<Text> {
  driveline = Driveline { ..small_driveline(), gears: [Gear { name: "G", chain }] }
  text(driveline, coupling).utf8_lossy().lines().last_items(count).map(line => {
    cells = line.words().list()
    "{cells[2]} {cells.last_items(2).join(" ")}"
  })
}

// The wheels' side mirrors the engine's, except perhaps for the mass beside the coupling.
fn with_like_ends(edit rng: random.Rng) -> OpenChain {
  shafts = rng.between(2, 6)
  engine_side = chain_of(
    List.filled_by(shafts + 1, _ => spread(edit rng, 0.01, 5.0)),
    List.filled_by(shafts, _ => spread(edit rng, 1e3, 1e6)),
  )
  var wheel_side = engine_side.reversed()
  if rng.chance(0.7) { wheel_side.inertias[0] = spread(edit rng, 0.01, 5.0) }
  OpenChain { engine_side, wheel_side }
}

// The row is right for a blend of two modes, which is all the first if the angle is 0.
fn fits(row: MostTwisted, first: Mode, second: Mode, angle: F64) -> Bool {
  twists = List.filled_by(
    first.twists.size,
    i => (angle.cos() * first.twists[i] + angle.sin() * second.twists[i]).abs(),
  )
  shares = twists.map(twist => twist / twists.sum())
  shares[row.shaft].is_near(row.share, 0.002) and shares.all(share => share < row.share + 0.002)
}

// Rounding decides how two modes blend if they're within the tolerance. But whatever one row takes
// of them, the other has to show the rest.
test "each row shows a mode of its own, however close the next one is" (seed: u32) {
  var rng = random.new(seed)
  chain = with_like_ends(edit rng)
  coupling = spring(spread(edit rng, 1e3, 1e4))
  (rows, modes) = (modes_of(chain, coupling).twisted, plain.modes(chain.closed_by(coupling)))
  angles = List.filled_by(2000, step => pi * F64(step) / 2000.0)
  var i = 0
  while i < modes.size {
    if modes.get(i + 1) is some(next) and agrees(next.hertz, modes[i].hertz) {
      expect angles.any(angle => {
        fits(rows[i], modes[i], next, angle) and fits(rows[i + 1], next, modes[i], -angle)
      })

      i += 2
    } else {
      expect fits(rows[i], modes[i], modes[i], 0.0)
      i += 1
    }
  }
}
