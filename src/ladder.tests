import random
import ./chain { OpenChain }
import ./driveline { Gear }
import ./samples {
  all_spectra, chain_of, extreme_coupling, odd_driveline, random_catalog, random_driveline, spread,
  spring,
}

fn solving_every_mode(driveline: Driveline, coupling: Coupling) -> Approach {
  resonance.closest_approach(driveline.engine, all_spectra(driveline, coupling))
}

// An unsure answer is only allowed for a margin that's off the top of the ladder, or on a rung.
fn check_answers(ladder: Ladder, driveline: Driveline, couplings: [Coupling]) {
  for i, found in ladder.closest_approaches(driveline, couplings) {
    expected = solving_every_mode(driveline, couplings[i])
    if is_unsure(found) {
      expect expected.margin >= ladder.narrowest_outside[ladder.height]
        or ladder.narrowest_outside.any(rung => rung.is_near(expected.margin, 1e-9))
    } else {
      expect found == expected
    }
  }
}

test "any answer is exactly that of solving every mode" (seed: u32) {
  var rng = random.new(seed)
  driveline = odd_driveline(edit rng)
  couplings = random_catalog(edit rng, 3) + [extreme_coupling(edit rng)]
  check_answers(Ladder.new(driveline, 1 << rng.below(6)), driveline, couplings)
}

test "every margin under 100% is found, in a catalog that overflows the queues" {
  var rng = random.new(each(0..4))
  driveline = random_driveline(edit rng)
  couplings = random_catalog(edit rng, 3 * lanes + 1)
  for i, found in Ladder.new(driveline, 16).closest_approaches(driveline, couplings) {
    expected = solving_every_mode(driveline, couplings[i])
    expect if expected.margin < 1.0 { found == expected } else { is_unsure(found) }
  }
}

// Two masses of 2 have one mode, whose squared frequency is the coupling's stiffness.
test "a mode that's right on a rung gets the right answer, or is called unsure" {
  chain = OpenChain { engine_side: chain_of([2.0], []), wheel_side: chain_of([2.0], []) }
  engine = Engine { min_rpm: 800.0, max_rpm: 2400.0, torque: 1.0, orders: [1.0, 3.0] }
  driveline = Driveline { engine, gears: [Gear { name: "G", chain }] }
  ladder = Ladder.new(driveline, 8)
  trial = ladder.rows[each(0..8)].omega_squared[each(0..4)]
  couplings = [-1e-9, -1e-10, -2e-16, 0.0, 2e-16, 1e-10].map(off => spring(trial * (1.0 + off)))
  check_answers(ladder, driveline, couplings)
}

test "the closest of a crowd is found, down to gears that tie" (seed: u32) {
  var rng = random.new(seed)
  Driveline { engine, gears: [model, ..], .. } =
    odd_driveline(edit rng) else panic("there's a gear")
  scatter = spread(edit rng, 1e-11, 0.1)
  gears = List.filled_by(if rng.chance(0.1) { 70 } else { 6 }, i => {
    var chain = copy model.chain
    for edit inertia in chain.wheel_side.inertias { inertia *= 1.0 + scatter * rng.float() }
    Gear { name: "G{i}", chain }
  })

  driveline = Driveline { engine, gears }
  couplings = random_catalog(edit rng, 2)
  check_answers(Ladder.new(driveline, 1 << rng.below(4)), driveline, couplings)
}
