import random
import ./chain { OpenChain }
import ./description
import ./driveline { Gear }
import ./engine { Engine }
import ./plain_loads
import ./quantity { Quantity }
import ./sample_files { two_masses }
import ./samples { chain_of, damped_catalog, pulsing_driveline, spread, spring, torque_agrees }

fn load_with(driveline: Driveline, coupling: Coupling) -> Load {
  for_each_coupling(driveline, [coupling])[0]
}

test "each part's worst torque, and the load, agree with the plain solver's" (seed: u32) {
  var rng = random.new(seed)
  driveline = pulsing_driveline(edit rng)
  coupling = damped_catalog(edit rng, 1)[0]
  found = worst_torques(driveline, coupling)
  expected = plain_loads.worst_by_part(driveline, coupling)
  expect found.size == expected.size
  for part, peak in found {
    expect peak.part == part and peak.limit == expected[part].limit
    expect torque_agrees(peak.torque, expected[part].torque)
  }

  expect torque_agrees(load_with(driveline, coupling).share, plain_loads.heaviest(expected).share)
  expect load_with(driveline, coupling) == plain_loads.heaviest(found)
}

// One heavily damped part among lightly damped ones moves their peaks, and so do modes that lie
// close together. Each mass and shaft here would resonate near the working range by itself.
fn crowded_driveline(edit rng: random.Rng) -> (Driveline, Coupling) {
  shafts = rng.between(1, 3)
  inertias = List.filled_by(shafts + 1, _ => spread(edit rng, 0.03, 1.0))
  stiffnesses = inertias.map(inertia => inertia * spread(edit rng, 3e4, 3e5))
  var wheel_side = chain_of(inertias, stiffnesses[1..])
  for edit shaft in wheel_side.shafts {
    shaft.loss_factor = if rng.chance(0.2) { 1.0 } else { spread(edit rng, 0.001, 0.02) }
    shaft.vibratory_limit = spread(edit rng, 100.0, 1e4)
  }

  var engine = Engine { min_rpm: 1100.0, max_rpm: 1700.0, torque: 1.0, orders: [3.0, 4.0] }
  engine.pulses = engine.orders.map(_ => spread(edit rng, 100.0, 1000.0))
  gear = Gear { name: "G", chain: OpenChain { engine_side: chain_of([1.0], []), wheel_side } }
  loss_factor = spread(edit rng, 0.1, 1.0)
  coupling = Coupling { ..spring(stiffnesses[0]), loss_factor, vibratory_limit: 1e4 }
  (Driveline { engine, gears: [gear] }, coupling)
}

test "no working speed takes a part beyond its worst torque, or beyond the load" (seed: u32) {
  var rng = random.new(seed)
  (driveline, coupling) = crowded_driveline(edit rng)
  (found, whole) = (worst_torques(driveline, coupling), load_with(driveline, coupling))
  for part, highest in plain_loads.worst_by_part(driveline, coupling) {
    expect highest.torque <= 1.000001 * found[part].torque
    expect highest.limit is some(limit) and highest.torque / limit <= 1.000001 * whole.share
    expect (found[part].rpm - highest.rpm).abs() < 0.01
  }
}

test "a sharp resonance between two of the even speeds is caught, in the first gear that has it" {
  driveline = description.parse(two_masses("torque=500 orders=2 pulses=100") + "gear Twin")
  coupling = Coupling { ..spring(20_000.0), loss_factor: 0.001, vibratory_limit: 1000.0 }
  Load { peak, share } = load_with(driveline, coupling)
  expect torque_agrees(share, 50.0) and peak.gear == 0 and peak.rpm.is_near(954.93, 0.01)
}

fn peak_of(gear: Size, part: Size, torque: Finite, limit: Quantity?) -> Peak {
  Peak { gear, part, limit, rpm: 1000.0, torque }
}

test "a tie goes to the first part, and then the first gear" {
  by_gear: List<GearPeaks> = [
    [peak_of(0, 0, 1.0, 10.0), peak_of(0, 1, 50.0, 100.0), peak_of(0, 2, 900.0, none)],
    [peak_of(1, 0, 5.0, 10.0)],
    [peak_of(2, 0, 5.0, 10.0)],
  ]

  expect heaviest(by_gear) == Load { peak: by_gear[1][0], share: 0.5 }
  expect worst_by_part(by_gear) == [by_gear[1][0], by_gear[0][1], by_gear[0][2]]
}
