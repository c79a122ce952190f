import random
import ./description
import ./in_full
import ./plain_loads
import ./samples { damped_catalog, pulsing_driveline, spring, torque_agrees }

test "each part's worst torque, and the load, agree with the plain solver's" (seed: u32) {
  var rng = random.new(seed)
  driveline = pulsing_driveline(edit rng)
  coupling = damped_catalog(edit rng, 1)[0]
  all = in_full.peaks(driveline, coupling)
  (found, expected) = (worst_by_part(all), plain_loads.worst_by_part(driveline, coupling))
  expect found.size == expected.size
  for part, peak in found {
    expect peak.part == part and peak.limit == expected[part].limit
    expect torque_agrees(peak.torque, expected[part].torque)
  }

  expect torque_agrees(heaviest(all).share, plain_loads.heaviest(expected).share)
  expect heaviest(all) == plain_loads.heaviest(found)
}

test "a sharp resonance between two of the even speeds is caught, in the first gear that has it" {
  driveline = description.parse("""
    engine e min_rpm=800 max_rpm=2400 torque=500 orders=2 pulses=100
    mass flywheel inertia=1
    coupling flex
    mass load inertia=1
    gear A
    gear B
    """)
  coupling = Coupling { ..spring(20_000.0), loss_factor: 0.001, vibratory_limit: 1000.0 }
  Load { peak, share } = heaviest(in_full.peaks(driveline, coupling))
  expect torque_agrees(share, 50.0) and peak.gear == 0 and peak.rpm.is_near(954.93, 0.01)
}

fn peak_of(gear: Size, part: Size, torque: Finite, limit: Quantity?) -> Peak {
  Peak { gear, part, limit, rpm: 1000.0, torque }
}

test "a tie goes to the first part, then the first gear, then the lowest speed" {
  all = [
    peak_of(0, 0, 1.0, 10.0),
    peak_of(0, 1, 50.0, 100.0),
    peak_of(0, 2, 900.0, none),
    peak_of(1, 0, 5.0, 10.0),
    peak_of(2, 0, 5.0, 10.0),
  ]

  expect heaviest(all) == Load { peak: all[3], share: 0.5 }
  expect worst_by_part(all) == [all[3], all[1], all[2]]

  var peak = peak_of(0, 0, 1.0, none)
  for rpm in [900.0, 800.0, 850.0] { peak.consider(rpm, 1.0) }
  expect peak.rpm == 800.0
}
