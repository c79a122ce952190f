import random
import ./plain
import ./samples { chain_of, damp, random_chain, spread, torque_agrees }

const shaking = Engine {
  min_rpm: 1.0,
  max_rpm: 1.0,
  torque: 1.0,
  orders: [1.5, 3.0],
  pulses: [100.0, 40.0],
}

fn speeds_across(span: Span) -> Row {
  var rpm = [0.0; lanes]
  for k in 0..lanes { rpm[k] = span.cut(k, lanes - 1) }
  rpm
}

test "no torque inside a span is above what its bulge allows" (seed: u32) {
  var rng = random.new(seed)
  var chain = random_chain(edit rng, rng.between(1, 6))
  damp(edit rng, edit chain)
  for mode in plain.modes(chain) {
    // The spans are near a resonance, and may be far narrower or far wider than it is.
    (center, reach) =
      (20.0 * mode.hertz * rng.float().mul_add(0.02, 0.99), spread(edit rng, 1e-4, 9.0))
    rpm = speeds_across(Span { low: center / (1.0 + reach), high: center * (1.0 + reach) })
    ends = vibration.response(chain, shaking, rpm)
    for k in 0..lanes - 1 by 3 {
      inside =
        vibration.response(chain, shaking, speeds_across(Span { low: rpm[k], high: rpm[k + 1] }))
      for part, torques in ends.torques {
        bulge = bulges_of(ends, rpm, part, least_damping(chain))[k]
        ceiling = max(torques[k], torques[k + 1]) * (bulge + 1e-12).exp()
        expect inside.torques[part].all(torque => torque <= ceiling)
      }
    }
  }
}

// Searches from nothing, with no checked speeds to help.
fn searched(chain: Chain, engine: Engine) -> List<Peak> {
  var peaks = List.filled_by(chain.shafts.size, part => Peak {
    gear: 0,
    part,
    limit: none,
    rpm: engine.min_rpm,
    torque: 0.0,
  })

  raise(chain, engine, peaks.map(_ => some(0.0)), edit peaks)
  peaks
}

test "two masses have the textbook peak, however wide the range is" {
  (min_rpm, max_rpm) = each((954.0, 955.0), (800.0, 2400.0), (1e-15, 1e15))
  var chain = chain_of([1.0, 1.0], [20_000.0])
  loss_factor = each(0.001, 0.02, 1.0)
  chain.shafts[0].loss_factor = loss_factor
  peak = searched(chain, Engine { ..shaking, min_rpm, max_rpm, orders: [2.0], pulses: [100.0] })[0]
  expect torque_agrees(peak.torque, 50.0 * loss_factor.hypot(1.0) / loss_factor)
  expect peak.rpm.is_near(954.92966, 0.001)
}

test "both ends of the range count, and nothing beyond them does" {
  (min_rpm, max_rpm, top) =
    each((800.0, 954.5, 954.5), (955.5, 2400.0, 955.5), (900.0, 900.0, 900.0))
  engine = Engine { ..shaking, min_rpm, max_rpm, orders: [2.0], pulses: [100.0] }
  expect searched(chain_of([1.0, 1.0], [20_000.0]), engine)[0].rpm == top
}

test "the search ends, and finds a peak, when values span thirty powers of ten" (seed: u32) {
  var rng = random.new(seed)
  shafts = rng.between(1, 4)
  values = List.filled_by(2 * shafts + 3, _ => spread(edit rng, 1e-15, 1e15))
  var chain = chain_of(values[shafts..2 * shafts + 1], values[..shafts])
  damp(edit rng, edit chain)
  (a, b) = (values[2 * shafts + 1], values[2 * shafts + 2])
  engine = Engine { ..shaking, min_rpm: min(a, b), max_rpm: max(a, b) }
  var rpm = [0.0; lanes]
  for edit speed in rpm { speed = spread(edit rng, engine.min_rpm, engine.max_rpm) }

  torques = vibration.response(chain, engine, rpm).torques
  for part, peak in searched(chain, engine) {
    expect engine.works_at(peak.rpm)
    expect torques[part].all(torque => torque <= 1.000001 * peak.torque)
  }
}
