import random
import ./plain
import ./plain_vibration
import ./quantity { Quantity }
import ./samples { chain_of, damp, random_chain, spread, torque_agrees }

fn engine_with(orders: engine.Orders, pulses: [Quantity]) -> Engine {
  Engine { min_rpm: 1.0, max_rpm: 1.0, torque: 1.0, orders, pulses }
}

test "two masses at resonance have the textbook torque, out to the ends of the range" {
  (a, b) = (each(1e-15, 3.0, 1e15), each(1e-15, 0.5, 1e15))
  (stiffness, loss_factor) = (each(1e-15, 4000.0, 1e15), each(0.001, 1.0))
  var chain = chain_of([a, b], [stiffness])
  chain.shafts[0].loss_factor = loss_factor
  rpm = (stiffness / a + stiffness / b).sqrt() / tau * 60.0 / 2.0
  found = response(chain, engine_with([2.0], [100.0]), [rpm; lanes]).torques[0][0]
  expect torque_agrees(found, 100.0 * b / (a + b) * loss_factor.hypot(1.0) / loss_factor)
}

test "a chain that's shaken slowly moves as one, and gears multiply its torque" {
  var chain = chain_of([1.0, 2.0, 1.0], [1e9, 1e9])
  chain.shafts[1].reduction = 10.0
  found = response(chain, engine_with([1.0, 2.0], [30.0, 10.0]), [0.01; lanes]).torques
  expect torque_agrees(found[0][0], 30.0) and torque_agrees(found[1][0], 100.0)
}

test "every torque agrees with the plain solver's, at resonances and between them" (seed: u32) {
  var rng = random.new(seed)
  var chain = random_chain(edit rng, rng.between(1, 12))
  damp(edit rng, edit chain)
  shaking = engine_with([1.5, 3.0], List.filled_by(2, _ => spread(edit rng, 1.0, 1e3)))
  var rpm = [0.0; lanes]
  for edit speed in rpm { speed = spread(edit rng, 1.0, 1e5) }
  for k, mode in plain.modes(chain) { rpm[k] = 60.0 * mode.hertz / 3.0 }

  found = response(chain, shaking, rpm).torques
  for k, speed in rpm {
    for shaft, expected in plain_vibration.torques(chain, shaking, speed) {
      expect torque_agrees(found[shaft][k], expected)
    }
  }
}

test "no torque overflows when values span thirty powers of ten" (seed: u32) {
  var rng = random.new(seed)
  shafts = rng.between(1, 30)
  values = List.filled_by(2 * shafts + 3 + lanes, _ => match rng.below(3) {
    0 => 1e-15
    1 => 1e15
    else => spread(edit rng, 1e-15, 1e15)
  })

  var chain = chain_of(values[shafts..2 * shafts + 1], values[..shafts]), rpm = [0.0; lanes]
  damp(edit rng, edit chain)
  rpm[..].copy_from(values.last_items(lanes))
  shaking = engine_with([values[2 * shafts + 1]], [values[2 * shafts + 2]])
  Response { torques, lags } = response(chain, shaking, rpm)
  for row in torques { expect row.all(torque => 0.0 <= torque < 1e100) }
  for row in lags { expect row.all(lag => lag.is_finite()) }
}

test "a lag never falls, and gains half a turn for each order and each mode behind it" (seed: u32) {
  var rng = random.new(seed)
  var chain = random_chain(edit rng, rng.between(1, 12))
  damp(edit rng, edit chain)
  speeds = [1e-9, 1e15] + List.filled_by(lanes - 2, _ => spread(edit rng, 1.0, 1e5))
  var rpm = [0.0; lanes]
  rpm[..].copy_from(speeds.sorted_by(speed => speed))

  for mass, lag in response(chain, engine_with([1.5, 3.0], [1.0, 1.0]), rpm).lags {
    for k in 1..lanes { expect lag[k] >= lag[k - 1] - 1e-9 }

    // Far above its modes, each shaft's own damping leaves it up to an eighth of a turn short.
    halves = F64(2 * (chain.shafts.size - mass))
    expect lag[0].abs() < 1e-9 and 3.0 * halves - 1e-9 <= lag[lanes - 1] <= 4.0 * halves
  }
}
