// The shape of a mode: how far each shaft twists at a resonance.
//
// Holzer's table from one end isn't enough. Where a mode dies away along the chain, the rounding in
// its frequency grows instead, and the last shaft would seem to twist most. So this fills in a
// table from each end, and joins them at the mass that moves with the most energy.
import math { tau }
import ./chain { Chain, Shaft }

// `shaft` is a position in the chain, and `share` is its part of the twist of all the shafts, from
// 0 to 1.
pub data MostTwisted { shaft: Size, share: F64 }

// Each lane has a mode of its own.
const lanes = 8

type Row = [F64; lanes]

pub fn most_twisted(chain: Chain, spectrum: [F64]) -> List<MostTwisted> {
  require chain.shafts.size > 0

  var found = List<MostTwisted>()
  for modes in spectrum.chunks(lanes) {
    // Spare lanes repeat the first mode.
    var hertz = [modes[0]; lanes]
    hertz[..modes.size].copy_from(modes)
    (shafts, shares) = largest(twists(chain, hertz))
    for k in 0..modes.size {
      found.push(MostTwisted { shaft: shafts[k], share: shares[k] })
    }
  }

  found
}

// In lane k, none of the first `count` shafts has a larger angle than this one.
spec fn is_largest(angles: [Row], k: Int, shaft: Int, count: Int) -> Bool {
  0 <= k < lanes
    and 0 <= shaft < angles.size
    and every i, row in angles { i >= count or not row[k] > angles[shaft][k] }
}

// Returns the position of each lane's largest angle, and its share of their sum.
simd fn largest(angles: [Row]) -> ([Int; lanes], Row) {
  claim every k, shaft in result.0 { is_largest(angles, k, shaft, angles.size) }

  var most = angles[0], shafts = [0; lanes], sums = [0.0; lanes]
  for i, row in angles {
    invariant every k, shaft in shafts {
      is_largest(angles, k, shaft, i) and identical(most[k], angles[shaft][k])
    }

    for k in 0..lanes {
      shafts[k] = if row[k] > most[k] { i } else { shafts[k] }
      most[k] = if row[k] > most[k] { row[k] } else { most[k] }
      sums[k] += row[k]
    }
  }

  for k in 0..lanes { most[k] /= sums[k] }
  (shafts, most)
}

// Returns the angle between the two ends of each real shaft, on an arbitrary scale.
simd fn twists(chain: Chain, hertz: Row) -> List<Row> {
  (inertias, shafts, last) = (chain.inertias[..], chain.shafts[..], chain.shafts.size)
  var omega_squared = [0.0; lanes]
  for k in 0..lanes { omega_squared[k] = (hertz[k] * tau) * (hertz[k] * tau) }

  // The torque that each mass passes on, for each radian that it swings, starts as its own load.
  var from_engine = List.filled(inertias.size, omega_squared)
  for i, edit loads in from_engine {
    for k in 0..lanes { loads[k] *= inertias[i] }
  }

  var from_wheels = copy from_engine
  for i in 0..last {
    add_passed_on(edit from_engine, i, i + 1, shafts[i].compliance)
    add_passed_on(edit from_wheels, last - i, last - i - 1, shafts[last - i - 1].compliance)
  }

  // The more energy a mass has, the less torque is left over when the two tables meet at it.
  var least = [F64.infinity(); lanes], meeting = [0; lanes]
  for i, inertia in inertias {
    for k in 0..lanes {
      leftover =
        ((from_engine[i][k] + from_wheels[i][k]) / (omega_squared[k] * inertia) - 1.0).abs()
      meeting[k] = if leftover < least[k] { i } else { meeting[k] }
      least[k] = if leftover < least[k] { leftover } else { least[k] }
    }
  }

  var angles = List.filled(last, [0.0; lanes]), swings = [1.0; lanes]
  for i in reverse 0..last {
    twist(edit angles[i], edit swings, shafts[i], from_engine[i], k => i < meeting[k])
  }

  swings = [1.0; lanes]
  for i in 0..last {
    twist(edit angles[i], edit swings, shafts[i], from_wheels[i + 1], k => i >= meeting[k])
  }

  angles
}

inline fn add_passed_on(edit torques: [Row], from: Size, to: Size, compliance: F64) {
  near = torques[from]
  for k in 0..lanes { torques[to][k] += near[k] / swing_ratio(compliance, near[k]) }
}

// Takes one step outward from the meeting mass, in the lanes that have reached this shaft.
inline fn twist(
  edit angles: Row,
  edit swings: Row,
  shaft: Shaft,
  torques: Row,
  applies: fn(Int) -> Bool,
) {
  (compliance, reduction) = (shaft.compliance, shaft.reduction)
  for k in 0..lanes {
    swing = swings[k] / swing_ratio(compliance, torques[k])
    angle = (compliance * torques[k] * swing).abs() / reduction
    swings[k] = if applies(k) { swing } else { swings[k] }
    angles[k] = if applies(k) { angle } else { angles[k] }
  }
}

// How far a shaft's far end swings for each radian at its near end. Callers divide by it, so an end
// that's exactly still gets what a change in the last bit of the compliance would give.
inline fn swing_ratio(compliance: F64, torque_per_radian: F64) -> F64 {
  ratio = 1.0 - compliance * torque_per_radian
  if ratio == 0.0 { F64.epsilon() } else { ratio }
}
