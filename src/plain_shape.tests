// The plain version of shape.stet, which takes one mode at a time.
import math { tau }
import ./chain { Chain }

// `share` is the shaft's part of the twist of all the shafts, from 0 to 1.
pub data MostTwisted { shaft: Text, share: F64 }

pub fn most_twisted(chain: Chain, hertz: F64) -> MostTwisted {
  require chain.shafts.size > 0

  angles = twists(chain, hertz)
  most = angles.find_max_by(angle => angle) else panic("there's a shaft")
  MostTwisted { shaft: chain.shafts[most].name, share: angles[most] / angles.sum() }
}

// Returns the angle between the two ends of each real shaft, on an arbitrary scale.
pub fn twists(chain: Chain, hertz: F64) -> List<F64> {
  omega_squared = (hertz * tau).powi(2)
  loads = chain.inertias.map(inertia => omega_squared * inertia)
  compliances = chain.shafts.map(shaft => shaft.compliance)
  from_engine = torques_per_radian(loads, compliances)
  from_wheels = torques_per_radian(loads.reversed(), compliances.reversed()).reversed()

  // The more energy a mass has, the less torque is left over when the two tables meet at it.
  leftovers = List.filled_by(loads.size, i => (from_engine[i] + from_wheels[i]) / loads[i] - 1.0)
  meeting = leftovers.find_min_by(leftover => leftover.abs()) else panic("there's a mass")

  var angles = List.filled(compliances.size, 0.0), swing = 1.0
  for i in reverse 0..meeting {
    swing /= swing_ratio(compliances[i], from_engine[i])
    angles[i] = compliances[i] * from_engine[i] * swing
  }

  swing = 1.0
  for i in meeting..compliances.size {
    swing /= swing_ratio(compliances[i], from_wheels[i + 1])
    angles[i] = compliances[i] * from_wheels[i + 1] * swing
  }

  for i, edit angle in angles { angle = angle.abs() / chain.shafts[i].reduction }
  angles
}

// Returns the torque that each mass passes on, for each radian that it swings. A load is the torque
// that one mass adds for each radian.
fn torques_per_radian(loads: [F64], compliances: [F64]) -> List<F64> {
  var torques = copy loads
  for i, compliance in compliances {
    torques[i + 1] += torques[i] / swing_ratio(compliance, torques[i])
  }

  torques
}

// How far a shaft's far end swings for each radian at its near end. Callers divide by it, so an end
// that's exactly still gets what a change in the last bit of the compliance would give.
fn swing_ratio(compliance: F64, torque_per_radian: F64) -> F64 {
  ratio = 1.0 - compliance * torque_per_radian
  if ratio == 0.0 { F64.epsilon() } else { ratio }
}
