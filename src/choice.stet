// Picks a coupling.
import ./catalog { Coupling }
import ./survey { Outcome }

pub fn is_strong_enough(coupling: Coupling, engine_torque: F64) -> Bool {
  coupling.rated_torque >= engine_torque
}

// Of the couplings that are strong enough, returns the one with the widest margin. The first wins a
// tie.
pub fn pick(outcomes: [Outcome], engine_torque: F64) -> Outcome? {
  claim (result is not none) == outcomes.any(each => each.coupling.rated_torque >= engine_torque)
  claim if result is some(picked) { picked.coupling.rated_torque >= engine_torque }
  claim if result is some(picked) {
    any each in outcomes { identical(each, picked) }
  }

  claim if result is some(picked) {
    every other in outcomes {
      if other.coupling.rated_torque >= engine_torque {
        other.closest.margin <= picked.closest.margin
      }
    }
  }

  candidates = outcomes.filter(each => is_strong_enough(each.coupling, engine_torque))
  candidates.max_by(each => each.closest.margin)
}
