// Picks a coupling.
import ./catalog { Coupling }
import ./resonance { Approach }
import ./survey { Outcome }

pub type Verdict =
  | recommended(Outcome)
  | least_bad(Outcome)  // Even the best coupling leaves a resonance in the working range.
  | all_too_weak

pub fn decide(outcomes: [Outcome], engine_torque: F64) -> Verdict {
  claim match result {
    :recommended(best) => best.coupling.rated_torque >= engine_torque and best.excited.is_empty()
    :least_bad(best) => best.coupling.rated_torque >= engine_torque and not best.excited.is_empty()
    :all_too_weak => not outcomes.any(outcome => outcome.coupling.rated_torque >= engine_torque)
  }

  claim if result is :recommended(best) | :least_bad(best) {
    pick(outcomes, engine_torque) is some(picked) and identical(picked, best)
  }

  best = pick(outcomes, engine_torque) else return :all_too_weak
  if best.excited.is_empty() { :recommended(best) } else { :least_bad(best) }
}

pub fn is_strong_enough(coupling: Coupling, engine_torque: F64) -> Bool {
  coupling.rated_torque >= engine_torque
}

// Of the couplings that are strong enough, returns the one with the widest margin. The first wins a
// tie.
fn pick(outcomes: [Outcome], engine_torque: F64) -> Outcome? {
  claim (result is not none) == outcomes.any(each => each.coupling.rated_torque >= engine_torque)
  claim if result is some(picked) { picked.coupling.rated_torque >= engine_torque }
  claim if result is some(picked) {
    any each in outcomes { identical(each, picked) }
  }

  claim if result is some(picked) {
    every other in outcomes {
      if other.coupling.rated_torque >= engine_torque {
        other.closest.margin <= picked.closest.margin
      }
    }
  }

  candidates = outcomes.filter(each => is_strong_enough(each.coupling, engine_torque))
  candidates.max_by(each => each.closest.margin)
}

// Returns the position of the only one of these couplings that a report could be about. That's the
// strong enough one with the widest margin, or else the strongest. The first wins a tie.
pub fn finalist(couplings: [Coupling], closest: [Approach], engine_torque: F64) -> Size {
  require couplings.size > 0, closest.size == couplings.size
  claim result < couplings.size
  claim every i, other in couplings {
    if other.rated_torque >= engine_torque {
      couplings[result].rated_torque >= engine_torque
        and closest[i].margin <= closest[result].margin
    }
  }

  var best: Size = 0
  for i in 1..couplings.size {
    is_better = if is_strong_enough(couplings[best], engine_torque) {
      is_strong_enough(couplings[i], engine_torque) & (closest[i].margin > closest[best].margin)
    } else {
      couplings[i].rated_torque > couplings[best].rated_torque
    }

    if is_better { best = i }
  }

  best
}
