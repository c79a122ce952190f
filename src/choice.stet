// Picks a coupling.
import ./catalog { Coupling }
import ./resonance { Approach }
import ./survey { Outcome }

pub type Verdict =
  | recommended(Outcome)
  | least_bad(Outcome)  // Even the best coupling leaves a resonance in the working range.
  | all_too_weak

pub data Candidate { coupling: Coupling, closest: Approach }

// The rule for picking. The pick is strong enough if any is, and none that's strong enough has a
// wider margin. If all are too weak, it's the strongest. Either way the first wins a tie.
pub spec fn is_pick(all: [Candidate], engine_torque: F64, at: Int) -> Bool {
  all.get(at) is some(pick) and every i, other in all {
    if pick.coupling.rated_torque >= engine_torque {
      other.coupling.rated_torque < engine_torque
        or other.closest.margin < pick.closest.margin
        or (other.closest.margin == pick.closest.margin and at <= i)
    } else {
      other.coupling.rated_torque < pick.coupling.rated_torque
        or (other.coupling.rated_torque == pick.coupling.rated_torque and at <= i)
    }
  }
}

pub spec fn candidates(couplings: [Coupling], closest: [Approach]) -> List<Candidate> {
  require closest.size == couplings.size
  claim result.size == couplings.size
  claim every i, each in result {
    identical(each, Candidate { coupling: couplings[i], closest: closest[i] })
  }

  range_list(0, couplings.size).map(i => Candidate { coupling: couplings[i], closest: closest[i] })
}

// `best` is the finalist of the whole catalog.
pub fn decide(best: Outcome, engine_torque: F64) -> Verdict {
  claim match result {
    :recommended(picked) =>
      picked.coupling.rated_torque >= engine_torque and picked.excited.is_empty()
    :least_bad(picked) =>
      picked.coupling.rated_torque >= engine_torque and not picked.excited.is_empty()
    :all_too_weak => not best.coupling.rated_torque >= engine_torque
  }

  claim if result is :recommended(picked) | :least_bad(picked) { identical(picked, best) }

  if not is_strong_enough(best.coupling.rated_torque, engine_torque) { return :all_too_weak }
  if best.excited.is_empty() { :recommended(best) } else { :least_bad(best) }
}

pub fn is_strong_enough(rated_torque: F64, engine_torque: F64) -> Bool {
  rated_torque >= engine_torque
}

pub const too_weak = "too weak"

// What the report's tables say of a coupling's strength.
pub inline fn rating(rated_torque: F64, engine_torque: F64) -> Str {
  if is_strong_enough(rated_torque, engine_torque) { "ok" } else { too_weak }
}

// Returns the position of the only one of these couplings that a report could be about. That's the
// strong enough one with the widest margin, or else the strongest. The first wins a tie.
pub fn finalist(couplings: [Coupling], closest: [Approach], engine_torque: F64) -> Size {
  require couplings.size > 0, closest.size == couplings.size
  claim result < couplings.size
  claim every i, other in couplings {
    if other.rated_torque >= engine_torque {
      couplings[result].rated_torque >= engine_torque
        and closest[i].margin <= closest[result].margin
    }
  }

  claim every i in 0..result {
    if couplings[i].rated_torque >= engine_torque { closest[i].margin < closest[result].margin }
  }

  claim if couplings[result].rated_torque < engine_torque {
    every i, other in couplings {
      other.rated_torque <= couplings[result].rated_torque
        and if i < result { other.rated_torque < couplings[result].rated_torque }
    }
  }

  var best: Size = 0
  for i in 1..couplings.size {
    is_better = if is_strong_enough(couplings[best].rated_torque, engine_torque) {
      is_strong_enough(couplings[i].rated_torque, engine_torque)
        & (closest[i].margin > closest[best].margin)
    } else {
      couplings[i].rated_torque > couplings[best].rated_torque
    }

    if is_better { best = i }
  }

  best
}

// Returns true if a coupling takes the lead from one that's earlier in the catalog.
pub fn beats(later: Candidate, earlier: Candidate, engine_torque: F64) -> Bool {
  finalist([earlier.coupling, later.coupling], [earlier.closest, later.closest], engine_torque) == 1
}
