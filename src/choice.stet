// Which coupling is the pick, and the verdict on it.
//
// The pick is the one coupling of a catalog that the verdict is about, when none is preferred. It's
// recommended, or it's called the least bad, or it's the strongest of those that are all too weak.
import ./catalog { Coupling }
import ./in_full { Outcome }
import ./loads { Share }
import ./resonance { Approach }

pub type Verdict =
  | recommended(Outcome)
  // Even the pick overloads a part, or without pulses, resonates in the working range.
  | least_bad(Outcome)
  | all_too_weak

// A coupling, and the figures that it's compared by. `load` is none if the engine has no pulses.
pub data Candidate { coupling: Coupling, closest: Approach, load: Share? = none }

// The rule for picking. The pick is strong enough if any is. Of those, it has the widest margin of
// any that are judged by margin, or if there are none, the lightest load. If all are too weak, it's
// the strongest. The first always wins a tie.
pub spec fn is_pick(all: [Candidate], engine_torque: F64, at: Int) -> Bool {
  all.get(at) is some(pick) and every i, other in all {
    if not pick.coupling.rated_torque >= engine_torque {
      other.coupling.rated_torque < pick.coupling.rated_torque
        or (other.coupling.rated_torque == pick.coupling.rated_torque and at <= i)
    } else if other.coupling.rated_torque < engine_torque {
      true
    } else if is_judged_by_margin(other) {
      is_judged_by_margin(pick)
        and (other.closest.margin < pick.closest.margin
          or (other.closest.margin == pick.closest.margin and at <= i))
    } else {
      is_judged_by_margin(pick)
        or (pick.load is some(own)
          and other.load is some(rival)
          and (own < rival or (own == rival and at <= i)))
    }
  }
}

// With pulses, that takes a load of at most 100% and a positive margin.
spec fn is_judged_by_margin(each: Candidate) -> Bool {
  if each.load is some(load) { load <= 1.0 and each.closest.margin > 0.0 }
}

// The rule for whether a coupling may be recommended, whether it's the pick or it's preferred.
pub spec fn passes(outcome: Outcome, engine_torque: F64) -> Bool {
  outcome.coupling.rated_torque >= engine_torque and match outcome.load {
    some(load) => load <= 1.0
    none => outcome.excited.is_empty()
  }
}

// Returns the verdict that this coupling would get as the pick.
pub fn decide(outcome: Outcome, engine_torque: F64) -> Verdict {
  claim (result is :recommended(_)) == passes(outcome, engine_torque)
  claim (result is :all_too_weak) == (not outcome.coupling.rated_torque >= engine_torque)
  claim if result is :recommended(named) | :least_bad(named) { identical(named, outcome) }

  if not is_strong_enough(outcome.coupling.rated_torque, engine_torque) { return :all_too_weak }
  is_harmless = if outcome.load is some(load) {
    is_bearable(load)
  } else {
    outcome.excited.is_empty()
  }

  if is_harmless { :recommended(outcome) } else { :least_bad(outcome) }
}

pub fn is_strong_enough(rated_torque: F64, engine_torque: F64) -> Bool {
  rated_torque >= engine_torque
}

// Returns true if a coupling is picked over one that's earlier in the catalog.
pub inline fn beats(later: Candidate, earlier: Candidate, engine_torque: F64) -> Bool {
  standing(later, engine_torque) > standing(earlier, engine_torque)
}

// A coupling's class, and then how it does within that class. Higher is better.
inline fn standing(candidate: Candidate, engine_torque: F64) -> (Int, F64) {
  (rated_torque, margin) = (candidate.coupling.rated_torque, candidate.closest.margin)
  if not is_strong_enough(rated_torque, engine_torque) { return (0, rated_torque) }
  if candidate.load is some(load) and not (is_bearable(load) and margin > 0.0) { return (1, -load) }
  (2, margin)
}

fn is_bearable(load: Share) -> Bool { load <= 1.0 }
