// Which coupling is the pick, and the verdict on it.
//
// The pick is the one coupling of a catalog that the verdict is about, when none is preferred. It's
// recommended, or it's called the least bad, or it's the strongest of those that are all too weak.
import ./catalog { Coupling }
import ./loads { Share }
import ./resonance { Approach }
import ./survey { Outcome }

pub type Verdict =
  | recommended(Outcome)
  // Even the pick overloads a part, or without pulses, resonates in the working range.
  | least_bad(Outcome)
  | all_too_weak

// `load` is none if the engine has no pulses.
pub data Candidate { coupling: Coupling, closest: Approach, load: Share? = none }

// The rule for picking. The pick is strong enough if any is. Of those, it has the widest margin of
// any that are judged by margin, or if there are none, the lightest load. If all are too weak, it's
// the strongest. The first always wins a tie.
pub spec fn is_pick(all: [Candidate], engine_torque: F64, at: Int) -> Bool {
  all.get(at) is some(pick) and every i, other in all {
    if not pick.coupling.rated_torque >= engine_torque {
      other.coupling.rated_torque < pick.coupling.rated_torque
        or (other.coupling.rated_torque == pick.coupling.rated_torque and at <= i)
    } else if other.coupling.rated_torque < engine_torque {
      true
    } else if is_judged_by_margin(other) {
      is_judged_by_margin(pick)
        and (other.closest.margin < pick.closest.margin
          or (other.closest.margin == pick.closest.margin and at <= i))
    } else {
      is_judged_by_margin(pick)
        or (pick.load is some(own)
          and other.load is some(rival)
          and (own < rival or (own == rival and at <= i)))
    }
  }
}

// With pulses, that takes a load of at most 100% and a positive margin.
spec fn is_judged_by_margin(each: Candidate) -> Bool {
  if each.load is some(load) { load <= 1.0 and each.closest.margin > 0.0 }
}

pub spec fn candidates(
  couplings: [Coupling],
  closest: [Approach],
  loads: [Share],
) -> List<Candidate> {
  require closest.size == couplings.size
  claim result.size == couplings.size
  claim every i, each in result {
    identical(each, Candidate { coupling: couplings[i], closest: closest[i], load: loads.get(i) })
  }

  range_list(0, couplings.size)
    .map(i => Candidate { coupling: couplings[i], closest: closest[i], load: loads.get(i) })
}

// Apart from its rating, the coupling is fit to recommend.
pub spec fn is_fit(outcome: Outcome) -> Bool {
  if outcome.load is some(load) { load <= 1.0 } else { outcome.excited.is_empty() }
}

pub fn decide(pick: Outcome, engine_torque: F64) -> Verdict {
  claim match result {
    :recommended(named) => named.coupling.rated_torque >= engine_torque and is_fit(named)
    :least_bad(named) => named.coupling.rated_torque >= engine_torque and not is_fit(named)
    :all_too_weak => not pick.coupling.rated_torque >= engine_torque
  }

  claim if result is :recommended(named) | :least_bad(named) { identical(named, pick) }

  if not is_strong_enough(pick.coupling.rated_torque, engine_torque) { return :all_too_weak }
  passes = if pick.load is some(load) { is_bearable(load) } else { pick.excited.is_empty() }
  if passes { :recommended(pick) } else { :least_bad(pick) }
}

pub fn is_strong_enough(rated_torque: F64, engine_torque: F64) -> Bool {
  rated_torque >= engine_torque
}

pub const too_weak = "too weak"

// What the report's tables say of a coupling's strength.
pub inline fn rating(rated_torque: F64, engine_torque: F64) -> Str {
  if is_strong_enough(rated_torque, engine_torque) { "ok" } else { too_weak }
}

// Returns the position of the pick among these couplings. `loads` is empty if the engine has no
// pulses.
pub fn find_pick(
  couplings: [Coupling],
  closest: [Approach],
  loads: [Share],
  engine_torque: F64,
) -> Size {
  require couplings.size > 0, closest.size == couplings.size
  claim is_pick(candidates(couplings, closest, loads), engine_torque, result)

  var pick: Size = 0, to_beat = standing(couplings[0], closest[0], loads.get(0), engine_torque)
  for i in 1..couplings.size {
    invariant pick < i
      and identical(
        to_beat,
        standing(couplings[pick], closest[pick], loads.get(pick), engine_torque),
      )
    invariant is_pick(candidates(couplings, closest, loads)[..i], engine_torque, pick)

    next = standing(couplings[i], closest[i], loads.get(i), engine_torque)
    if next > to_beat { (pick, to_beat) = (i, next) }
  }

  pick
}

// Returns true if a coupling is picked over one that's earlier in the catalog.
pub fn beats(later: Candidate, earlier: Candidate, engine_torque: F64) -> Bool {
  standing(later.coupling, later.closest, later.load, engine_torque)
    > standing(earlier.coupling, earlier.closest, earlier.load, engine_torque)
}

// A coupling's class, and then how it does within that class. Higher is better.
inline fn standing(
  coupling: Coupling,
  closest: Approach,
  load: Share?,
  engine_torque: F64,
) -> (Int, F64) {
  if not is_strong_enough(coupling.rated_torque, engine_torque) {
    return (0, coupling.rated_torque)
  }

  if load is some(share) and not (is_bearable(share) and closest.margin > 0.0) {
    return (1, -share)
  }

  (2, closest.margin)
}

fn is_bearable(load: Share) -> Bool { load <= 1.0 }
