import ./engine { CriticalSpeed }
import ./resonance { Resonance }

// Each candidate is a name, a rated torque and a margin.
fn columns_of(candidates: [(Str, F64, F64)]) -> (List<Coupling>, List<Approach>) {
  couplings =
    candidates.map(((name, rated_torque, _)) => Coupling { name, stiffness: 1.0, rated_torque })
  approaches = candidates.map(((_, _, margin)) => Approach {
    resonance: Resonance { gear: 0, mode: 1 },
    speed: CriticalSpeed { order: 1.0, rpm: 1.0 },
    margin,
  })

  (couplings, approaches)
}

// The engine's torque is 500.
fn picked_from(candidates: [(Str, F64, F64)]) -> Text? {
  (couplings, approaches) = columns_of(candidates)
  at = find_pick(couplings, approaches, [], 500.0)
  outcome = Outcome { coupling: couplings[at], closest: approaches[at], excited: [] }
  if decide(outcome, 500.0) is :recommended(picked) { picked.coupling.name } else { none }
}

test "a weak coupling loses, however wide its margin" {
  expect picked_from([("weak", 499.999, 0.9), ("exact", 500.0, -0.5)]) == "exact"
  expect picked_from([("weak", 499.999, 0.9)]) is none
}

test "the widest margin wins, and the first of a tie" {
  expect picked_from([("a", 900.0, 0.1), ("b", 600.0, 0.2), ("c", 700.0, 0.2)]) == "b"
}

test "if all are too weak, the pick is the first of the strongest" {
  (couplings, approaches) =
    columns_of([("a", 100.0, 0.9), ("b", 300.0, 0.1), ("c", 300.0, 0.2), ("d", 200.0, 0.3)])
  expect find_pick(couplings, approaches, [], 500.0) == 1
}

// Each candidate is a rated torque, a margin and a load. The engine's torque is 500.
fn verdict_on(candidates: [(F64, F64, Share)]) -> Text {
  (couplings, approaches) = columns_of(candidates.map(((rated, margin, _)) => ("", rated, margin)))
  loads = candidates.map(each => each.2)
  at = find_pick(couplings, approaches, loads, 500.0)
  outcome = Outcome {
    coupling: couplings[at],
    closest: approaches[at],
    excited: [],
    load: loads[at],
  }

  match decide(outcome, 500.0) {
    :recommended(_) => "fit {at}"
    :least_bad(_) => "least bad {at}"
    :all_too_weak => "show {at}"
  }
}

test "with pulses, the widest positive margin wins among those that pass" {
  expect verdict_on([
    (500.0, 0.9, 1.01),
    (499.0, 0.8, 0.1),
    (500.0, -0.1, 0.1),
    (500.0, 0.2, 0.5),
    (500.0, 0.3, 1.0),
    (900.0, 0.3, 0.2),
  ]) == "fit 4"
}

test "if none of those has a positive margin, the lightest load wins" {
  expect verdict_on([(500.0, 0.9, 1.01), (500.0, 0.0, 0.5), (500.0, -0.4, 0.4), (900.0, -0.1, 0.4)])
    == "fit 2"
}

test "a load that's over 100% by any amount doesn't pass" {
  over = Share(1.0 + F64.epsilon())
  expect verdict_on([(500.0, 0.9, 2.0), (499.0, 0.9, 0.1), (500.0, -0.4, over), (500.0, 0.5, over)])
    == "least bad 2"
  expect verdict_on([(300.0, 0.9, 0.1), (400.0, -0.1, 5.0)]) == "show 1"
}
