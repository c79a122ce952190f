import ./engine { CriticalSpeed }
import ./resonance { Resonance }

// Each candidate is a name, a rated torque and a margin.
fn columns_of(candidates: [(Str, F64, F64)]) -> (List<Coupling>, List<Approach>) {
  couplings =
    candidates.map(((name, rated_torque, _)) => Coupling { name, stiffness: 1.0, rated_torque })
  approaches = candidates.map(((_, _, margin)) => Approach {
    resonance: Resonance { gear: 0, mode: 1 },
    speed: CriticalSpeed { order: 1.0, rpm: 1.0 },
    margin,
  })

  (couplings, approaches)
}

// The engine's torque is 500.
fn picked_from(candidates: [(Str, F64, F64)]) -> Text? {
  (couplings, approaches) = columns_of(candidates)
  best = finalist(couplings, approaches, 500.0)
  outcome = Outcome { coupling: couplings[best], closest: approaches[best], excited: [] }
  if decide(outcome, 500.0) is :recommended(picked) { picked.coupling.name } else { none }
}

test "a weak coupling loses, however wide its margin" {
  expect picked_from([("weak", 499.999, 0.9), ("exact", 500.0, -0.5)]) == "exact"
  expect picked_from([("weak", 499.999, 0.9)]) is none
}

test "the widest margin wins, and the first of a tie" {
  expect picked_from([("a", 900.0, 0.1), ("b", 600.0, 0.2), ("c", 700.0, 0.2)]) == "b"
}

test "if all are too weak, the finalist is the first of the strongest" {
  (couplings, approaches) =
    columns_of([("a", 100.0, 0.9), ("b", 300.0, 0.1), ("c", 300.0, 0.2), ("d", 200.0, 0.3)])
  expect finalist(couplings, approaches, 500.0) == 1
}
