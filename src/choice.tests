import ./engine { CriticalSpeed }
import ./resonance { Resonance }

fn candidate(name: Str, rated_torque: F64, margin: F64, load: Share? = none) -> Candidate {
  Candidate {
    coupling: Coupling { name, stiffness: 1.0, rated_torque },
    closest: Approach {
      resonance: Resonance { gear: 0, mode: 1 },
      speed: CriticalSpeed { order: 1.0, rpm: 1.0 },
      margin,
    },
    load,
  }
}

// Returns the pick's position, and the verdict on it. The engine's torque is 500.
fn judged(all: [Candidate]) -> (Size, Verdict) {
  var at: Size = 0
  for i, later in all {
    if beats(later, all[at], 500.0) { at = i }
  }

  Candidate { coupling, closest, load } = all[at]
  (at, decide(Outcome { coupling, closest, excited: [], load }, 500.0))
}

// Each row is a name, a rated torque and a margin.
fn without_pulses(rows: [(Str, F64, F64)]) -> List<Candidate> {
  rows.map(((name, rated_torque, margin)) => candidate(name, rated_torque, margin))
}

fn picked_from(rows: [(Str, F64, F64)]) -> Text? {
  if judged(without_pulses(rows)).1 is :recommended(pick) { pick.coupling.name } else { none }
}

test "a weak coupling loses, however wide its margin" {
  expect picked_from([("weak", 499.999, 0.9), ("exact", 500.0, -0.5)]) == "exact"
  expect picked_from([("weak", 499.999, 0.9)]) is none
}

test "the widest margin wins, and the first of a tie" {
  expect picked_from([("a", 900.0, 0.1), ("b", 600.0, 0.2), ("c", 700.0, 0.2)]) == "b"
}

test "if all are too weak, the pick is the first of the strongest" {
  all = without_pulses([("a", 100.0, 0.9), ("b", 300.0, 0.1), ("c", 300.0, 0.2), ("d", 200.0, 0.3)])
  expect judged(all).0 == 1
}

// Each row is a rated torque, a margin and a load.
fn verdict_on(rows: [(F64, F64, Share)]) -> Text {
  (at, verdict) = judged(rows.map(((rated, margin, load)) => candidate("", rated, margin, load)))
  match verdict {
    :recommended(_) => "fit {at}"
    :least_bad(_) => "least bad {at}"
    :all_too_weak => "show {at}"
  }
}

test "with pulses, the widest positive margin wins among those that pass" {
  expect verdict_on([
    (500.0, 0.9, 1.01),
    (499.0, 0.8, 0.1),
    (500.0, -0.1, 0.1),
    (500.0, 0.2, 0.5),
    (500.0, 0.3, 1.0),
    (900.0, 0.3, 0.2),
  ]) == "fit 4"
}

test "if none of those has a positive margin, the lightest load wins" {
  expect verdict_on([(500.0, 0.9, 1.01), (500.0, 0.0, 0.5), (500.0, -0.4, 0.4), (900.0, -0.1, 0.4)])
    == "fit 2"
}

test "a load that's over 100% by any amount doesn't pass" {
  over = Share(1.0 + F64.epsilon())
  expect verdict_on([(500.0, 0.9, 2.0), (499.0, 0.9, 0.1), (500.0, -0.4, over), (500.0, 0.5, over)])
    == "least bad 2"
  expect verdict_on([(300.0, 0.9, 0.1), (400.0, -0.1, 5.0)]) == "show 1"
}
