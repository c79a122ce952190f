import random
import ./choice
import ./in_full
import ./plain_survey
import ./samples { odd_driveline, random_catalog, results_of }

test "pages keep what the plain survey finds, and rank and pick as it does" (seed: u32) {
  var rng = random.new(seed)
  driveline = odd_driveline(edit rng)
  var couplings = random_catalog(edit rng, rng.between(1, 6))
  couplings.push(Coupling { ..couplings[0], name: "twin" })
  survey = Survey.new(driveline, 1 << rng.below(10))
  results = results_of(survey, couplings, rng.between(1, 4))
  expected = plain_survey.outcomes(driveline, couplings)
  ranking = results.ranking(driveline.engine)
  expect ranking.count() == couplings.size
  for rank, survey.Outcome { coupling, closest, .. } in expected.sorted_by(
    each => -each.closest.margin
  ) {
    place = ranking.place(rank)
    entry = results.entry(place)
    expect results.names[place.page].at(place.row) == coupling.name.bytes
    expect entry.rated_torque == coupling.rated_torque and entry.rpm == closest.speed.rpm
    expect cause_numbered(driveline, entry.cause)
      == Cause { resonance: closest.resonance, order: closest.speed.order }
  }

  winner = plain_survey.winner(expected, driveline.engine.torque)
  expect results.contest.winner()
    == choice.Candidate { coupling: winner.coupling, closest: winner.closest }
  expect in_full.outcome(driveline, winner.coupling) == winner
  expect results.contest.verdict(survey) == choice.decide(winner, driveline.engine.torque)
}

test "margins that differ only in the bits that a key drops are still ranked" {
  engine = Engine { min_rpm: 1.0, max_rpm: 2.0, torque: 1.0, orders: [1.0] }
  speeds = [3.0, 3.0 + 4e-15, 1.5, 3.0 + 2e-15, 3.0, 1e9]
  entries = speeds.map(rpm => Entry { rated_torque: 1.0, rpm, cause: 0, group: 0 })
  ranking = Results {
    ..Results.new(Survey.new(samples.small_driveline(), 1)),
    entries: [entries, entries[2..3].list(), entries[2..3].list(), entries[..1].list()],
  }.ranking(engine)

  places = List.filled_by(9, rank => (ranking.place(rank).page, ranking.place(rank).row))
  expect places == [(0, 5), (0, 1), (0, 3), (0, 0), (0, 4), (3, 0), (0, 2), (1, 0), (2, 0)]
}
