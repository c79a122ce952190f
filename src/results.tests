import random
import ./adviser
import ./choice
import ./in_full { Outcome }
import ./plain_survey
import ./samples {
  damped_catalog, extreme_coupling, odd_driveline, pulsing_driveline, random_catalog, results_of,
}

test "pages keep what the plain survey finds, and rank and pick as it does" (seed: u32) {
  var rng = random.new(seed)
  driveline = odd_driveline(edit rng)
  var couplings = random_catalog(edit rng, rng.between(1, 6))
  couplings.push(Coupling { ..couplings[0], name: "twin" })
  couplings.push(Coupling { ..extreme_coupling(edit rng), rated_torque: 500.0 })
  survey = Survey.new(driveline, 1 << rng.below(10))
  results = results_of(survey, couplings, rng.between(1, 4))
  expected = plain_survey.outcomes(driveline, couplings)
  ranked = ranking.Ranking.of(results.entries, driveline.engine)
  expect ranked.count() == couplings.size
  for rank, Outcome { coupling, closest, .. } in expected.sorted_by(each => -each.closest.margin) {
    place = ranked.place(rank)
    entry = results.entry(place)
    expect results.names[place.page].at(place.row) == coupling.name.bytes
    expect entry.rated_torque == coupling.rated_torque and entry.rpm == closest.speed.rpm
    expect cause_numbered(driveline, entry.cause)
      == Cause { resonance: closest.resonance, order: closest.speed.order }
  }

  pick = plain_survey.pick(expected, driveline.engine.torque)
  expect results.contest.pick()
    == choice.Candidate { coupling: pick.coupling, closest: pick.closest }
  expect in_full.outcome(driveline, pick.coupling) == pick
  expect adviser.verdict_on(results.contest, survey) == choice.decide(pick, driveline.engine.torque)
}

test "each coupling keeps its own load, whichever page and batch it's in" {
  var rng = random.new(1)
  (driveline, couplings) = (pulsing_driveline(edit rng), damped_catalog(edit rng, 50))
  results = results_of(Survey.new(driveline, 50), couplings, 40)
  expect results.loads.flat_map(page => page)
    == couplings.map(coupling => loads.for_each_coupling(driveline, [coupling])[0])
}

test "with pulses, the verdict is the plain survey's, wherever the pages end" (seed: u32) {
  var rng = random.new(seed)
  driveline = pulsing_driveline(edit rng)
  var couplings = damped_catalog(edit rng, rng.between(1, 3))
  couplings.push(Coupling { ..couplings[0], name: "twin" })
  survey = Survey.new(driveline, 100)
  contest = results_of(survey, couplings, rng.between(1, 4)).contest
  pick = plain_survey.pick(plain_survey.outcomes(driveline, couplings), 500.0)
  expect contest.pick().coupling == pick.coupling
  expect (adviser.verdict_on(contest, survey) is :recommended(_))
    == (pick.coupling.rated_torque >= 500.0 and pick.load is some(load) and load <= 1.0)
}
