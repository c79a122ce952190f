// Follows the pick from page to page of a catalog.
import ./catalog { Coupling }
import ./choice { Candidate, candidates, is_pick }
import ./resonance { Approach, is_real }
import ./survey { Survey }

spec data Position { index: Int }

// Some of a catalog's couplings, in order. Only the one that a report could be about is kept, and
// the rest are only known to proofs.
pub type Contest {
  pub readonly survey: ProofOnly<Survey>,
  pub readonly all: ProofOnly<List<Candidate>>,
  leader_at: ProofOnly<Position>,
  pub readonly leader: Candidate?,
  engine_torque: F64,
}
  claim @engine_torque == @survey.driveline.engine.torque
  claim every each in @all { is_real(@survey.driveline, each.coupling, each.closest) }
  claim match @leader {
    some(leader) =>
      is_pick(@all, @engine_torque, @leader_at.index) and identical(leader, @all[@leader_at.index])
    none => @all.is_empty()
  }

pub spec fn Contest.couplings(self) -> List<Coupling> { @all.map(each => each.coupling) }

pub fn Contest.empty(survey: Survey) -> Contest {
  claim identical(result.survey, survey) and result.all.is_empty()

  Contest {
    survey: proof_only(survey),
    all: proof_only([]),
    leader_at: proof_only(Position { index: 0 }),
    leader: none,
    engine_torque: survey.driveline.engine.torque,
  }
}

pub fn Contest.of(survey: Survey, couplings: [Coupling], closest: [Approach]) -> Contest {
  require closest.size == couplings.size
  proved require every i, approach in closest { is_real(survey.driveline, couplings[i], approach) }
  claim identical(result.survey, survey) and identical(result.all, candidates(couplings, closest))

  if couplings.is_empty() { return Contest.empty(survey) }
  engine_torque = survey.driveline.engine.torque
  best = choice.finalist(couplings, closest, engine_torque)
  Contest {
    survey: proof_only(survey),
    all: proof_only(candidates(couplings, closest)),
    leader_at: proof_only(Position { index: best }),
    leader: Candidate { coupling: couplings[best], closest: closest[best] },
    engine_torque,
  }
}

// Adds the couplings that come next in the catalog.
pub fn Contest.join(edit self, later: Contest) {
  proved require identical(later.survey, @survey)
  claim identical(@survey, old @survey) and identical(@all, old @all + later.all)

  challenger = later.leader else return
  if @leader is none
      or (@leader is some(leader) and choice.beats(challenger, leader, @engine_torque)) {
    (@leader, @leader_at) =
      (challenger, proof_only(Position { index: @all.size + later.leader_at.index }))
  }

  @all = proof_only(@all + later.all)
}
