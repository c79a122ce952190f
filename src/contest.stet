// Follows the pick from page to page of a catalog.
import ./catalog { Coupling }
import ./choice { Candidate, is_pick }
import ./resonance { is_real }
import ./survey { Survey }

spec data Position { index: Int }

// Some of a catalog's couplings, in order. Only the pick among them is kept, and the rest are only
// known to proofs.
pub type Contest {
  pub readonly survey: ProofOnly<Survey>,
  pub readonly all: ProofOnly<List<Candidate>>,
  pick_at: ProofOnly<Position>,
  pick_so_far: Candidate?,
  engine_torque: F64,
}
  claim @engine_torque == @survey.driveline.engine.torque
  claim every each in @all { is_real(@survey.driveline, each.coupling, each.closest) }
  claim every each in @all { (each.load is not none) == @survey.has_pulses() }
  claim match @pick_so_far {
    some(pick) =>
      is_pick(@all, @engine_torque, @pick_at.index) and identical(pick, @all[@pick_at.index])
    none => @all.is_empty()
  }

pub spec fn Contest.couplings(self) -> List<Coupling> { @all.map(each => each.coupling) }

pub spec fn Contest.has(self, coupling: Coupling) -> Bool {
  any each in @all { identical(each.coupling, coupling) }
}

pub fn Contest.empty(survey: Survey) -> Contest {
  claim identical(result.survey, survey) and result.all.is_empty()

  Contest {
    survey: proof_only(survey),
    all: proof_only([]),
    pick_at: proof_only(Position { index: 0 }),
    pick_so_far: none,
    engine_torque: survey.driveline.engine.torque,
  }
}

// Adds the coupling that comes next in the catalog.
pub inline fn Contest.enter(edit self, next: Candidate) {
  proved require is_real(@survey.driveline, next.coupling, next.closest)
  proved require (next.load is not none) == @survey.has_pulses()
  claim identical(@survey, old @survey) and identical(@all, old @all + [next])

  if @would_pick(next) {
    (@pick_so_far, @pick_at) = (next, proof_only(Position { index: @all.size }))
  }

  @all = proof_only(@all + [next])
}

// Adds the couplings that come next in the catalog.
pub fn Contest.join(edit self, later: Contest) {
  proved require identical(later.survey, @survey)
  claim identical(@survey, old @survey) and identical(@all, old @all + later.all)

  challenger = later.pick_so_far else return
  if @would_pick(challenger) {
    (@pick_so_far, @pick_at) =
      (challenger, proof_only(Position { index: @all.size + later.pick_at.index }))
  }

  @all = proof_only(@all + later.all)
}

inline fn Contest.would_pick(self, later: Candidate) -> Bool {
  pick = @pick_so_far else return true
  choice.beats(later, pick, @engine_torque)
}

pub fn Contest.is_empty(self) -> Bool { @pick_so_far is none }

pub fn Contest.pick(self) -> read Candidate {
  claim any at, each in @all {
    identical(each, result) and is_pick(@all, @survey.driveline.engine.torque, at)
  }

  @pick_so_far else panic("a catalog isn't empty")
}
