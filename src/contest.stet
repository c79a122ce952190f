// Follows the pick from page to page of a catalog.
import ./catalog { Coupling }
import ./choice { Candidate, Verdict, is_pick, passes }
import ./holzer { roots_rise }
import ./in_full { Outcome }
import ./loads { keeps_load }
import ./preference { Advice }
import ./resonance { is_counted_soundly, is_real, keeps_margin, lists_excited }
import ./survey { Survey }

spec data Position { index: Int }

// Some of a catalog's couplings, in order. Only the pick among them is kept, and the rest are only
// known to proofs.
pub type Contest {
  pub readonly survey: ProofOnly<Survey>,
  pub readonly all: ProofOnly<List<Candidate>>,
  pick_at: ProofOnly<Position>,
  pick_so_far: Candidate?,
  engine_torque: F64,
}
  claim @engine_torque == @survey.driveline.engine.torque
  claim every each in @all { is_real(@survey.driveline, each.coupling, each.closest) }
  claim every each in @all { (each.load is not none) == @survey.has_pulses() }
  claim match @pick_so_far {
    some(pick) =>
      is_pick(@all, @engine_torque, @pick_at.index) and identical(pick, @all[@pick_at.index])
    none => @all.is_empty()
  }

pub spec fn Contest.couplings(self) -> List<Coupling> { @all.map(each => each.coupling) }

pub spec fn Contest.has(self, coupling: Coupling) -> Bool {
  any each in @all { identical(each.coupling, coupling) }
}

pub fn Contest.empty(survey: Survey) -> Contest {
  claim identical(result.survey, survey) and result.all.is_empty()

  Contest {
    survey: proof_only(survey),
    all: proof_only([]),
    pick_at: proof_only(Position { index: 0 }),
    pick_so_far: none,
    engine_torque: survey.driveline.engine.torque,
  }
}

// Adds the coupling that comes next in the catalog.
pub inline fn Contest.enter(edit self, next: Candidate) {
  proved require is_real(@survey.driveline, next.coupling, next.closest)
  proved require (next.load is not none) == @survey.has_pulses()
  claim identical(@survey, old @survey) and identical(@all, old @all + [next])

  if @would_pick(next) {
    (@pick_so_far, @pick_at) = (next, proof_only(Position { index: @all.size }))
  }

  @all = proof_only(@all + [next])
}

// Adds the couplings that come next in the catalog.
pub fn Contest.join(edit self, later: Contest) {
  proved require identical(later.survey, @survey)
  claim identical(@survey, old @survey) and identical(@all, old @all + later.all)

  challenger = later.pick_so_far else return
  if @would_pick(challenger) {
    (@pick_so_far, @pick_at) =
      (challenger, proof_only(Position { index: @all.size + later.pick_at.index }))
  }

  @all = proof_only(@all + later.all)
}

inline fn Contest.would_pick(self, later: Candidate) -> Bool {
  pick = @pick_so_far else return true
  choice.beats(later, pick, @engine_torque)
}

pub fn Contest.is_empty(self) -> Bool { @pick_so_far is none }

pub fn Contest.pick(self) -> read Candidate {
  claim any at, each in @all {
    identical(each, result) and is_pick(@all, @survey.driveline.engine.torque, at)
  }

  @pick_so_far else panic("a catalog isn't empty")
}

// What a verdict tells the reader about the whole catalog.
pub spec fn Contest.bears_out(self, verdict: Verdict) -> Bool {
  engine_torque = @survey.driveline.engine.torque
  match verdict {
    :recommended(pick) => @is_best(pick) and passes(pick, engine_torque)
    :least_bad(pick) => @is_best(pick) and not passes(pick, engine_torque)
    :all_too_weak => every each in @all { each.coupling.rated_torque < engine_torque }
  }
}

spec fn Contest.is_best(self, pick: Outcome) -> Bool {
  @is_sound(pick) and every other in @all {
    if other.coupling.rated_torque >= @survey.driveline.engine.torque { is_no_better(other, pick) }
  }
}

// The coupling is strong enough, is from the catalog, and does as well as its figures say.
spec fn Contest.is_sound(self, pick: Outcome) -> Bool {
  opaque

  driveline = @survey.driveline
  pick.coupling.rated_torque >= driveline.engine.torque
    and @has(pick.coupling)
    and (pick.load is not none) == driveline.engine.has_pulses()
    and (pick.closest.margin > 0.0) == pick.excited.is_empty()
    and if roots_rise() {
      keeps_margin(driveline, pick.coupling, pick.closest.margin)
        and lists_excited(driveline, pick.coupling, pick.excited)
        and if pick.load is some(load) { keeps_load(driveline, pick.coupling, load) }
    }
}

// With pulses, only a coupling that's clear and within the limits can beat a lighter load.
spec fn is_no_better(other: Candidate, pick: Outcome) -> Bool {
  load = pick.load else return other.closest.margin <= pick.closest.margin
  other.load is some(rival)
    and if rival <= 1.0 and other.closest.margin > 0.0 {
      load <= 1.0 and other.closest.margin <= pick.closest.margin
    } else {
      load <= rival or (load <= 1.0 and pick.closest.margin > 0.0)
    }
}

// The pick is solved again in full, so a verdict never rests on the survey's shortcuts for it.
pub fn Contest.verdict(self, survey: Survey) -> Verdict {
  proved require identical(survey, @survey)
  claim @bears_out(result)
  claim if result is :recommended(pick) | :least_bad(pick) {
    identical(pick.coupling, @pick().coupling)
  }

  pick = @pick()
  solved = in_full.outcome(survey.driveline, pick.coupling)
  if solved.closest.margin != pick.closest.margin or solved.load != pick.load {
    panic("the survey's margin and load for its pick are those of solving in full")
  }

  choice.decide(solved, @engine_torque)
}

// What advice tells the reader about the whole catalog.
pub spec fn Contest.supports(self, advice: Advice) -> Bool {
  some(:displaced(usual)) = advice.remark else return @bears_out(advice.verdict)
  @bears_out(:recommended(usual))
    and advice.verdict is :recommended(pick)
    and @is_sound(pick)
    and passes(pick, @survey.driveline.engine.torque)
    and if usual.closest.margin > 0.0 { pick.excited.is_empty() }
}

// A preferred coupling is solved in full too.
pub fn Contest.advice(self, survey: Survey, preferred: Coupling?) -> Advice {
  proved require identical(survey, @survey)
  proved require if preferred is some(wanted) { @has(wanted) }
  claim @supports(result)
  claim match preferred {
    some(wanted) => result.follows_rule(
      @verdict(survey),
      in_full.outcome(survey.driveline, wanted),
      survey.driveline.engine.torque,
    )
    none => identical(result, Advice { verdict: @verdict(survey) })
  }

  // A preference never changes whether a coupling is recommended, which sets the exit code.
  claim (result.verdict is :recommended(_)) == (@verdict(survey) is :recommended(_))

  verdict = @verdict(survey)
  coupling = preferred else return Advice { verdict }
  solved = in_full.outcome(survey.driveline, coupling)
  preference.weigh(verdict, solved, @engine_torque)
}

// The coupling that the last tables are for, unless another is asked for.
pub fn Contest.subject_of(self, advice: Advice) -> Coupling {
  if advice.verdict is :recommended(pick) { pick.coupling } else { @pick().coupling }
}

// Without pulses, whatever modes the survey passed over, no coupling that's strong enough really
// keeps a wider margin than the pick's. And if the pick is only the least bad, each of them really
// resonates.
pub proof fn none_is_really_better(
  contest: Contest,
  verdict: Verdict,
  other: Candidate,
  wider: F64,
) {
  spec driveline = contest.survey.driveline

  require not driveline.engine.has_pulses()
  require contest.bears_out(verdict), any each in contest.all { identical(each, other) }
  require other.coupling.rated_torque >= driveline.engine.torque,
    is_counted_soundly(driveline, other.coupling)

  claim verdict is :recommended(pick) | :least_bad(pick)
    and if wider > pick.closest.margin { not keeps_margin(driveline, other.coupling, wider) }
  claim if verdict is :least_bad(_) { not lists_excited(driveline, other.coupling, []) }

  resonance.limits_margin(driveline, other.coupling, other.closest, wider)
}

// Whatever I prefer, the coupling that a verdict names is rated for my engine.
pub proof fn nothing_is_too_weak(contest: Contest, advice: Advice) {
  require contest.supports(advice)
  claim if advice.verdict is :recommended(pick) | :least_bad(pick) {
    pick.coupling.rated_torque >= contest.survey.driveline.engine.torque
  }
}

// A preference never brings a resonance into a working range that the usual pick keeps clear.
pub proof fn clear_range_stays_clear(contest: Contest, advice: Advice) {
  require contest.supports(advice), roots_rise()
  claim if advice.remark is some(:displaced(usual)) and usual.closest.margin > 0.0 {
    advice.verdict is :recommended(pick)
      and lists_excited(contest.survey.driveline, pick.coupling, [])
  }
}

// With pulses, the coupling that I'm told to fit is rated for my engine, and takes no part over its
// limit in any gear at any checked speed, whatever I prefer.
pub proof fn nothing_is_overloaded(contest: Contest, advice: Advice) {
  spec driveline = contest.survey.driveline

  require contest.supports(advice), driveline.engine.has_pulses(), roots_rise()

  claim if advice.verdict is :recommended(pick) {
    pick.coupling.rated_torque >= driveline.engine.torque
      and keeps_load(driveline, pick.coupling, 1.0)
  }
}
