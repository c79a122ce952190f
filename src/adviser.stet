// Gives the advice on a whole catalog: the verdict on its pick, and what becomes of a preference.
import ./catalog { Coupling }
import ./checked_speeds { keeps_load_at_checked_speeds }
import ./choice { Candidate, Verdict, passes }
import ./contest { Contest }
import ./holzer { roots_rise }
import ./in_full { Outcome }
import ./preference { Advice }
import ./resonance { keeps_margin, lists_excited }
import ./survey { Survey }

// A preferred coupling is solved in full, as the pick is.
pub fn advise(contest: Contest, survey: Survey, preferred: Coupling?) -> Advice {
  proved require identical(survey, contest.survey)
  proved require if preferred is some(wanted) { contest.has(wanted) }
  claim supports(contest, result)
  claim match preferred {
    some(wanted) => result.follows_rule(
      verdict_on(contest, survey),
      in_full.outcome(survey.driveline, wanted),
      survey.driveline.engine.torque,
    )
    none => identical(result, Advice { verdict: verdict_on(contest, survey) })
  }

  // A preference never changes whether a coupling is recommended, which sets the exit code.
  claim (result.verdict is :recommended(_)) == (verdict_on(contest, survey) is :recommended(_))

  verdict = verdict_on(contest, survey)
  coupling = preferred else return Advice { verdict }
  solved = in_full.outcome(survey.driveline, coupling)
  preference.weigh(verdict, solved, survey.driveline.engine.torque)
}

// The pick is solved again in full, so a verdict never rests on the survey's shortcuts for it.
pub fn verdict_on(contest: Contest, survey: Survey) -> Verdict {
  proved require identical(survey, contest.survey)
  claim bears_out(contest, result)
  claim if result is :recommended(named) | :least_bad(named) {
    identical(named.coupling, contest.pick().coupling)
  }

  pick = contest.pick()
  solved = in_full.outcome(survey.driveline, pick.coupling)
  if solved.closest.margin != pick.closest.margin or solved.load != pick.load {
    panic("the survey's margin and load for its pick are those of solving in full")
  }

  choice.decide(solved, survey.driveline.engine.torque)
}

// The coupling that the last tables are for, unless another is asked for.
pub fn subject_of(contest: Contest, advice: Advice) -> Coupling {
  if advice.verdict is :recommended(named) { named.coupling } else { contest.pick().coupling }
}

// What advice tells the reader about the whole catalog.
pub spec fn supports(contest: Contest, advice: Advice) -> Bool {
  some(:displaced(usual)) = advice.remark else return bears_out(contest, advice.verdict)
  bears_out(contest, :recommended(usual))
    and advice.verdict is :recommended(preferred)
    and is_sound(contest, preferred)
    and passes(preferred, contest.survey.driveline.engine.torque)
    and if usual.closest.margin > 0.0 { preferred.excited.is_empty() }
}

// What a verdict tells the reader about the whole catalog.
pub spec fn bears_out(contest: Contest, verdict: Verdict) -> Bool {
  engine_torque = contest.survey.driveline.engine.torque
  match verdict {
    :recommended(pick) => is_best(contest, pick) and passes(pick, engine_torque)
    :least_bad(pick) => is_best(contest, pick) and not passes(pick, engine_torque)
    :all_too_weak => every each in contest.all { each.coupling.rated_torque < engine_torque }
  }
}

spec fn is_best(contest: Contest, pick: Outcome) -> Bool {
  engine_torque = contest.survey.driveline.engine.torque
  is_sound(contest, pick) and every other in contest.all {
    if other.coupling.rated_torque >= engine_torque { is_no_better(other, pick) }
  }
}

// The coupling is strong enough, is from the catalog, and does as well as its figures say.
spec fn is_sound(contest: Contest, outcome: Outcome) -> Bool {
  opaque

  driveline = contest.survey.driveline
  outcome.coupling.rated_torque >= driveline.engine.torque
    and contest.has(outcome.coupling)
    and (outcome.load is not none) == driveline.engine.has_pulses()
    and (outcome.closest.margin > 0.0) == outcome.excited.is_empty()
    and if roots_rise() {
      keeps_margin(driveline, outcome.coupling, outcome.closest.margin)
        and lists_excited(driveline, outcome.coupling, outcome.excited)
        and if outcome.load is some(load) {
          keeps_load_at_checked_speeds(driveline, outcome.coupling, load)
        }
    }
}

// With pulses, only a coupling that's clear and within the limits can beat a lighter load.
spec fn is_no_better(other: Candidate, pick: Outcome) -> Bool {
  load = pick.load else return other.closest.margin <= pick.closest.margin
  other.load is some(rival)
    and if rival <= 1.0 and other.closest.margin > 0.0 {
      load <= 1.0 and other.closest.margin <= pick.closest.margin
    } else {
      load <= rival or (load <= 1.0 and pick.closest.margin > 0.0)
    }
}
