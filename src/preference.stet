// Lets a preferred coupling take the usual pick's place.
import ./choice { Verdict }
import ./survey { Outcome }

// The verdict that the report gives, and the line that follows it, if there is one.
pub data Advice { verdict: Verdict, remark: Remark? = none }

pub type Remark = displaced(usual: Outcome) | declined(preferred: Text)

// Ten percentage points of load.
const load_allowance = 0.1

// `verdict` is the one that's given when nothing is preferred.
pub fn weigh(verdict: Verdict, preferred: Outcome, engine_torque: F64) -> Advice {
  if verdict is :recommended(usual) {
    if usual.coupling.name == preferred.coupling.name { return Advice { verdict } }

    // However close it comes, it has to be strong enough and within the limits.
    own_verdict = choice.decide(preferred, engine_torque)
    if own_verdict is :recommended(_) and is_close_enough(preferred, usual) {
      return Advice { verdict: own_verdict, remark: :displaced(usual) }
    }
  }

  Advice { verdict, remark: :declined(preferred.coupling.name) }
}

fn is_close_enough(preferred: Outcome, usual: Outcome) -> Bool {
  if usual.closest.margin > 0.0 { return preferred.closest.margin > 0.0 }
  preferred.load is some(load)
    and usual.load is some(lightest)
    and load <= lightest + load_allowance
}
