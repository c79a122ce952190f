// Lets a preferred coupling take the pick's place.
import ./choice { Verdict, passes }
import ./in_full { Outcome }

// The verdict that the report gives, and the line that follows it, if there is one.
pub data Advice { verdict: Verdict, remark: Remark? = none }

// `usual` is the pick, which is what would have been recommended without the preference.
pub type Remark = displaced(usual: Outcome) | declined(preferred: Text)

// Ten percentage points of load.
const load_allowance = 0.1

// The rule for preferring. `verdict` is the one that's given when nothing is preferred.
pub spec fn Advice.follows_rule(
  self,
  verdict: Verdict,
  preferred: Outcome,
  engine_torque: F64,
) -> Bool {
  identical(self, match verdict {
    :recommended(usual) if usual.coupling.name == preferred.coupling.name => Advice { verdict }
    :recommended(usual) if may_replace(preferred, usual, engine_torque) => Advice {
      verdict: :recommended(preferred),
      remark: :displaced(usual),
    }
    else => Advice { verdict, remark: :declined(preferred.coupling.name) }
  })
}

spec fn may_replace(preferred: Outcome, usual: Outcome, engine_torque: F64) -> Bool {
  passes(preferred, engine_torque)
    and if usual.closest.margin > 0.0 {
      preferred.closest.margin > 0.0
    } else {
      preferred.load is some(own) and usual.load is some(rival) and own <= rival + 0.1
    }
}

pub fn weigh(verdict: Verdict, preferred: Outcome, engine_torque: F64) -> Advice {
  claim result.follows_rule(verdict, preferred, engine_torque)

  if verdict is :recommended(usual) {
    if usual.coupling.name == preferred.coupling.name { return Advice { verdict } }

    // However close it comes, it has to pass.
    own_verdict = choice.decide(preferred, engine_torque)
    if own_verdict is :recommended(_) and is_close_enough(preferred, usual) {
      return Advice { verdict: own_verdict, remark: :displaced(usual) }
    }
  }

  Advice { verdict, remark: :declined(preferred.coupling.name) }
}

fn is_close_enough(preferred: Outcome, usual: Outcome) -> Bool {
  if usual.closest.margin > 0.0 { return preferred.closest.margin > 0.0 }
  preferred.load is some(load)
    and usual.load is some(lightest)
    and load <= lightest + load_allowance
}
