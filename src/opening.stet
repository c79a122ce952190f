// The report's first lines: what the engine does, and the advice in words.
import ./choice { Verdict }
import ./digits { percent }
import ./driveline { Driveline }
import ./in_full { Outcome }
import ./preference { Advice, Remark }

pub fn text(driveline: Driveline, advice: Advice) -> Text {
  engine = driveline.engine
  "The engine works from {engine.min_rpm} to {engine.max_rpm} rpm, with {engine.torque} N m.\n"
    + verdict_text(advice.verdict)
    + remark_text(advice.remark)
    + unchecked_text(driveline)
}

fn verdict_text(verdict: Verdict) -> Text {
  match verdict {
    :recommended(outcome) => "Recommended: {outcome_text(outcome)}.\n"
    :least_bad(outcome) => {
      aim = if outcome.load is none {
        "keeps every resonance out of that range"
      } else {
        "stays within the vibratory limits"
      }

      "No coupling that's strong enough {aim}.\nLeast bad: {outcome_text(outcome)}.\n"
    }
    :all_too_weak => "No coupling in the catalog is rated for that torque.\n"
  }
}

fn remark_text(remark: Remark?) -> Text {
  match remark {
    some(:displaced(usual)) => "Without --prefer: {outcome_text(usual)}.\n"
    some(:declined(name)) => "{name} was preferred, but isn't recommended.\n"
    none => ""
  }
}

fn unchecked_text(driveline: Driveline) -> Str {
  if driveline.engine.has_pulses() or not driveline.has_shaft_limits() { return "" }
  "The shafts' vibratory limits weren't checked, because the engine has no pulses.\n"
}

fn outcome_text(outcome: Outcome) -> Text {
  load = outcome.load.map(share => "a load of {percent(share)} and ") else ""
  "{outcome.coupling.name}, with {load}a margin of {percent(outcome.closest.margin)}"
}
