// The main things that are proved for the report's reader. Each starts from what adviser.stet
// claims of its advice, or blocks.stet of its text. Nothing here is run.
import ./adviser { bears_out, supports }
import ./checked_speeds { keeps_load_at_checked_speeds }
import ./choice { Candidate, Verdict }
import ./contest { Contest }
import ./excited_lines { must_be_named }
import ./excited_list { has_part }
import ./holzer { roots_rise }
import ./preference { Advice }
import ./ranking { Place }
import ./report { Summary }
import ./resonance { Resonance, is_counted_soundly, keeps_margin, lists_excited }

// Without pulses, whatever modes the survey passed over, no coupling that's strong enough really
// keeps a wider margin than the pick's. And if the pick is only the least bad, each of them really
// resonates.
pub proof fn none_is_really_better(
  contest: Contest,
  verdict: Verdict,
  other: Candidate,
  wider: F64,
) {
  spec driveline = contest.survey.driveline

  require not driveline.engine.has_pulses()
  require bears_out(contest, verdict), any each in contest.all { identical(each, other) }
  require other.coupling.rated_torque >= driveline.engine.torque,
    is_counted_soundly(driveline, other.coupling)

  claim verdict is :recommended(pick) | :least_bad(pick)
    and if wider > pick.closest.margin { not keeps_margin(driveline, other.coupling, wider) }
  claim if verdict is :least_bad(_) { not lists_excited(driveline, other.coupling, []) }

  resonance.limits_margin(driveline, other.coupling, other.closest, wider)
}

// Whatever I prefer, the coupling that a verdict names is rated for my engine.
pub proof fn nothing_is_too_weak(contest: Contest, advice: Advice) {
  require supports(contest, advice)
  claim if advice.verdict is :recommended(named) | :least_bad(named) {
    named.coupling.rated_torque >= contest.survey.driveline.engine.torque
  }
}

// A preference never brings a resonance into a working range that the pick keeps clear.
pub proof fn clear_range_stays_clear(contest: Contest, advice: Advice) {
  require supports(contest, advice), roots_rise()
  claim if advice.remark is some(:displaced(usual)) and usual.closest.margin > 0.0 {
    advice.verdict is :recommended(named)
      and lists_excited(contest.survey.driveline, named.coupling, [])
  }
}

// With pulses, the coupling that I'm told to fit is rated for my engine, and takes no part over its
// limit in any gear at any checked speed, whatever I prefer.
pub proof fn no_checked_speed_overloads(contest: Contest, advice: Advice) {
  spec driveline = contest.survey.driveline

  require supports(contest, advice), driveline.engine.has_pulses(), roots_rise()

  claim if advice.verdict is :recommended(named) {
    named.coupling.rated_torque >= driveline.engine.torque
      and keeps_load_at_checked_speeds(driveline, named.coupling, 1.0)
  }
}

// Once the last block is out, the text names every resonance of every coupling's group, after that
// coupling's own name. That the group's example resonates as the coupling does is only tested.
pub proof fn every_resonance_is_named(
  summary: Summary,
  text: [u8],
  place: Place,
  found: Resonance,
) {
  spec results = summary.ranked.results
  spec driveline = results.contest.survey.driveline

  require summary.has_reached(:finished, text)
  require place.page < results.pages.size, place.row < results.pages[place.page].size

  spec coupling = results.pages[place.page][place.row].coupling
  spec group = results.entries[place.page][place.row].group
  claim results.groups.has(group, coupling)
  claim if must_be_named(driveline, results.groups.examples[group], found) {
    any line in summary.excited.by_group[group] {
      excited_lines.names(line, driveline.gears, found)
        and has_part(text, coupling.name.bytes + line.bytes)
    }
  }

  excited_list.has_every_line(summary.excited, summary.ranked, text, place)
}
