// The plain report, which builds every table whole from the plain survey.
import unicode { Align }
import ./catalog { Coupling }
import ./choice { Verdict }
import ./driveline { Driveline, Gear }
import ./engine { Engine }
import ./holzer
import ./in_full { Outcome }
import ./plain_loads
import ./plain_shape
import ./plain_survey
import ./resonance { Approach }

pub fn text(driveline: Driveline, couplings: [Coupling], preferred: Coupling? = none) -> Text {
  outcomes = plain_survey.outcomes(driveline, couplings)
  pick = plain_survey.pick(outcomes, driveline.engine.torque)
  verdict = choice.decide(pick, driveline.engine.torque)
  var advice = verdict_text(verdict), shown = pick.coupling
  if preferred is some(stocked) and not (verdict is :recommended(_) and stocked == pick.coupling) {
    close = plain_survey.close_enough(outcomes, pick, driveline.engine.torque)
    if verdict is :recommended(_)
        and close.first_where(each => each.coupling == stocked) is some(own) {
      advice =
        verdict_text(:recommended(own)) + "Without --prefer" + advice.trim_prefix("Recommended")
      shown = stocked
    } else {
      advice.add("{stocked.name} was preferred, but isn't recommended.\n")
    }
  }

  shafts =
    driveline.gears.flat_map(gear => gear.chain.engine_side.shafts + gear.chain.wheel_side.shafts)
  if driveline.engine.pulses.is_empty() and shafts.any(shaft => shaft.vibratory_limit is not none) {
    advice.add("The shafts' vibratory limits weren't checked, because the engine has no pulses.\n")
  }

  "{summary(driveline, outcomes, advice)}\n{resonance_table(driveline, shown)}"
    + if driveline.engine.has_pulses() { "\n" + torque_table(driveline, shown) } else { "" }
}

// Gives the verdict, compares the couplings, and names each resonance in the working range.
fn summary(driveline: Driveline, outcomes: [Outcome], advice: Str) -> Text {
  engine = driveline.engine
  ranked = outcomes.sorted_by(outcome => -outcome.closest.margin)
  [
    "The engine works from {engine.min_rpm} to {engine.max_rpm} rpm, with {engine.torque} N m.\n"
      + advice,
    coupling_table(driveline, ranked)
      + if engine.has_pulses() { "\n" + load_table(driveline, outcomes) } else { "" },
    excited_list(driveline.gears, ranked),
  ].join("\n")
}

fn verdict_text(verdict: Verdict) -> Text {
  match verdict {
    :recommended(Outcome { coupling, closest, load: some(load), .. }) =>
      "Recommended: {coupling.name}, with a load of {percent(load, 1)} "
        + "and a margin of {percent(closest.margin, 1)}.\n"
    :least_bad(Outcome { coupling, closest, load: some(load), .. }) =>
      "No coupling that's strong enough stays within the vibratory limits.\n"
        + "Least bad: {coupling.name}, with a load of {percent(load, 1)} "
        + "and a margin of {percent(closest.margin, 1)}.\n"
    :recommended(best) =>
      "Recommended: {best.coupling.name}, with a margin of {percent(best.closest.margin, 1)}.\n"
    :least_bad(best) =>
      "No coupling that's strong enough keeps every resonance out of that range.\n"
        + "Least bad: {best.coupling.name}, with a margin of {percent(best.closest.margin, 1)}.\n"
    :all_too_weak => "No coupling in the catalog is rated for that torque.\n"
  }
}

fn coupling_table(driveline: Driveline, ranked: [Outcome]) -> Text {
  var rows: List<List<Text>> = [["coupling", "N m", "rating", "margin", "set by"]]
  for Outcome { coupling, closest, .. } in ranked {
    rating = if coupling.rated_torque >= driveline.engine.torque { "ok" } else { "too weak" }

    cause = approach_text(driveline.gears, closest)
    rows.push([coupling.name, "{coupling.rated_torque}", rating, percent(closest.margin, 1), cause])
  }

  "Couplings, widest margin first:\n" + unicode.format_table(rows, [:left, :right, :left, :right])
}

fn load_table(driveline: Driveline, outcomes: [Outcome]) -> Text {
  var rows: List<List<Text>> = [["coupling", "rating", "load", "set by"]]
  for Outcome { coupling, .. } in outcomes.sorted_by(outcome => outcome.load else 0.0) {
    rating = if coupling.rated_torque >= driveline.engine.torque { "ok" } else { "too weak" }
    load = plain_loads.heaviest(plain_loads.worst_by_part(driveline, coupling))
    (peak, gear) = (load.peak, driveline.gears[load.peak.gear])
    part = gear.chain.closed_by(coupling).shafts[peak.part].name
    cause = "{part} in {gear.name}, {peak.torque.to_fixed(0)} N m at {peak.rpm.to_fixed(0)} rpm"
    rows.push([coupling.name, rating, percent(load.share, 1), cause])
  }

  "Loads, lightest first:\n" + unicode.format_table(rows, [:left, :left, :right])
}

fn torque_table(driveline: Driveline, coupling: Coupling) -> Text {
  var rows: List<List<Text>> = [["part", "N m", "limit", "load", "worst in"]]
  for peak in plain_loads.worst_by_part(driveline, coupling) {
    gear = driveline.gears[peak.gear]
    part = gear.chain.closed_by(coupling).shafts[peak.part].name
    var row: List<Text> = [
      part,
      peak.torque.to_fixed(0),
      "-",
      "-",
      "{gear.name} at {peak.rpm.to_fixed(0)} rpm",
    ]
    if peak.limit is some(limit) {
      (row[2], row[3]) = ("{limit}", percent(peak.torque / limit, 1))
    }

    rows.push(row)
  }

  "Vibratory torque with {coupling.name}:\n"
    + unicode.format_table(rows, [:left, :right, :right, :right])
}

fn approach_text(gears: [Gear], approach: Approach) -> Text {
  speed = approach.speed
  gear = gears[approach.resonance.gear].name
  "mode {approach.resonance.mode} in {gear}, order {speed.order} at {speed.rpm.to_fixed(0)} rpm"
}

fn excited_list(gears: [Gear], ranked: [Outcome]) -> Text {
  var lines = ""
  for Outcome { coupling, excited, .. } in ranked {
    by_mode = excited.sorted_by(found => found.mode)
    for same_mode in by_mode.chunks_by(found => found.mode) {
      names = if same_mode.size == gears.size {
        "every gear"
      } else {
        same_mode.map(found => gears[found.gear].name).join(", ")
      }

      lines.add("{coupling.name}: mode {same_mode[0].mode} in {names}\n")
    }
  }

  "Resonances inside the working range:\n{if lines.is_empty() { "none\n" } else { lines }}"
}

// Lists every resonance in every gear, with one coupling fitted.
fn resonance_table(driveline: Driveline, coupling: Coupling) -> Text {
  engine = driveline.engine
  orders = engine.orders.map(order => "order {order}")
  var rows: List<List<Text>> = [["gear", "mode", "Hz"] + orders + ["twists most"]]
  by_gear = driveline.gears.map(gear => gear_rows(engine, gear, coupling))
  for in_gear in take by_gear { rows.append(in_gear) }

  alignments = [Align.left] + List.filled(2 + orders.size, Align.right)
  "Resonances with {coupling.name}, and the rpm that excites each (* is a working speed):\n"
    + unicode.format_table(rows, alignments)
}

fn gear_rows(engine: Engine, gear: Gear, coupling: Coupling) -> List<List<Text>> {
  chain = gear.chain.closed_by(coupling)
  spectrum = holzer.spectra(gear.chain, [coupling])[0]
  List.filled_by(spectrum.size, i => {
    hertz = spectrum[i]
    speeds = engine.critical_speeds(hertz).map(speed => marked_speed(engine, speed.rpm))
    twisted = plain_shape.most_twisted(chain, hertz)
    [gear.name, "{i + 1}", hertz.to_fixed(3)]
      + speeds
      + ["{twisted.shaft} ({percent(twisted.share, 0)})"]
  })
}

fn marked_speed(engine: Engine, rpm: F64) -> Text {
  mark = if engine.works_at(rpm) { "*" } else { "" }
  "{mark}{rpm.to_fixed(0)}"
}

fn percent(fraction: F64, places: u8) -> Text { "{(100.0 * fraction).to_fixed(places)}%" }
