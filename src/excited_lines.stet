// The lines that name a coupling's resonances in the working range. Each follows the coupling's
// name.
import parallel
import ./catalog { Coupling }
import ./driveline { Driveline, Gear }
import ./holzer { lanes, roots_rise }
import ./resonance { Resonance, has_mode, hertz_of, is_counted_soundly }
import ./survey { Survey }

// The line gives the resonance's mode, and then its gear's name or "every gear".
pub spec fn names(line: [u8], gears: [Gear], found: Resonance) -> Bool {
  opaque

  start = ": mode {found.mode} in "
  gears.get(found.gear) is some(gear)
    and start.is_prefix_of(line)
    and (line == start + "every gear\n"
      or any at in start.size..line.size { has_item(line, gear.name, at) })
}

// The name stands at this place in a list, and isn't just part of a longer one.
spec fn has_item(line: [u8], name: [u8], at: Int) -> Bool {
  appears_at(line, name, at)
    and line.get(at - 1) == ' '
    and line.get(at + name.size) is none | some(',' | '\n')
}

// A working speed excites this resonance of the coupling's, and the bands' two conditions hold.
pub spec fn must_be_named(driveline: Driveline, coupling: Coupling, found: Resonance) -> Bool {
  has_mode(driveline, found)
    and driveline.engine.excites(hertz_of(driveline, coupling, found))
    and roots_rise()
    and is_counted_soundly(driveline, coupling)
}

pub spec fn name_all(lines: [Text], driveline: Driveline, coupling: Coupling) -> Bool {
  every found: Resonance {
    if must_be_named(driveline, coupling, found) {
      any line in lines { names(line, driveline.gears, found) }
    }
  }
}

pub fn for_each(survey: Survey, couplings: [Coupling]) -> List<List<Text>> {
  claim result.size == couplings.size
  claim every i, lines in result { name_all(lines, survey.driveline, couplings[i]) }

  batches = parallel.filled_by(
    couplings.size.ceil_div(lanes),
    b => for_batch(survey, couplings[b * lanes..min((b + 1) * lanes, couplings.size)]),
  )
  var by_coupling = List<List<Text>>()
  for b, batch in take batches {
    invariant by_coupling.size == min(b * lanes, couplings.size)
    invariant every i, lines in by_coupling { name_all(lines, survey.driveline, couplings[i]) }

    by_coupling.append(batch)
  }

  by_coupling
}

fn for_batch(survey: Survey, batch: [Coupling]) -> List<List<Text>> {
  claim result.size == batch.size
  claim every k, lines in result { name_all(lines, survey.driveline, batch[k]) }

  survey.bands.excited(survey.driveline, batch)
    .map(excited => lines_for(survey.driveline.gears, excited))
}

// There's a line for each mode.
fn lines_for(gears: [Gear], excited: [Resonance]) -> List<Text> {
  claim every found in excited {
    if found.gear < gears.size {
      any line in result { names(line, gears, found) }
    }
  }

  by_mode = excited.sorted_by(found => found.mode)
  var lines = List<Text>(), start = 0
  while start < by_mode.size {
    invariant every found in by_mode[..start] {
      if found.gear < gears.size {
        any line in lines { names(line, gears, found) }
      }
    }

    var end = start + 1
    while end < by_mode.size and by_mode[end].mode == by_mode[start].mode { end += 1 }
    lines.push(line_for(gears, by_mode[start..end]))
    start = end
  }

  lines
}

fn line_for(gears: [Gear], same_mode: [Resonance]) -> Text {
  proved require every found in same_mode { found.mode == same_mode[0].mode }
  claim every found in same_mode {
    if found.gear < gears.size { names(result, gears, found) }
  }

  var line = ": mode {same_mode[0].mode} in "
  spec start = line
  if same_mode.size == gears.size { return line + "every gear\n" }

  for i, found in same_mode {
    invariant start.is_prefix_of(line) and (i > 0 or line == start)
    invariant every done in same_mode[..i] {
      done.gear < gears.size
        and any at in start.size..line.size + 1 { has_item(line, gears[done.gear].name, at) }
    }

    if i > 0 { line.add(", ") }
    line.add(gears[found.gear].name)
  }

  line.push('\n')
  line
}
