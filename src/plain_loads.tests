// The plain way to find loads, which tries one gear and one speed at a time with the plain solver.
import ./catalog { Coupling }
import ./chain { Chain }
import ./driveline { Driveline }
import ./engine { Engine }
import ./loads { Load }
import ./peak { Peak }
import ./plain_vibration

// Returns each part's largest torque at any working speed in any gear, from the engine to the
// wheels.
pub fn worst_by_part(driveline: Driveline, coupling: Coupling) -> List<Peak> {
  var all = List<Peak>()
  for g, gear in driveline.gears {
    chain = gear.chain.closed_by(coupling)
    speeds = fine_speeds(chain, driveline.engine)
    torques = speeds.map(rpm => plain_vibration.torques(chain, driveline.engine, rpm))
    for part, shaft in chain.shafts {
      for i, rpm in speeds {
        (before, after) = (max(i - 1, 0), min(i + 1, speeds.size - 1))
        torque = torques[i][part]
        if torque < max(torques[before][part], torques[after][part]) { continue }

        peak = Peak { gear: g, part, limit: shaft.vibratory_limit, rpm, torque }
        all += [peak, climbed(chain, driveline.engine, peak, speeds[before], speeds[after])]
      }
    }
  }

  parts = driveline.gears.map(gear => gear.chain.mode_count()).max() else 0
  List.filled_by(parts, part => {
    all.filter(peak => peak.part == part).max_by(peak => peak.torque) else panic("a gear has it")
  })
}

// No resonance is narrower than the least loss factor, as a share of its speed, so each gets at
// least four of these.
fn fine_speeds(chain: Chain, engine: Engine) -> List<F64> {
  least = chain.shafts.map(shaft => shaft.loss_factor).min() else panic("there's a coupling")
  var speeds = List<F64>(), rpm: F64 = engine.min_rpm
  while rpm < engine.max_rpm {
    speeds.push(rpm)
    rpm *= 1.0 + min(least / 4.0, 0.01)
  }

  speeds.push(engine.max_rpm)
  speeds
}

// Closes in on the top that's between two speeds, with steps to either side that keep halving.
fn climbed(chain: Chain, engine: Engine, start: Peak, from: F64, to: F64) -> Peak {
  var top = start, step = (to - from) / 2.0
  while step > 1e-10 * to {
    for rpm in [top.rpm - step, top.rpm + step] {
      if not from <= rpm <= to { continue }
      torque = plain_vibration.torques(chain, engine, rpm)[top.part]
      if torque > top.torque { top = Peak { ..top, rpm, torque } }
    }

    step /= 2.0
  }

  top
}

pub fn heaviest(by_part: [Peak]) -> Load {
  var limited = List<Load>()
  for peak in by_part {
    if peak.limit is some(limit) { limited.push(Load { peak, share: peak.torque / limit }) }
  }

  limited.max_by(load => load.share) else panic("the coupling has a limit")
}
