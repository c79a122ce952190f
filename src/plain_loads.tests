// The plain way to find loads, which tries one gear and one speed at a time with the plain solver.
import ./catalog { Coupling }
import ./driveline { Driveline }
import ./engine { Engine }
import ./loads { Load, Peak }
import ./plain
import ./plain_vibration

// Returns each part's largest torque over all gears, from the engine to the wheels.
pub fn worst_by_part(driveline: Driveline, coupling: Coupling) -> List<Peak> {
  var all = List<Peak>()
  for g, gear in driveline.gears {
    chain = gear.chain.closed_by(coupling)
    for rpm in speeds(driveline.engine, plain.modes(chain).map(mode => mode.hertz)) {
      for part, torque in plain_vibration.torques(chain, driveline.engine, rpm) {
        all.push(Peak { gear: g, part, limit: chain.shafts[part].vibratory_limit, rpm, torque })
      }
    }
  }

  parts = driveline.gears.map(gear => gear.chain.mode_count()).max() else 0
  List.filled_by(parts, part => {
    all.filter(peak => peak.part == part).max_by(peak => peak.torque) else panic("a gear has it")
  })
}

fn speeds(engine: Engine, modes: [F64]) -> List<F64> {
  Engine { min_rpm, max_rpm, orders, .. } = engine
  even = List.filled_by(101, i => (F64(100 - i) * min_rpm + F64(i) * max_rpm) / 100.0)
  critical = modes.flat_map(hertz => orders.map(order => hertz / order * 60.0))
  (even + critical.filter(rpm => min_rpm <= rpm <= max_rpm)).sorted_by(rpm => rpm)
}

pub fn heaviest(by_part: [Peak]) -> Load {
  var limited = List<Load>()
  for peak in by_part {
    if peak.limit is some(limit) { limited.push(Load { peak, share: peak.torque / limit }) }
  }

  limited.max_by(load => load.share) else panic("the coupling has a limit")
}
