// Tries every coupling in every gear.
import parallel
import ./catalog { Coupling }
import ./driveline { Driveline }
import ./engine { CriticalSpeed, Engine }
import ./holzer { Spectrum }

// A task has enough couplings to fill the lanes, whatever the number of modes.
const couplings_per_task = holzer.lanes

// `gear` is a position among the driveline's gears, and modes count from 1.
pub data Resonance { gear: Size, mode: Int }

pub type Margin = F64 where it.is_finite()

// How near one critical speed comes to the working range.
pub data Approach { resonance: Resonance, speed: CriticalSpeed, margin: Margin }

// How a coupling does over all the gears. `excited` has the resonances that working speeds excite.
// It can be long, so an outcome's copies share it.
pub data Outcome { coupling: Coupling, closest: Approach, excited: Frozen<List<Resonance>> }

// Returns an outcome for each coupling, in the same order.
pub fn outcomes(driveline: Driveline, couplings: [Coupling]) -> List<Outcome> {
  groups = couplings.chunks(couplings_per_task).list()
  parallel.map(groups, group => group_outcomes(driveline, group)).flat_map(group => group)
}

fn group_outcomes(driveline: Driveline, couplings: [Coupling]) -> List<Outcome> {
  // Of the modes that are too high to be excited, only the first can set a margin.
  ceiling = driveline.engine.top_hertz()
  by_gear =
    parallel.map(driveline.gears, gear => holzer.spectra_up_to(gear.chain, couplings, ceiling))
  List.filled_by(couplings.size, i => {
    spectra = by_gear.map(in_gear => in_gear[i])
    Outcome {
      coupling: couplings[i],
      closest: closest_approach(driveline.engine, spectra),
      excited: Frozen.of(excited_resonances(driveline.engine, spectra)),
    }
  })
}

// `spectra` has one coupling's frequencies in each gear.
fn closest_approach(engine: Engine, spectra: [Spectrum]) -> Approach {
  claim result.margin == engine.margin_at(result.speed.rpm)
  claim every spectrum in spectra {
    every hertz in spectrum {
      every order in engine.orders { result.margin <= engine.margin_at(60.0 * hertz / order) }
    }
  }

  narrowest(List.filled_by(spectra.size, gear => closest_in_gear(engine, gear, spectra[gear])))
}

fn closest_in_gear(engine: Engine, gear: Size, spectrum: Spectrum) -> Approach {
  narrowest(
    List.filled_by(
      spectrum.size,
      i => closest_order(engine, Resonance { gear, mode: i + 1 }, spectrum[i]),
    )
  )
}

fn closest_order(engine: Engine, resonance: Resonance, hertz: F64) -> Approach {
  narrowest(engine.critical_speeds(hertz)
    .map(speed => Approach { resonance, speed, margin: engine.margin_at(speed.rpm) }))
}

fn narrowest(approaches: [Approach]) -> Approach {
  approaches.min_by(each => each.margin) else panic("there's always a gear, a mode and an order")
}

fn excited_resonances(engine: Engine, spectra: [Spectrum]) -> List<Resonance> {
  claim every gear, spectrum in spectra {
    every i, hertz in spectrum {
      if engine.excites(hertz) { result.has(Resonance { gear, mode: i + 1 }) }
    }
  }

  claim every found in result {
    found.gear < spectra.size
      and 1 <= found.mode <= spectra[found.gear].size
      and engine.excites(spectra[found.gear][found.mode - 1])
  }

  var excited = List<Resonance>()
  for gear, spectrum in spectra {
    for i, hertz in spectrum {
      if engine.excites(hertz) { excited.push(Resonance { gear, mode: i + 1 }) }
    }
  }

  excited
}
