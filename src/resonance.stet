// What one coupling's frequencies mean for the engine: which are excited, and which comes closest.
//
// These need the frequencies solved, so ladder.stet and bands.stet get the same answers another
// way.
import ./catalog { Coupling }
import ./driveline { Driveline }
import ./engine { CriticalSpeed, Engine }
import ./holzer { Spectrum, counts_rise, fitting }

// `gear` is a position among the driveline's gears, and modes count from 1.
pub data Resonance { gear: Size, mode: Int }

pub type Margin = F64 where it.is_finite()

// How near one critical speed comes to the working range.
pub data Approach { resonance: Resonance, speed: CriticalSpeed, margin: Margin }

pub spec fn has_mode(driveline: Driveline, resonance: Resonance) -> Bool {
  driveline.gears.get(resonance.gear) is some(gear)
    and 1 <= resonance.mode <= gear.chain.mode_count()
}

// The frequency that bisection finds for a resonance, whether or not the program solves for it.
pub spec fn hertz_of(driveline: Driveline, coupling: Coupling, resonance: Resonance) -> F64 {
  gear = driveline.gears.get(resonance.gear) else return 0.0
  holzer.mode_hertz(gear.chain, fitting(coupling), resonance.mode)
}

// In every gear, the coupling meets the condition that `holzer.counts_rise` states.
pub spec fn is_counted_soundly(driveline: Driveline, coupling: Coupling) -> Bool {
  every gear in driveline.gears { counts_rise(gear.chain, fitting(coupling)) }
}

// The approach is that of one of the coupling's own resonances, at one of the engine's orders.
pub spec fn is_real(driveline: Driveline, coupling: Coupling, approach: Approach) -> Bool {
  Approach { resonance, speed, margin } = approach
  has_mode(driveline, resonance)
    and driveline.engine.has_order(speed.order)
    and margin == driveline.engine.margin_at(speed.rpm)
    and if is_counted_soundly(driveline, coupling) {
      identical(speed.rpm, 60.0 * hertz_of(driveline, coupling, resonance) / speed.order)
    }
}

// No resonance of the coupling's, in any gear and at any order, has a narrower margin than this.
pub spec fn keeps_margin(driveline: Driveline, coupling: Coupling, margin: F64) -> Bool {
  every resonance: Resonance {
    every order in driveline.engine.orders {
      if has_mode(driveline, resonance) {
        margin
          <= driveline.engine.margin_at(60.0 * hertz_of(driveline, coupling, resonance) / order)
      }
    }
  }
}

// The list has each of the coupling's resonances that a working speed excites, and no others.
pub spec fn lists_excited(driveline: Driveline, coupling: Coupling, list: [Resonance]) -> Bool {
  every resonance: Resonance {
    list.has(resonance)
      == (has_mode(driveline, resonance)
        and driveline.engine.excites(hertz_of(driveline, coupling, resonance)))
  }
}

// One real approach is enough to limit a coupling's margin.
pub proof fn limits_margin(
  driveline: Driveline,
  coupling: Coupling,
  approach: Approach,
  margin: F64,
) {
  require is_real(driveline, coupling, approach), is_counted_soundly(driveline, coupling)
  claim if margin > approach.margin { not keeps_margin(driveline, coupling, margin) }
  claim if approach.margin <= 0.0 { not lists_excited(driveline, coupling, []) }

  hertz = hertz_of(driveline, coupling, approach.resonance)
  prove if approach.margin <= 0.0 { driveline.engine.works_at(approach.speed.rpm) }
  prove if approach.margin <= 0.0 { driveline.engine.excites(hertz) }
}

pub spec fn are_clear(engine: Engine, spectra: [Spectrum]) -> Bool {
  every spectrum in spectra {
    every hertz in spectrum { not engine.excites(hertz) }
  }
}

// `spectra` has one coupling's frequencies in each gear.
pub fn closest_approach(engine: Engine, spectra: [Spectrum]) -> Approach {
  claim result.margin == engine.margin_at(result.speed.rpm)
  claim (result.margin > 0.0) == are_clear(engine, spectra)
  claim engine.has_order(result.speed.order)
  claim spectra.get(result.resonance.gear) is some(spectrum)
    and spectrum.get(result.resonance.mode - 1) is some(hertz)
    and identical(result.speed.rpm, 60.0 * hertz / result.speed.order)
  claim every spectrum in spectra {
    every hertz in spectrum {
      every order in engine.orders { result.margin <= engine.margin_at(60.0 * hertz / order) }
    }
  }

  narrowest(List.filled_by(spectra.size, gear => closest_in_gear(engine, gear, spectra[gear])))
}

fn closest_in_gear(engine: Engine, gear: Size, spectrum: Spectrum) -> Approach {
  narrowest(
    List.filled_by(
      spectrum.size,
      i => closest_order(engine, Resonance { gear, mode: i + 1 }, spectrum[i]),
    )
  )
}

fn closest_order(engine: Engine, resonance: Resonance, hertz: F64) -> Approach {
  narrowest(engine.critical_speeds(hertz)
    .map(speed => Approach { resonance, speed, margin: engine.margin_at(speed.rpm) }))
}

fn narrowest(approaches: [Approach]) -> Approach {
  approaches.min_by(each => each.margin) else panic("there's always a gear, a mode and an order")
}

pub fn excited_resonances(engine: Engine, spectra: [Spectrum]) -> List<Resonance> {
  claim result.is_empty() == are_clear(engine, spectra)
  claim every gear, spectrum in spectra {
    every i, hertz in spectrum {
      if engine.excites(hertz) { result.has(Resonance { gear, mode: i + 1 }) }
    }
  }

  claim every found in result {
    found.gear < spectra.size
      and 1 <= found.mode <= spectra[found.gear].size
      and engine.excites(spectra[found.gear][found.mode - 1])
  }

  var excited = List<Resonance>()
  for gear, spectrum in spectra {
    for i, hertz in spectrum {
      if engine.excites(hertz) { excited.push(Resonance { gear, mode: i + 1 }) }
    }
  }

  excited
}
