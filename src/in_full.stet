// Solves couplings in full, which means every mode that could be excited or set a margin.
import parallel
import ./catalog { Coupling }
import ./checked_speeds { keeps_load }
import ./driveline { Driveline }
import ./engine
import ./holzer { Spectrum, fitting, lanes, roots_rise }
import ./loads { Load, Share }
import ./peak { Peak }
import ./quantity { Quantity }
import ./resonance { Approach, Resonance, has_mode, hertz_of, is_real, keeps_margin, lists_excited }

// How a coupling does over all the gears. `excited` has the resonances that working speeds excite,
// and `load` is none if the engine has no pulses.
pub data Outcome {
  coupling: Coupling,
  closest: Approach,
  excited: List<Resonance>,
  load: Share? = none,
}

pub fn closest_approaches(driveline: Driveline, couplings: [Coupling]) -> List<Approach> {
  claim result.size == couplings.size
  claim every i, closest in result { is_real(driveline, couplings[i], closest) }
  claim if roots_rise() {
    every i, closest in result { keeps_margin(driveline, couplings[i], closest.margin) }
  }

  spectra = spectra_in_reach(driveline, couplings)
  List.filled_by(couplings.size, i => closest_of(driveline, couplings[i], spectra[i]))
}

pub fn outcome(driveline: Driveline, coupling: Coupling) -> Outcome {
  claim identical(result.coupling, coupling) and is_real(driveline, coupling, result.closest)
  claim (result.closest.margin > 0.0) == result.excited.is_empty()
  claim if roots_rise() { keeps_margin(driveline, coupling, result.closest.margin) }
  claim if roots_rise() { lists_excited(driveline, coupling, result.excited) }
  claim (result.load is not none) == driveline.engine.has_pulses()
  claim if roots_rise() and result.load is some(load) { keeps_load(driveline, coupling, load) }

  spectra = spectra_in_reach(driveline, [coupling])[0]
  excited = resonance.excited_resonances(driveline.engine, spectra)
  prove every found: Resonance {
    if roots_rise() and has_mode(driveline, found) and found.mode > spectra[found.gear].size {
      every order in driveline.engine.orders {
        60.0 * hertz_of(driveline, coupling, found) / order > driveline.engine.max_rpm
      }
    }
  } by {
    prove every order in driveline.engine.orders {
      60.0 * hertz_of(driveline, coupling, found) / order > driveline.engine.max_rpm
    } by {
      left_out_is_further(driveline, coupling, spectra, found, order)
    }
  }

  load: Share? = if driveline.engine.has_pulses() {
    load_of(driveline, coupling, spectra).share
  } else {
    none
  }

  Outcome { coupling, closest: closest_of(driveline, coupling, spectra), excited, load }
}

// Returns each coupling's load, or an empty list if the engine has no pulses.
pub fn loads_of(driveline: Driveline, couplings: [Coupling]) -> List<Load> {
  var found = List<Load>()
  if not driveline.engine.has_pulses() { return found }

  for batch in couplings.chunks(lanes) {
    spectra = spectra_in_reach(driveline, batch)
    found.append(parallel.filled_by(batch.size, i => load_of(driveline, batch[i], spectra[i])))
  }

  found
}

fn load_of(driveline: Driveline, coupling: Coupling, spectra: [Spectrum]) -> Load {
  proved require are_in_reach(driveline, coupling, spectra)
  claim if roots_rise() { keeps_load(driveline, coupling, result.share) }

  prove every gear in 0..driveline.gears.size {
    every mode in 1..driveline.gears[gear].chain.mode_count() + 1 {
      hertz = hertz_of(driveline, coupling, Resonance { gear, mode })
      if mode <= spectra[gear].size {
        identical(hertz, spectra[gear][mode - 1])
      } else {
        every order in driveline.engine.orders {
          if roots_rise() { 60.0 * hertz / order > driveline.engine.max_rpm }
        }
      }
    }
  } by {
    prove every order in driveline.engine.orders {
      if roots_rise() and mode > spectra[gear].size {
        60.0 * hertz_of(driveline, coupling, Resonance { gear, mode }) / order
          > driveline.engine.max_rpm
      }
    } by {
      if roots_rise() {
        left_out_is_further(driveline, coupling, spectra, Resonance { gear, mode }, order)
      }
    }
  }

  loads.load(driveline, coupling, spectra)
}

// Returns each part's largest vibratory torque, from the engine to the wheels.
pub fn worst_torques(driveline: Driveline, coupling: Coupling) -> List<Peak> {
  loads.worst_torques(driveline, coupling, spectra_in_reach(driveline, [coupling])[0])
}

// Returns each coupling's frequencies in each gear. Of the modes that are too high to be excited,
// only the first can set a margin, so the rest may be left out.
fn spectra_in_reach(driveline: Driveline, couplings: [Coupling]) -> List<List<Spectrum>> {
  claim result.size == couplings.size
  claim every i, spectra in result { are_in_reach(driveline, couplings[i], spectra) }

  ceiling = driveline.engine.top_hertz()
  by_gear =
    parallel.map(driveline.gears, gear => holzer.spectra_up_to(gear.chain, couplings, ceiling))
  List.filled_by(couplings.size, i => by_gear.map(in_gear => in_gear[i]))
}

spec fn are_in_reach(driveline: Driveline, coupling: Coupling, spectra: [Spectrum]) -> Bool {
  spectra.size == driveline.gears.size and every g, gear in driveline.gears {
    holzer.is_cut_above(spectra[g], gear.chain, coupling, driveline.engine.top_hertz())
  }
}

fn closest_of(driveline: Driveline, _coupling: Coupling, spectra: [Spectrum]) -> Approach {
  proved require are_in_reach(driveline, _coupling, spectra)
  claim is_real(driveline, _coupling, result)
  claim (result.margin > 0.0) == resonance.are_clear(driveline.engine, spectra)
  claim if roots_rise() { keeps_margin(driveline, _coupling, result.margin) }

  closest = resonance.closest_approach(driveline.engine, spectra)
  prove every found: Resonance {
    every order in driveline.engine.orders {
      if roots_rise() and has_mode(driveline, found) {
        closest.margin
          <= driveline.engine.margin_at(60.0 * hertz_of(driveline, _coupling, found) / order)
      }
    }
  } by {
    if roots_rise() and has_mode(driveline, found) {
      left_out_is_further(driveline, _coupling, spectra, found, order)
    }
  }

  closest
}

// A mode that's left out isn't excited, and is no closer than the last one that's kept.
proof fn left_out_is_further(
  driveline: Driveline,
  coupling: Coupling,
  spectra: [Spectrum],
  found: Resonance,
  order: Quantity,
) {
  require roots_rise(), are_in_reach(driveline, coupling, spectra)
  require has_mode(driveline, found), driveline.engine.orders.has(order)

  spec kept = spectra[found.gear]
  spec hertz = hertz_of(driveline, coupling, found)
  spec last = kept[kept.size - 1]
  claim if found.mode <= kept.size { identical(hertz, kept[found.mode - 1]) }
  claim if found.mode > kept.size {
    60.0 * hertz / order > driveline.engine.max_rpm
      and driveline.engine.margin_at(60.0 * last / order)
        <= driveline.engine.margin_at(60.0 * hertz / order)
  }

  if found.mode > kept.size {
    holzer.modes_rise(driveline.gears[found.gear].chain, fitting(coupling), kept.size, found.mode)
    engine.higher_is_no_closer(driveline.engine, order, last, hertz)
  }
}
