// Solves couplings in full, which means every mode that could be excited or set a margin.
import ./catalog { Coupling }
import ./checked_speeds { keeps_load_at_checked_speeds }
import ./driveline { Driveline }
import ./holzer { Spectrum, roots_rise }
import ./loads { Share }
import ./reach { are_in_reach, left_out_is_further, spectra_in_reach }
import ./resonance { Approach, Resonance, has_mode, hertz_of, is_real, keeps_margin, lists_excited }

// How a coupling does over all the gears. `excited` has the resonances that working speeds excite,
// and `load` is none if the engine has no pulses.
pub data Outcome {
  coupling: Coupling,
  closest: Approach,
  excited: List<Resonance>,
  load: Share? = none,
}

pub fn closest_approaches(driveline: Driveline, couplings: [Coupling]) -> List<Approach> {
  claim result.size == couplings.size
  claim every i, closest in result { is_real(driveline, couplings[i], closest) }
  claim if roots_rise() {
    every i, closest in result { keeps_margin(driveline, couplings[i], closest.margin) }
  }

  spectra = spectra_in_reach(driveline, couplings)
  List.filled_by(couplings.size, i => closest_of(driveline, couplings[i], spectra[i]))
}

pub fn outcome(driveline: Driveline, coupling: Coupling) -> Outcome {
  claim identical(result.coupling, coupling) and is_real(driveline, coupling, result.closest)
  claim (result.closest.margin > 0.0) == result.excited.is_empty()
  claim if roots_rise() { keeps_margin(driveline, coupling, result.closest.margin) }
  claim if roots_rise() { lists_excited(driveline, coupling, result.excited) }
  claim (result.load is not none) == driveline.engine.has_pulses()
  claim if roots_rise() and result.load is some(load) {
    keeps_load_at_checked_speeds(driveline, coupling, load)
  }

  spectra = spectra_in_reach(driveline, [coupling])[0]
  excited = resonance.excited_resonances(driveline.engine, spectra)
  prove every found: Resonance {
    if roots_rise() and has_mode(driveline, found) and found.mode > spectra[found.gear].size {
      every order in driveline.engine.orders {
        60.0 * hertz_of(driveline, coupling, found) / order > driveline.engine.max_rpm
      }
    }
  } by {
    prove every order in driveline.engine.orders {
      60.0 * hertz_of(driveline, coupling, found) / order > driveline.engine.max_rpm
    } by {
      left_out_is_further(driveline, coupling, spectra, found, order)
    }
  }

  load: Share? = if driveline.engine.has_pulses() {
    loads.coupling_load(driveline, coupling, spectra).share
  } else {
    none
  }

  Outcome { coupling, closest: closest_of(driveline, coupling, spectra), excited, load }
}

fn closest_of(driveline: Driveline, _coupling: Coupling, spectra: [Spectrum]) -> Approach {
  proved require are_in_reach(driveline, _coupling, spectra)
  claim is_real(driveline, _coupling, result)
  claim (result.margin > 0.0) == resonance.are_clear(driveline.engine, spectra)
  claim if roots_rise() { keeps_margin(driveline, _coupling, result.margin) }

  closest = resonance.closest_approach(driveline.engine, spectra)
  prove every found: Resonance {
    every order in driveline.engine.orders {
      if roots_rise() and has_mode(driveline, found) {
        closest.margin
          <= driveline.engine.margin_at(60.0 * hertz_of(driveline, _coupling, found) / order)
      }
    }
  } by {
    if roots_rise() and has_mode(driveline, found) {
      left_out_is_further(driveline, _coupling, spectra, found, order)
    }
  }

  closest
}
