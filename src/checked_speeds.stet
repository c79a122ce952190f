// Each part's largest torque at the checked speeds, which are the only ones that the proofs cover.
//
// A gear's checked speeds are 101 evenly spaced working speeds, and every working speed that
// excites one of its modes. They usually come close to the true peaks, which lets peak_search.stet
// pass over most gears and speeds.
import ./catalog { Coupling }
import ./chain { Chain }
import ./driveline { Driveline }
import ./engine { Engine }
import ./holzer { Spectrum, lanes, roots_rise }
import ./peak { GearPeaks, Peak, are_within, less_is_lighter }
import ./reach { are_in_reach, left_out_is_further }
import ./resonance { Resonance, hertz_of }
import ./vibration { torque_at }

// No part of the chain carries more than this share of its limit at this speed.
spec fn is_within(chain: Chain, engine: Engine, rpm: F64, share: F64) -> Bool {
  every part, shaft in chain.shafts {
    if shaft.vibratory_limit is some(limit) { torque_at(chain, engine, part, rpm) / limit <= share }
  }
}

// That holds at each of the even speeds, and at each working speed that excites these frequencies.
pub spec fn is_within_when_checked(
  chain: Chain,
  engine: Engine,
  spectrum: [F64],
  share: F64,
) -> Bool {
  (every step in 0..101 { is_within(chain, engine, engine.stepped(step), share) })
    and every hertz in spectrum { is_within_when_excited(chain, engine, hertz, share) }
}

spec fn is_within_when_excited(chain: Chain, engine: Engine, hertz: F64, share: F64) -> Bool {
  every order in engine.orders {
    rpm = 60.0 * hertz / order
    if engine.min_rpm <= rpm <= engine.max_rpm { is_within(chain, engine, rpm, share) }
  }
}

// With this coupling, it holds in every gear and at every checked speed, counting every mode.
pub spec fn keeps_load_at_checked_speeds(
  driveline: Driveline,
  coupling: Coupling,
  share: F64,
) -> Bool {
  engine = driveline.engine
  every g, gear in driveline.gears {
    chain = gear.chain.closed_by(coupling)
    (every step in 0..101 { is_within(chain, engine, engine.stepped(step), share) })
      and every mode in 1..gear.chain.mode_count() + 1 {
        is_within_when_excited(
          chain,
          engine,
          hertz_of(driveline, coupling, Resonance { gear: g, mode }),
          share,
        )
      }
  }
}

// `spectra` has the coupling's frequencies in each gear.
pub fn peaks(driveline: Driveline, coupling: Coupling, spectra: [Spectrum]) -> List<GearPeaks> {
  require coupling.vibratory_limit is not none
  claim result.size == driveline.gears.size
  claim every g, gear in driveline.gears {
    every share: F64 {
      if are_within(result[g], share) {
        is_within_when_checked(gear.chain.closed_by(coupling), driveline.engine, spectra[g], share)
      }
    }
  }

  List.filled_by(driveline.gears.size, g => {
    chain = driveline.gears[g].chain.closed_by(coupling)
    peaks_in(g, chain, driveline.engine, driveline.engine.checked_speeds(spectra[g]))
  })
}

fn peaks_in(gear: Size, chain: Chain, engine: Engine, speeds: [F64]) -> GearPeaks {
  claim every share: F64 {
    if are_within(result, share) {
      every rpm in speeds { is_within(chain, engine, rpm, share) }
    }
  }

  var found = List.filled_by(chain.shafts.size, part => Peak {
    gear,
    part,
    limit: chain.shafts[part].vibratory_limit,
    rpm: engine.min_rpm,
    torque: 0.0,
  })

  for first in 0..speeds.size by lanes {
    invariant found.size == chain.shafts.size and every part, peak in found {
      peak.limit == chain.shafts[part].vibratory_limit and every i in 0..min(first, speeds.size) {
        torque_at(chain, engine, part, speeds[i]) <= peak.torque
      }
    }

    // Spare lanes in the last batch repeat the last speed.
    var rpm = [0.0; lanes]
    for k in 0..lanes { rpm[k] = speeds[min(first + k, speeds.size - 1)] }
    torques = vibration.response(chain, engine, rpm).torques
    prove every i in first..min(first + lanes, speeds.size) { identical(rpm[i - first], speeds[i]) }
    for part, edit peak in found { peak.consider_all(rpm, torques[part]) }
  }

  prove every part, peak in found {
    every rpm in speeds {
      if chain.shafts[part].vibratory_limit is some(limit) {
        torque_at(chain, engine, part, rpm) / limit <= peak.torque / limit
      }
    }
  } by {
    if chain.shafts[part].vibratory_limit is some(limit) {
      less_is_lighter(torque_at(chain, engine, part, rpm), peak.torque, limit)
    }
  }

  found
}

// A mode that's out of reach adds no checked speed, since no working speed excites it.
pub proof fn reach_is_enough(
  driveline: Driveline,
  coupling: Coupling,
  spectra: [Spectrum],
  share: F64,
) {
  require are_in_reach(driveline, coupling, spectra)
  require every g, gear in driveline.gears {
    is_within_when_checked(gear.chain.closed_by(coupling), driveline.engine, spectra[g], share)
  }

  claim if roots_rise() { keeps_load_at_checked_speeds(driveline, coupling, share) }

  prove every gear in 0..driveline.gears.size {
    every mode in 1..driveline.gears[gear].chain.mode_count() + 1 {
      hertz = hertz_of(driveline, coupling, Resonance { gear, mode })
      if mode <= spectra[gear].size {
        identical(hertz, spectra[gear][mode - 1])
      } else {
        every order in driveline.engine.orders {
          if roots_rise() { 60.0 * hertz / order > driveline.engine.max_rpm }
        }
      }
    }
  } by {
    prove every order in driveline.engine.orders {
      if roots_rise() and mode > spectra[gear].size {
        60.0 * hertz_of(driveline, coupling, Resonance { gear, mode }) / order
          > driveline.engine.max_rpm
      }
    } by {
      if roots_rise() {
        left_out_is_further(driveline, coupling, spectra, Resonance { gear, mode }, order)
      }
    }
  }
}
