// The worst vibratory torque in each part, and how near one coupling takes any part to its limit.
//
// The checked speeds are tried first, and peak_search.stet then looks between them.
import ./catalog { Coupling }
import ./chain { Chain }
import ./driveline { Driveline }
import ./engine { Engine }
import ./holzer { Spectrum, lanes }
import ./peak { Finite, Peak, are_raised }
import ./peak_search
import ./quantity { Quantity }
import ./resonance { Resonance, hertz_of }
import ./vibration { torque_at }

// A torque over its limit, so 1 is 100%.
pub type Share = Finite

pub data Load { peak: Peak, share: Share }

// No part of the chain carries more than this share of its limit at this speed.
pub spec fn is_within(chain: Chain, engine: Engine, rpm: F64, share: F64) -> Bool {
  every part, shaft in chain.shafts {
    if shaft.vibratory_limit is some(limit) { torque_at(chain, engine, part, rpm) / limit <= share }
  }
}

// That holds at each of the even speeds, and at each working speed that excites these frequencies.
spec fn is_within_when_checked(chain: Chain, engine: Engine, spectrum: [F64], share: F64) -> Bool {
  (every step in 0..101 { is_within(chain, engine, engine.stepped(step), share) })
    and every hertz in spectrum { is_within_when_excited(chain, engine, hertz, share) }
}

spec fn is_within_when_excited(chain: Chain, engine: Engine, hertz: F64, share: F64) -> Bool {
  every order in engine.orders {
    rpm = 60.0 * hertz / order
    if engine.min_rpm <= rpm <= engine.max_rpm { is_within(chain, engine, rpm, share) }
  }
}

// With this coupling, it holds in every gear and at every checked speed, counting every mode.
pub spec fn keeps_load(driveline: Driveline, coupling: Coupling, share: F64) -> Bool {
  engine = driveline.engine
  every g, gear in driveline.gears {
    chain = gear.chain.closed_by(coupling)
    (every step in 0..101 { is_within(chain, engine, engine.stepped(step), share) })
      and every mode in 1..gear.chain.mode_count() + 1 {
        is_within_when_excited(
          chain,
          engine,
          hertz_of(driveline, coupling, Resonance { gear: g, mode }),
          share,
        )
      }
  }
}

spec fn are_within(all: [Peak], share: F64) -> Bool {
  every peak in all {
    if peak.limit is some(limit) { peak.torque / limit <= share }
  }
}

// Returns each part's largest torque at any working speed in any gear, from the engine to the
// wheels. `spectra` has the coupling's frequencies in each gear.
pub fn worst_torques(driveline: Driveline, coupling: Coupling, spectra: [Spectrum]) -> List<Peak> {
  var all = checked_peaks(driveline, coupling, spectra)
  floors: List<F64?> = worst_by_part(all).map(peak => some(F64(peak.torque)))
  raise_all(driveline, coupling, floors, edit all)
  worst_by_part(all)
}

// Returns the coupling's load. Only a peak that could be the heaviest is searched for.
pub fn load(driveline: Driveline, coupling: Coupling, spectra: [Spectrum]) -> Load {
  claim every g, gear in driveline.gears {
    is_within_when_checked(
      gear.chain.closed_by(coupling),
      driveline.engine,
      spectra[g],
      result.share,
    )
  }

  var all = checked_peaks(driveline, coupling, spectra)
  share = heaviest(all).share
  floors = worst_by_part(all).map(peak => peak.limit.map(limit => share * limit))
  spec checked = all
  raise_all(driveline, coupling, floors, edit all)
  found = heaviest(all)
  proof lower_is_within(all, checked, found.share)
  found
}

proof fn lower_is_within(raised: [Peak], lower: [Peak], share: F64) {
  require are_raised(raised, lower), are_within(raised, share)
  claim are_within(lower, share)

  prove every i, peak in lower {
    if peak.limit is some(limit) { peak.torque / limit <= raised[i].torque / limit }
  } by {
    if lower[i].limit is some(limit) { less_is_lighter(lower[i].torque, raised[i].torque, limit) }
  }
}

// Every gear gets the same floors, so two gears that are alike still tie.
fn raise_all(driveline: Driveline, coupling: Coupling, floors: [F64?], edit all: [Peak]) {
  claim are_raised(all, old all)

  var first = 0
  for gear in driveline.gears {
    end = first + gear.chain.mode_count()
    peak_search.raise(
      gear.chain.closed_by(coupling),
      driveline.engine,
      floors,
      edit all[first..end],
    )
    first = end
  }
}

// Returns every part's peak at the checked speeds, gear by gear. Those usually come close to the
// true peaks, which lets the search pass over most gears and speeds.
fn checked_peaks(driveline: Driveline, coupling: Coupling, spectra: [Spectrum]) -> List<Peak> {
  require coupling.vibratory_limit is not none
  claim every share: F64 {
    if are_within(result, share) {
      every g, gear in driveline.gears {
        is_within_when_checked(gear.chain.closed_by(coupling), driveline.engine, spectra[g], share)
      }
    }
  }

  var found = List<Peak>()
  for g, gear in driveline.gears {
    invariant g <= spectra.size and every share: F64 {
      if are_within(found, share) {
        every done in 0..g {
          is_within_when_checked(
            driveline.gears[done].chain.closed_by(coupling),
            driveline.engine,
            spectra[done],
            share,
          )
        }
      }
    }

    speeds = driveline.engine.checked_speeds(spectra[g])
    found.append(peaks_in(g, gear.chain.closed_by(coupling), driveline.engine, speeds))
  }

  found
}

fn peaks_in(gear: Size, chain: Chain, engine: Engine, speeds: [F64]) -> List<Peak> {
  claim every share: F64 {
    if are_within(result, share) {
      every rpm in speeds { is_within(chain, engine, rpm, share) }
    }
  }

  var found = List.filled_by(chain.shafts.size, part => Peak {
    gear,
    part,
    limit: chain.shafts[part].vibratory_limit,
    rpm: engine.min_rpm,
    torque: 0.0,
  })

  for first in 0..speeds.size by lanes {
    invariant found.size == chain.shafts.size and every part, peak in found {
      peak.limit == chain.shafts[part].vibratory_limit and every i in 0..min(first, speeds.size) {
        torque_at(chain, engine, part, speeds[i]) <= peak.torque
      }
    }

    // Spare lanes in the last batch repeat the last speed.
    var rpm = [0.0; lanes]
    for k in 0..lanes { rpm[k] = speeds[min(first + k, speeds.size - 1)] }
    torques = vibration.response(chain, engine, rpm).torques
    prove every i in first..min(first + lanes, speeds.size) { identical(rpm[i - first], speeds[i]) }
    for part, edit peak in found { peak.consider_all(rpm, torques[part]) }
  }

  prove every part, peak in found {
    every rpm in speeds {
      if chain.shafts[part].vibratory_limit is some(limit) {
        torque_at(chain, engine, part, rpm) / limit <= peak.torque / limit
      }
    }
  } by {
    if chain.shafts[part].vibratory_limit is some(limit) {
      less_is_lighter(torque_at(chain, engine, part, rpm), peak.torque, limit)
    }
  }

  found
}

proof fn less_is_lighter(less: F64, more: F64, limit: Quantity) {
  require less <= more
  claim less / limit <= more / limit
}

// Returns each part's worst peak, from the engine to the wheels. A tie goes to the first gear.
fn worst_by_part(all: [Peak]) -> List<Peak> {
  var worst = List<Peak>()
  for peak in all {
    // Every gear's chain starts at the engine, so a part that's new is the next one.
    if peak.part == worst.size { worst.push(peak) }
    if peak.torque > worst[peak.part].torque { worst[peak.part] = peak }
  }

  worst
}

// A part that has no limit has no load.
pub fn part_load(peak: Peak) -> Load? { Load { peak, share: peak.torque / try peak.limit } }

// A tie goes to the first part, and then to the peak that `worst_by_part` gives for it.
fn heaviest(all: [Peak]) -> Load {
  claim are_within(all, result.share)

  all
      .filter_map(peak => part_load(peak))
      .max_by(load => (load.share, -load.peak.part, load.peak.torque))
    else panic("the coupling has a limit")
}
