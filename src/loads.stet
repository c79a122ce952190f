// The worst vibratory torque in each part, and how near one coupling takes any part to its limit.
//
// Both begin with the peaks from checked_speeds.stet, and have peak_search.stet look between those
// speeds. They differ in the floors that they give it, below which a peak isn't worth searching
// for.
import parallel
import ./catalog { Coupling }
import ./checked_speeds { is_within_when_checked, keeps_load_at_checked_speeds }
import ./driveline { Driveline }
import ./holzer { Spectrum, lanes, roots_rise }
import ./peak { Finite, GearPeaks, Peak, are_raised, are_within, lower_is_within }
import ./peak_search
import ./reach { are_in_reach, spectra_in_reach }

// A torque over its limit, so 1 is 100%.
pub type Share = Finite

pub data Load { peak: Peak, share: Share }

// Returns each part's largest torque at any working speed in any gear, from the engine to the
// wheels.
pub fn worst_torques(driveline: Driveline, coupling: Coupling) -> List<Peak> {
  spectra = spectra_in_reach(driveline, [coupling])[0]
  var by_gear = checked_speeds.peaks(driveline, coupling, spectra)

  // Every part's torque is wanted, so each only has to beat its own worst so far.
  floors: List<F64?> = worst_by_part(by_gear).map(peak => some(F64(peak.torque)))
  search_each_gear(driveline, coupling, floors, edit by_gear)
  worst_by_part(by_gear)
}

// Returns each coupling's load, or an empty list if the engine has no pulses.
pub fn for_each_coupling(driveline: Driveline, couplings: [Coupling]) -> List<Load> {
  claim result.size == if driveline.engine.has_pulses() { couplings.size } else { 0 }

  var found = List<Load>()
  if not driveline.engine.has_pulses() { return found }

  for batch in couplings.chunks(lanes) {
    spectra = spectra_in_reach(driveline, batch)
    found.append(
      parallel.filled_by(batch.size, i => coupling_load(driveline, batch[i], spectra[i]))
    )
  }

  found
}

// Returns the heaviest of the parts' loads. `spectra` has the coupling's frequencies in each gear.
pub fn coupling_load(driveline: Driveline, coupling: Coupling, spectra: [Spectrum]) -> Load {
  proved require are_in_reach(driveline, coupling, spectra)
  claim if roots_rise() {
    keeps_load_at_checked_speeds(driveline, coupling, result.share)
  }

  claim every g, gear in driveline.gears {
    is_within_when_checked(
      gear.chain.closed_by(coupling),
      driveline.engine,
      spectra[g],
      result.share,
    )
  }

  var by_gear = checked_speeds.peaks(driveline, coupling, spectra)

  // Only the heaviest load is wanted, so a part has to beat the heaviest so far, and one with no
  // limit isn't searched. That saves most of the work, which is done for every coupling.
  share = heaviest(by_gear).share
  floors = worst_by_part(by_gear).map(peak => peak.limit.map(limit => share * limit))
  spec checked = by_gear
  search_each_gear(driveline, coupling, floors, edit by_gear)
  found = heaviest(by_gear)
  prove every g, peaks in checked { are_within(peaks, found.share) } by {
    lower_is_within(by_gear[g], checked[g], found.share)
  }

  proof checked_speeds.reach_is_enough(driveline, coupling, spectra, found.share)
  found
}

// A part that has no limit has no load.
pub fn part_load(peak: Peak) -> Load? { Load { peak, share: peak.torque / try peak.limit } }

// Every gear gets the same floors, so two gears that are alike still tie.
fn search_each_gear(
  driveline: Driveline,
  coupling: Coupling,
  floors: [F64?],
  edit by_gear: [GearPeaks],
) {
  claim every g, peaks in by_gear { are_raised(peaks, (old by_gear)[g]) }

  for g, edit peaks in by_gear {
    chain = driveline.gears[g].chain.closed_by(coupling)
    peak_search.raise(chain, driveline.engine, floors, edit peaks)
  }
}

// Returns each part's worst peak, from the engine to the wheels. A tie goes to the first gear.
fn worst_by_part(by_gear: [GearPeaks]) -> List<Peak> {
  var worst = List<Peak>()
  for peaks in by_gear {
    for part, peak in peaks {
      if part == worst.size { worst.push(peak) }
      if peak.torque > worst[part].torque { worst[part] = peak }
    }
  }

  worst
}

// A tie goes to the first part, and then to the peak that `worst_by_part` gives for it.
fn heaviest(by_gear: [GearPeaks]) -> Load {
  claim every peaks in by_gear { are_within(peaks, result.share) }

  by_gear
      .flat_map(peaks => peaks.filter_map(peak => part_load(peak)))
      .max_by(load => (load.share, -load.peak.part, load.peak.torque))
    else panic("the coupling has a limit")
}
