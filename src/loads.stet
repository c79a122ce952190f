// The worst vibratory torque in each part, and how near one coupling takes any part to its limit.
import ./catalog { Coupling }
import ./chain { Chain }
import ./driveline { Driveline }
import ./engine { Engine }
import ./holzer { Spectrum, lanes }
import ./quantity { Quantity }
import ./vibration

type Finite = F64 where it.is_finite()

// A torque over its limit, so 1 is 100%.
pub type Share = Finite

// A part's largest torque in one gear, in its own N m. `part` is a position in the closed chain.
pub data Peak { gear: Size, part: Size, limit: Quantity?, rpm: F64, torque: Finite }

pub data Load { peak: Peak, share: Share }

// Returns every part's peak, gear by gear. `spectra` has the coupling's frequencies in each gear.
pub fn peaks(driveline: Driveline, coupling: Coupling, spectra: [Spectrum]) -> List<Peak> {
  require coupling.vibratory_limit is not none

  var found = List<Peak>()
  for g, gear in driveline.gears {
    speeds = driveline.engine.checked_speeds(spectra[g])
    found.append(peaks_in(g, gear.chain.closed_by(coupling), driveline.engine, speeds))
  }

  found
}

fn peaks_in(gear: Size, chain: Chain, engine: Engine, speeds: [F64]) -> List<Peak> {
  var found = List.filled_by(chain.shafts.size, part => Peak {
    gear,
    part,
    limit: chain.shafts[part].vibratory_limit,
    rpm: engine.min_rpm,
    torque: 0.0,
  })

  for first in 0..speeds.size by lanes {
    // Spare lanes in the last batch repeat the last speed.
    var rpm = [0.0; lanes]
    for k in 0..lanes { rpm[k] = speeds[min(first + k, speeds.size - 1)] }
    torques = vibration.torques(chain, engine, rpm)
    for part, edit peak in found {
      for k in 0..lanes { peak.consider(rpm[k], torques[part][k]) }
    }
  }

  found
}

// A tie goes to the lower speed. A torque that isn't a number is never passed over, and so panics.
inline fn Peak.consider(edit self, rpm: F64, torque: F64) {
  if torque < @torque or (torque == @torque and rpm >= @rpm) { return }
  (@rpm, @torque) = (rpm, torque)
}

// Returns each part's worst peak, from the engine to the wheels. A tie goes to the first gear.
pub fn worst_by_part(all: [Peak]) -> List<Peak> {
  var worst = List<Peak>()
  for peak in all {
    // Every gear's chain starts at the engine, so a part that's new is the next one.
    if peak.part == worst.size { worst.push(peak) }
    if peak.torque > worst[peak.part].torque { worst[peak.part] = peak }
  }

  worst
}

pub fn Peak.load(self) -> Load? { Load { peak: self, share: @torque / try @limit } }

// A tie goes to the first part, and then to the peak that `worst_by_part` gives for it.
pub fn heaviest(all: [Peak]) -> Load {
  all
      .filter_map(peak => peak.load())
      .max_by(load => (load.share, -load.peak.part, load.peak.torque))
    else panic("the coupling has a limit")
}
