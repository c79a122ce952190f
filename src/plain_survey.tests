// The plain survey, which solves every mode of every gear with every coupling.
import ./catalog { Coupling }
import ./driveline { Driveline }
import ./in_full { Outcome }
import ./plain_loads
import ./resonance
import ./samples { all_spectra }

pub fn outcomes(driveline: Driveline, couplings: [Coupling]) -> List<Outcome> {
  couplings.map(coupling => {
    spectra = all_spectra(driveline, coupling)
    Outcome {
      coupling,
      closest: resonance.closest_approach(driveline.engine, spectra),
      excited: resonance.excited_resonances(driveline.engine, spectra),
      load: if driveline.engine.has_pulses() {
        plain_loads.heaviest(plain_loads.worst_by_part(driveline, coupling)).share
      } else {
        none
      },
    }
  })
}

pub fn pick(all: [Outcome], engine_torque: F64) -> Outcome {
  strong = all.filter(each => each.coupling.rated_torque >= engine_torque)
  passing = strong.filter(each => each.load is some(load) and load <= 1.0)
  best = if all[0].load is none {
    strong.max_by(each => each.closest.margin)
  } else if passing.any(each => each.closest.margin > 0.0) {
    passing.max_by(each => each.closest.margin)
  } else if not passing.is_empty() {
    passing.min_by(each => each.load else 0.0)
  } else {
    strong.min_by(each => each.load else 0.0)
  }

  best else all.max_by(each => each.coupling.rated_torque) else panic("a catalog isn't empty")
}

// The couplings that would be recommended if they were preferred.
pub fn close_enough(all: [Outcome], usual: Outcome, engine_torque: F64) -> List<Outcome> {
  passing =
    all.filter(each => each.coupling.rated_torque >= engine_torque and points(each) <= 100.0)
  if usual.closest.margin > 0.0 {
    passing.filter(each => each.closest.margin > 0.0)
  } else {
    passing.filter(each => points(each) - points(usual) <= 10.0)
  }
}

fn points(outcome: Outcome) -> F64 { 100.0 * (outcome.load else 0.0) }
