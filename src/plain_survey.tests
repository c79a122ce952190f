// The plain survey, which solves every mode of every gear with every coupling.
import ./catalog { Coupling }
import ./driveline { Driveline }
import ./resonance
import ./samples { all_spectra }
import ./survey { Outcome }

pub fn outcomes(driveline: Driveline, couplings: [Coupling]) -> List<Outcome> {
  couplings.map(coupling => {
    spectra = all_spectra(driveline, coupling)
    Outcome {
      coupling,
      closest: resonance.closest_approach(driveline.engine, spectra),
      excited: resonance.excited_resonances(driveline.engine, spectra),
    }
  })
}

pub fn winner(all: [Outcome], engine_torque: F64) -> Outcome {
  strong = all.filter(each => each.coupling.rated_torque >= engine_torque)
  strong.max_by(each => each.closest.margin)
    else all.max_by(each => each.coupling.rated_torque)
    else panic("a catalog isn't empty")
}
