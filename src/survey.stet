// Tries every coupling in every gear.
import parallel
import ./catalog { Coupling }
import ./driveline { Driveline }
import ./holzer
import ./resonance { Approach, Resonance, closest_approach, excited_resonances }

// A task has enough couplings to fill the lanes, whatever the number of modes.
const couplings_per_task = holzer.lanes

// How a coupling does over all the gears. `excited` has the resonances that working speeds excite.
// It can be long, so an outcome's copies share it.
pub data Outcome { coupling: Coupling, closest: Approach, excited: Frozen<List<Resonance>> }

// Returns an outcome for each coupling, in the same order.
pub fn outcomes(driveline: Driveline, couplings: [Coupling]) -> List<Outcome> {
  groups = couplings.chunks(couplings_per_task).list()
  parallel.map(groups, group => group_outcomes(driveline, group)).flat_map(group => group)
}

fn group_outcomes(driveline: Driveline, couplings: [Coupling]) -> List<Outcome> {
  // Of the modes that are too high to be excited, only the first can set a margin.
  ceiling = driveline.engine.top_hertz()
  by_gear =
    parallel.map(driveline.gears, gear => holzer.spectra_up_to(gear.chain, couplings, ceiling))
  List.filled_by(couplings.size, i => {
    spectra = by_gear.map(in_gear => in_gear[i])
    Outcome {
      coupling: couplings[i],
      closest: closest_approach(driveline.engine, spectra),
      excited: Frozen.of(excited_resonances(driveline.engine, spectra)),
    }
  })
}
