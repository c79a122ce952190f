// Tries every coupling in every gear.
import ./bands { Bands }
import ./catalog { Coupling }
import ./driveline { Driveline }
import ./holzer
import ./in_full
import ./ladder { Ladder }
import ./resonance { Approach, is_real }
import ./solver

// The sweeps that all of a catalog's couplings share.
pub type Survey { pub readonly driveline: Driveline, pub readonly bands: Bands, ladder: Ladder? }
  claim identical(@bands.engine, @driveline.engine)

// The number of couplings only has to be roughly right.
pub fn Survey.new(take driveline: Driveline, couplings: Size) -> Survey {
  claim identical(result.driveline, old driveline)

  height = ladder_height(driveline, couplings)
  Survey {
    bands: Bands.new(driveline),
    ladder: if ladder.helps(driveline.engine, height) {
      Ladder.new(driveline, height)
    } else {
      none
    },
    driveline,
  }
}

pub fn Survey.has_pulses(self) -> Bool { @driveline.engine.has_pulses() }

// More rungs leave fewer modes to solve for each coupling, but take longer to prepare and to
// search.
const most_rungs = 256
const most_kept_sweeps = 1 << 20

fn ladder_height(driveline: Driveline, couplings: Size) -> Size {
  sweeps_per_rung = 2 * driveline.engine.orders.size * driveline.gears.size
  limit = min(min((couplings / 2).isqrt(), most_rungs), most_kept_sweeps / sweeps_per_rung)
  var height = 1
  while 2 * height <= limit { height *= 2 }
  height
}

pub fn Survey.closest_approaches(self, couplings: [Coupling]) -> List<Approach> {
  claim result.size == couplings.size

  // There's no mode 0, so none of the ladder's unsure answers is left.
  claim every i, closest in result { is_real(@driveline, couplings[i], closest) }

  var approaches = if @ladder is some(rungs) {
    rungs.closest_approaches(@driveline, couplings)
  } else {
    List.filled(couplings.size, solver.to_beat(0.0))
  }

  var unsure = List<Size>()
  for i, approach in approaches {
    invariant every j in 0..i {
      unsure.has(j) or is_real(@driveline, couplings[j], approaches[j])
    }

    if solver.is_unsure(approach) { unsure.push(i) }
  }

  for first in 0..unsure.size by holzer.lanes {
    batch = unsure[first..min(first + holzer.lanes, unsure.size)]
    solved = in_full.closest_approaches(@driveline, batch.map(i => couplings[i]))
    for k, i in batch {
      invariant every j, approach in approaches {
        unsure[first + k..].has(j) or is_real(@driveline, couplings[j], approach)
      }

      approaches[i] = solved[k]
    }
  }

  approaches
}
