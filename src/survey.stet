// Tries every coupling in every gear.
import ./bands { Bands }
import ./catalog { Coupling }
import ./driveline { Driveline }
import ./holzer
import ./in_full
import ./ladder { Ladder }
import ./resonance { Approach, Resonance }

// How a coupling does over all the gears. `excited` has the resonances that working speeds excite.
pub data Outcome { coupling: Coupling, closest: Approach, excited: List<Resonance> }

// The sweeps that all of a catalog's couplings share.
pub type Survey { pub readonly driveline: Driveline, pub readonly bands: Bands, ladder: Ladder? }

// The number of couplings only has to be roughly right.
pub fn Survey.new(take driveline: Driveline, couplings: Size) -> Survey {
  height = ladder_height(driveline, couplings)
  Survey {
    bands: Bands.new(driveline),
    ladder: if ladder.helps(driveline.engine, height) {
      Ladder.new(driveline, height)
    } else {
      none
    },
    driveline,
  }
}

// More rungs leave fewer modes to solve for each coupling, but take longer to prepare and to
// search.
const most_rungs = 256
const most_kept_sweeps = 1 << 20

fn ladder_height(driveline: Driveline, couplings: Size) -> Size {
  sweeps_per_rung = 2 * driveline.engine.orders.size * driveline.gears.size
  limit = min(min((couplings / 2).isqrt(), most_rungs), most_kept_sweeps / sweeps_per_rung)
  var height = 1
  while 2 * height <= limit { height *= 2 }
  height
}

pub fn Survey.closest_approaches(self, couplings: [Coupling]) -> List<Approach> {
  some(rungs) = @ladder else return couplings.chunks(holzer.lanes)
    .list()
    .flat_map(batch => in_full.closest_approaches(@driveline, batch))
  var approaches = rungs.closest_approaches(@driveline, couplings), unsure = List<Size>()
  for i, approach in approaches {
    if ladder.is_unsure(approach) { unsure.push(i) }
  }

  for batch in unsure.chunks(holzer.lanes) {
    solved = in_full.closest_approaches(@driveline, batch.map(i => couplings[i]))
    for k, i in batch { approaches[i] = solved[k] }
  }

  approaches
}
