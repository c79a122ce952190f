// Finds the resonances that working speeds excite, without solving for any.
//
// The excited frequencies lie in a few bands, so it's enough to count the modes below each band's
// edges. At one frequency the gears' thresholds are always reached in the same order, so the total
// over all the gears settles each gear's count. Couplings with the same totals therefore have the
// same resonances, and only one of each such group has to be looked at gear by gear.
import parallel
import ./catalog { Coupling }
import ./driveline { Driveline, Gear }
import ./engine { Engine, critical_speed }
import ./holzer { CouplingLanes, lanes }
import ./resonance { Resonance }
import ./trials { Trials, width }

pub type Bands {
  // The squared frequency at which each band starts, and then the one just past its end.
  edges: List<F64>,
  // Each edge has two lanes, which are a step of the grid below it and a step above.
  rows: List<Trials>,
}

pub fn Bands.new(driveline: Driveline) -> Bands {
  edges = edges_of(driveline.engine)
  rows = edges.chunks(width / 2).map(in_row => {
    var row = [1.0; width]
    for i, edge in in_row {
      (row[2 * i], row[2 * i + 1]) = (holzer.step(edge, -1), holzer.step(edge, 1))
    }

    row
  })

  Bands { edges, rows: trials.prepare(driveline, rows) }
}

// Orders rise, and so do their bands. Those that overlap are joined.
fn edges_of(engine: Engine) -> List<F64> {
  var edges = List<F64>()
  for order in engine.orders {
    start = holzer.first_on_grid(hertz => critical_speed(hertz, order).rpm >= engine.min_rpm)
    end = holzer.first_on_grid(hertz => critical_speed(hertz, order).rpm > engine.max_rpm)
    if edges.last() is some(last_end) and start <= last_end {
      edges.pop()
    } else {
      edges.push(start)
    }

    edges.push(end)
  }

  edges
}

// Groups of couplings that have the same resonances, numbered from 0, with an example of each.
pub type Groups { numbers: Map<List<Int>, u32> = Map(), pub readonly examples: List<Coupling> = [] }

pub fn Groups.new() -> Groups { Groups {} }

fn Groups.number_of(edit self, key: [Int], coupling: Coupling) -> u32 {
  if @numbers.get(key) is some(number) { return number }

  number = u32(@examples.size)
  @numbers[key] = number
  @examples.push(coupling)
  number
}

// Adds any of the other groups that are new, and returns the number that each of them has here.
pub fn Groups.merge(edit self, other: Groups) -> List<u32> {
  other.numbers.map((key, number) => @number_of(key, other.examples[number]))
}

// Returns the number of each coupling's group.
pub fn Bands.sort_into(self, edit groups: Groups, couplings: [Coupling]) -> List<u32> {
  edges = @edges.size
  var numbers = List<u32>(), keys = List.filled(lanes * edges, 0)
  for batch in couplings.chunks(lanes) {
    fitted = CouplingLanes.of(batch)
    var is_on_edge = [false; lanes]
    for edge in 0..edges {
      (row, lane) = (@rows[2 * edge / width], 2 * edge % width)
      (below, above) = (row.totals(lane, fitted), row.totals(lane + 1, fitted))
      for k in 0..lanes {
        keys[k * edges + edge] = below[k]
        is_on_edge[k] |= below[k] != above[k]
      }
    }

    for k, coupling in batch {
      numbers.push(
        if is_on_edge[k] {
          groups.number_of(own_key(coupling), coupling)
        } else {
          groups.number_of(keys.chunk(k, edges), coupling)
        }
      )
    }
  }

  numbers
}

// If a mode is so near an edge that rounding could move it across, the totals can't be trusted, and
// only the very same coupling may share a group. Other keys have an even size.
fn own_key(coupling: Coupling) -> List<Int> {
  values = [coupling.stiffness, coupling.input_inertia, coupling.output_inertia]
  values.map(value => Int.wrap(value.bits()))
}

// Passes `use` what `resonance.excited_resonances` would return for each coupling.
pub fn Bands.excited<T: Owned>(
  self,
  driveline: Driveline,
  couplings: [Coupling],
  use: pure fn([Resonance]) -> T,
) -> List<T> {
  batches = parallel.map(couplings.chunks(lanes).list(), batch => {
    fitted = CouplingLanes.of(batch)
    var excited = List.filled(batch.size, List<Resonance>())
    for gear, Gear { chain, .. } in driveline.gears {
      for band in @edges.chunks(2) {
        before = holzer.count_modes_below_one(chain, fitted, band[0])
        through = holzer.count_modes_below_one(chain, fitted, band[1])
        for k, edit found in excited {
          for mode in before[k] + 1..=through[k] { found.push(Resonance { gear, mode }) }
        }
      }
    }

    excited.map(found => use(found))
  })

  var results = List<T>()
  for batch in take batches { results.append(batch) }
  results
}
