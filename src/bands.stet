// Finds the resonances that working speeds excite, without solving for any.
//
// The excited frequencies lie in a few bands, so it's enough to count the modes below each band's
// edges. At one frequency the gears' thresholds are always reached in the same order, so the total
// over all the gears settles each gear's count. Couplings with the same totals therefore have the
// same resonances, and only one of each such group has to be looked at gear by gear.
part proofs/bands

import ./catalog { Coupling }
import ./driveline { Driveline, Gear }
import ./engine { Engine, critical_speed }
import ./groups { Groups }
import ./holzer {
  CouplingLanes, can_be_mode, fitting, is_on_grid, lanes, modes_below, point_hertz, roots_rise,
}
import ./quantity { Quantity }
import ./resonance { Resonance, has_mode, hertz_of, is_counted_soundly, lists_excited }
import ./trials { Trials, width }

// The squared frequency at which a band starts, and the one just past its end.
data Band { start: F64, end: F64 }

spec fn Band.holds(self, point: u64) -> Bool { @start.bits() <= point < @end.bits() }

spec fn Band.is_on_grid(self) -> Bool { is_on_grid(@start.bits()) and is_on_grid(@end.bits()) }

spec fn rpm_at(point: u64, order: F64) -> F64 { 60.0 * point_hertz(point) / order }

// The bands hold just those points that a working speed excites, at one of the first `orders`
// orders.
spec fn cover(bands: [Band], engine: Engine, orders: Int) -> Bool {
  every point: u64 {
    if can_be_mode(point) {
      (any band in bands { band.holds(point) }) == any i in 0..min(orders, engine.orders.size) {
        engine.works_at(rpm_at(point, engine.orders[i]))
      }
    }
  }
}

pub type Bands {
  pub readonly engine: ProofOnly<Engine>,
  bands: List<Band>,
  // Each edge has two lanes, which are a step of the grid below it and a step above.
  rows: List<Trials>,
}
  claim every band in @bands { band.is_on_grid() }
  claim if roots_rise() { cover(@bands, @engine, @engine.orders.size) }

pub fn Bands.new(driveline: Driveline) -> Bands {
  claim identical(result.engine, driveline.engine)

  bands = bands_of(driveline.engine)
  rows = edges_of(bands).chunks(width / 2).map(in_row => {
    var row = [1.0; width]
    for i, edge in in_row {
      (row[2 * i], row[2 * i + 1]) = (holzer.step(edge, -1), holzer.step(edge, 1))
    }

    row
  })

  Bands { engine: proof_only(driveline.engine), bands, rows: trials.prepare(driveline, rows) }
}

fn edges_of(bands: [Band]) -> List<F64> { bands.flat_map(band => [band.start, band.end]) }

// Orders rise, and so do their bands. Those that overlap are joined.
fn bands_of(engine: Engine) -> List<Band> {
  claim every band in result { band.is_on_grid() }
  claim if roots_rise() { cover(result, engine, engine.orders.size) }

  var bands = [band_of(engine, engine.orders[0])].list()
  for i in 1..engine.orders.size {
    invariant bands.size > 0 and every band in bands { band.is_on_grid() }
    invariant if roots_rise() {
      cover(bands, engine, i)
        and ends_with_order(bands[bands.size - 1], engine, engine.orders[i - 1])
    }

    next = band_of(engine, engine.orders[i])
    prove every point: u64 {
      if can_be_mode(point) {
        rpm_at(point, engine.orders[i]) <= rpm_at(point, engine.orders[i - 1])
      }
    }

    spec before = bands
    last = bands[bands.size - 1]
    if next.start.bits() <= last.end.bits() {
      bands[bands.size - 1].end = next.end
    } else {
      bands.push(next)
    }

    prove every point: u64 {
      if roots_rise() and can_be_mode(point) {
        (any band in bands { band.holds(point) })
          == (next.holds(point) or any band in before { band.holds(point) })
      }
    }
  }

  bands
}

fn band_of(engine: Engine, order: Quantity) -> Band {
  claim result.is_on_grid()
  claim every point: u64 {
    if roots_rise() and can_be_mode(point) {
      (point >= result.start.bits()) == (rpm_at(point, order) >= engine.min_rpm)
        and (point >= result.end.bits()) == (rpm_at(point, order) > engine.max_rpm)
    }
  }

  prove holzer.holds_upward(hertz => critical_speed(hertz, order).rpm >= engine.min_rpm)
  prove holzer.holds_upward(hertz => critical_speed(hertz, order).rpm > engine.max_rpm)
  Band {
    start: holzer.first_on_grid(hertz => critical_speed(hertz, order).rpm >= engine.min_rpm),
    end: holzer.first_on_grid(hertz => critical_speed(hertz, order).rpm > engine.max_rpm),
  }
}

// Couplings that have the same key are taken to have the same resonances. That's only tested.
pub spec fn Bands.key_of(self, coupling: Coupling) -> List<Int> {
  opaque

  edges = 2 * @bands.size
  if any edge in 0..edges { @total(2 * edge, coupling) != @total(2 * edge + 1, coupling) } {
    own_key(coupling)
  } else {
    range_list(0, edges).map(edge => @total(2 * edge, coupling))
  }
}

spec fn Bands.total(self, trial: Int, coupling: Coupling) -> Int {
  row = @rows.get(trial / width) else return 0
  if trial < 0 { 0 } else { row.total(trial % width, fitting(coupling), row.gears) }
}

// Returns the number of each coupling's group.
pub fn Bands.sort_into(self, edit groups: Groups, couplings: [Coupling]) -> List<u32> {
  proved require identical(groups.bands, self)
  claim identical(groups.bands, self) and result.size == couplings.size
  claim every i, number in result { groups.has(number, couplings[i]) }

  edges = 2 * @bands.size
  var numbers = List<u32>(), totals = List.filled(edges, [0; lanes]), key = List.filled(edges, 0)
  for first in 0..couplings.size by lanes {
    invariant identical(groups.bands, self) and numbers.size == min(first, couplings.size)
    invariant every i, number in numbers { groups.has(number, couplings[i]) }

    batch = couplings[first..min(first + lanes, couplings.size)]
    is_on_edge = @count_at_edges(batch, edit totals)
    for k, coupling in batch {
      for edge, edit total in key { total = totals[edge][k] }
      numbers.push(
        if is_on_edge[k] {
          groups.number_of(own_key(coupling), coupling)
        } else {
          groups.number_of(key, coupling)
        }
      )
    }
  }

  numbers
}

// Fills in each coupling's total at each edge, and returns whether any of its modes is right on
// one.
inline fn Bands.count_at_edges(
  self,
  batch: [Coupling],
  edit totals: [[Int; lanes]],
) -> [Bool; lanes] {
  claim every edge, row in totals {
    every k in 0..min(batch.size, lanes) { row[k] == @total(2 * edge, batch[k]) }
  }

  claim every k in 0..min(batch.size, lanes) {
    result[k]
      == any edge in 0..totals.size { @total(2 * edge, batch[k]) != @total(2 * edge + 1, batch[k]) }
  }

  fitted = CouplingLanes.of(batch)
  var is_on_edge = [false; lanes]
  for edge in 0..totals.size {
    (row, lane) = (@rows[2 * edge / width], 2 * edge % width)
    (below, above) = (row.totals(lane, fitted), row.totals(lane + 1, fitted))
    prove every k, coupling in batch {
      below[k] == @total(2 * edge, coupling) and above[k] == @total(2 * edge + 1, coupling)
    }

    totals[edge] = below
    for k in 0..lanes { is_on_edge[k] |= below[k] != above[k] }
  }

  is_on_edge
}

// If a mode is so near an edge that rounding could move it across, the totals can't be trusted, and
// only the very same coupling may share a group. Other keys have an even size.
fn own_key(coupling: Coupling) -> [Int; 3] {
  Coupling { stiffness, input_inertia, output_inertia, .. } = coupling
  [Int.wrap(stiffness.bits()), Int.wrap(input_inertia.bits()), Int.wrap(output_inertia.bits())]
}

// Returns what `resonance.excited_resonances` would for each of a batch of couplings.
pub fn Bands.excited(self, driveline: Driveline, batch: [Coupling]) -> List<List<Resonance>> {
  require batch.size <= lanes
  proved require identical(@engine, driveline.engine)
  claim result.size == batch.size
  claim every k, coupling in batch {
    if roots_rise() and is_counted_soundly(driveline, coupling) {
      lists_excited(driveline, coupling, result[k])
    }
  }

  fitted = CouplingLanes.of(batch)
  var excited = List.filled(batch.size, List<Resonance>())
  for gear, Gear { chain, .. } in driveline.gears {
    invariant excited.size == batch.size and every k, list in excited {
      every found: Resonance {
        list.has(found) == (found.gear < gear and is_counted(driveline, batch[k], @bands, found))
      }
    }

    for done, band in @bands {
      invariant excited.size == batch.size and every k, list in excited {
        every found: Resonance {
          list.has(found)
            == ((found.gear < gear and is_counted(driveline, batch[k], @bands, found))
              or (found.gear == gear and is_counted(driveline, batch[k], @bands[..done], found)))
        }
      }

      before = holzer.count_modes_below_one(chain, fitted, band.start)
      through = holzer.count_modes_below_one(chain, fitted, band.end)
      add_modes(edit excited, gear, before, through)
    }
  }

  prove every coupling in batch {
    every found: Resonance {
      if roots_rise() and is_counted_soundly(driveline, coupling) {
        is_counted(driveline, coupling, @bands, found)
          == (has_mode(driveline, found)
            and driveline.engine.excites(hertz_of(driveline, coupling, found)))
      }
    }
  } by {
    counted_is_excited(self, driveline, coupling)
  }

  excited
}

inline fn add_modes(
  edit lists: [List<Resonance>],
  gear: Size,
  before: [Int; lanes],
  through: [Int; lanes],
) {
  require lists.size <= lanes
  claim every k, list in lists {
    every found: Resonance {
      list.has(found)
        == ((old lists)[k].has(found)
          or (found.gear == gear and before[k] < found.mode <= through[k]))
    }
  }

  for k, edit list in lists {
    for mode in before[k]..through[k] { list.push(Resonance { gear, mode: mode + 1 }) }
  }
}
