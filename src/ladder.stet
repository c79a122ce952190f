// Finds each coupling's margin, while solving only the one or two modes that could set it.
//
// For each order, the margin is narrowest at one frequency, its center, and widens on both sides.
// So the speeds within any given margin are a window around each center. A ladder has a rung for
// each of a rising series of margins, with sweeps kept at both ends of each window. A search of the
// rungs finds the first whose windows hold a mode in any gear, and just those modes are solved.
import math { tau }
import cpu/simd512
import ./catalog { Coupling }
import ./driveline { Driveline }
import ./engine { Engine, critical_speed }
import ./holzer { CouplingLanes, Searches, lanes }
import ./resonance { Approach, Resonance }
import ./trials { Trials, width }

// In a row of trials, each order has an even lane for its window's lower end, and the next lane for
// its upper end.
const orders_per_row = width / 2
const lower_ends: u8 = 0b0101_0101

pub type Ladder {
  // Rung 0 has the centers, and the top one is number `height`, a power of two.
  height: Size,
  rows_per_rung: Size,
  rows: List<Trials>,
  // For each rung, no mode outside its windows has a narrower margin than this.
  narrowest_outside: List<F64>,
}

pub fn Ladder.new(driveline: Driveline, height: Size) -> Ladder {
  require height.is_power_of_two()

  engine = driveline.engine
  var rows = List<[F64; width]>(), narrowest_outside = List<F64>()
  for rung in 0..=height {
    margin = rung_margin(engine, F64(rung) / F64(height))
    var narrowest = F64.infinity()
    for orders in engine.orders.chunks(orders_per_row) {
      // Spare lanes have the same trial on every rung, so they never find a mode.
      var row = [1.0; width]
      for i, order in orders {
        low = trial_at(engine.min_rpm * (1.0 - margin), order)
        high = if rung == 0 { low } else { trial_at(engine.max_rpm * (1.0 + margin), order) }
        (row[2 * i], row[2 * i + 1]) = (low, high)
        narrowest = min(narrowest, margin_outside(engine, order, low, high))
      }

      rows.push(row)
    }

    narrowest_outside.push(narrowest)
  }

  Ladder {
    height,
    rows_per_rung: engine.orders.size.ceil_div(orders_per_row),
    rows: trials.prepare(driveline, rows),
    narrowest_outside,
  }
}

// Rungs go from the centers' margin up to 100%. They're closest together at the bottom, since a
// margin is only likely to be there if the modes are crowded.
fn rung_margin(engine: Engine, part_of_height: F64) -> F64 {
  at_center = (engine.min_rpm - engine.max_rpm) / (engine.min_rpm + engine.max_rpm)
  at_center + (1.0 - at_center) * part_of_height.powi(3)
}

fn trial_at(rpm: F64, order: F64) -> F64 { holzer.on_grid((rpm * order / 60.0 * tau).powi(2)) }

// Rounding may count a mode as outside a window when it's just inside, so this allows for a step of
// the grid at each end.
fn margin_outside(engine: Engine, order: F64, low: F64, high: F64) -> F64 {
  slowest = critical_speed(holzer.to_hertz(low), order).rpm
  fastest = critical_speed(holzer.to_hertz(holzer.step_down(high)), order).rpm
  min(engine.margin_below(slowest), engine.margin_above(fastest))
}

// Returns what `resonance.closest_approach` would for each coupling. It's none if the margin is off
// the top of the ladder, or too near a rung to be sure of.
pub fn Ladder.closest_approaches(
  self,
  driveline: Driveline,
  couplings: [Coupling],
) -> List<Approach?> {
  var solver = Solver.new(driveline, couplings.size), limits = List<F64>()
  var wanted = List.filled(@rows_per_rung * lanes, [0; width])
  for batch in couplings.chunks(lanes) {
    fitted = CouplingLanes.of(batch)
    @count_to_centers(fitted, edit wanted)
    clear = @last_clear_rungs(fitted, batch.size, wanted)
    @queue_modes(driveline, fitted, clear[..batch.size], wanted, limits.size, edit solver)
    for rung in clear[..batch.size] { limits.push(@narrowest_outside[rung + 1]) }
  }

  for gear in 0..driveline.gears.size { solver.solve_queue(driveline, gear) }
  List.filled_by(couplings.size, i => {
    if solver.closest[i] is some(closest) and closest.margin < limits[i] { closest } else { none }
  })
}

// A window holds a mode if the total at its lower end is less than the center's, or the total at
// its upper end is more. `wanted` gets those two totals, for each row and then each coupling.
fn Ladder.count_to_centers(self, fitted: CouplingLanes, edit wanted: [[Int; width]]) {
  for row, centers in @rows[..@rows_per_rung] {
    edit in_row = wanted.chunk(row, lanes)
    for i in 0..orders_per_row {
      for k, total in centers.totals(2 * i, fitted) {
        (in_row[k][2 * i], in_row[k][2 * i + 1]) = (total, total + 1)
      }
    }
  }
}

// For each coupling, returns the highest rung short of the top whose windows hold no mode. The
// couplings take each step together, so that none waits for its own last step.
simd fn Ladder.last_clear_rungs(
  self,
  fitted: CouplingLanes,
  used: Size,
  wanted: [[Int; width]],
) -> [Int; lanes] {
  require used <= lanes

  var clear = [0; lanes], step = @height / 2
  while step > 0 {
    var occupied = [u8(0); lanes]
    for row in 0..@rows_per_rung {
      in_row = wanted.chunk(row, lanes)
      for k in 0..used {
        ends = @rows[(clear[k] + step) * @rows_per_rung + row]
        occupied[k] |= ends.reaches(fitted, k, in_row[k]) ^ lower_ends
      }
    }

    for k in 0..lanes {
      clear[k] += if occupied[k] == 0 { step } else { 0 }
    }

    step /= 2
  }

  clear
}

// Queues every mode that lies between each coupling's last clear rung and the next one.
simd fn Ladder.queue_modes(
  self,
  driveline: Driveline,
  fitted: CouplingLanes,
  clear: [Int],
  wanted: [[Int; width]],
  first_coupling: Size,
  edit solver: Solver,
) {
  simd512.enable()
  for row in 0..@rows_per_rung {
    var occupied = [u8(0); lanes]
    for k, rung in clear {
      ends = @rows[(rung + 1) * @rows_per_rung + row]
      occupied[k] = ends.reaches(fitted, k, wanted[row * lanes + k]) ^ lower_ends
    }

    for k, rung in clear {
      var left = occupied[k]
      while left != 0 {
        lane = left.trailing_zeros()
        left &= left - 1
        low = @rows[(rung + 1 - lane % 2) * @rows_per_rung + row]
        high = @rows[(rung + lane % 2) * @rows_per_rung + row]
        order = driveline.engine.orders[row * orders_per_row + lane / 2]
        trials.each_mode_between(low, high, lane, fitted, k, (gear, mode) => {
          edit queue = solver.queues[gear]
          at = queue.size
          queue.searches.fitted.copy_lane(at, fitted, k)
          queue.searches.wanted[at] = mode
          queue.searches.low[at] = low.omega_squared[lane]
          queue.searches.high[at] = high.omega_squared[lane]
          (queue.couplings[at], queue.orders[at]) = (first_coupling + k, order)
          queue.size += 1
          if queue.size == lanes { solver.solve_queue(driveline, gear) }
        })
      }
    }
  }
}

// Gathers each gear's searches until they fill the lanes, and keeps each coupling's closest answer.
type Solver { queues: List<Queue>, closest: List<Approach?> }

type Queue {
  size: Size = 0,
  searches: Searches = Searches {},
  couplings: [Int; lanes] = [0; lanes],
  orders: [F64; lanes] = [1.0; lanes],
}

fn Solver.new(driveline: Driveline, couplings: Size) -> Solver {
  Solver {
    queues: List.filled(driveline.gears.size, Queue {}),
    closest: List<Approach?>.filled(couplings, none),
  }
}

fn Solver.solve_queue(edit self, driveline: Driveline, gear: Size) {
  edit queue = @queues[gear]
  if queue.size == 0 { return }

  hertz = holzer.close_in(driveline.gears[gear].chain, queue.searches, queue.size)
  for k in 0..queue.size {
    speed = critical_speed(hertz[k], queue.orders[k])
    approach = Approach {
      resonance: Resonance { gear, mode: queue.searches.wanted[k] },
      speed,
      margin: driveline.engine.margin_at(speed.rpm),
    }

    edit closest = @closest[queue.couplings[k]]
    if closest is some(so_far) and not comes_first(approach, so_far) { continue }
    closest = approach
  }

  queue.size = 0
}

// A tie goes to the first gear, then the lowest mode, and then the lowest order.
fn comes_first(a: Approach, b: Approach) -> Bool {
  (a.margin, a.resonance.gear, a.resonance.mode, a.speed.order)
    < (b.margin, b.resonance.gear, b.resonance.mode, b.speed.order)
}
