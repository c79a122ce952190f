// Finds each coupling's margin, while solving only the one or two modes that could set it.
//
// For each order, the margin is narrowest at one frequency, its center, and widens on both sides.
// So the speeds within any given margin are a window around each center. A ladder has a rung for
// each of a rising series of margins, with sweeps kept at both ends of each window. A search of the
// rungs finds the first whose windows hold a mode in any gear, and just those modes are solved.
import math { tau }
import cpu/simd512
import ./catalog { Coupling }
import ./driveline { Driveline }
import ./engine { CriticalSpeed, Engine, critical_speed }
import ./holzer { CouplingLanes, Searches, lanes }
import ./resonance { Approach, Resonance }
import ./trials { Question, Trials, width }

// In a row of trials, each order has an even lane for its window's lower end, and the next lane for
// its upper end.
const orders_per_row = width / 2
const lower_ends: u8 = 0b0101_0101

pub type Ladder {
  // Rung 0 has the centers, and the top one is number `height`, a power of two.
  height: Size,
  rows_per_rung: Size,
  rows: List<Trials>,
  // For each rung, no mode outside its windows has a narrower margin than this.
  narrowest_outside: List<F64>,
}

pub fn Ladder.new(driveline: Driveline, height: Size) -> Ladder {
  require height.is_power_of_two()

  engine = driveline.engine
  var rows = List<[F64; width]>(), narrowest_outside = List<F64>()
  for rung in 0..=height {
    margin = rung_margin(engine, F64(rung) / F64(height))
    var narrowest = F64.infinity()
    for orders in engine.orders.chunks(orders_per_row) {
      // Spare lanes have the same trial on every rung, so they never find a mode.
      var row = [1.0; width]
      for i, order in orders {
        low = trial_at(engine.min_rpm * (1.0 - margin), order)
        high = if rung == 0 { low } else { trial_at(engine.max_rpm * (1.0 + margin), order) }
        (row[2 * i], row[2 * i + 1]) = (low, high)
        narrowest = min(narrowest, margin_outside(engine, order, low, high))
      }

      rows.push(row)
    }

    narrowest_outside.push(narrowest)
  }

  Ladder {
    height,
    rows_per_rung: engine.orders.size.ceil_div(orders_per_row),
    rows: trials.prepare(driveline, rows),
    narrowest_outside,
  }
}

// Rungs go from the centers' margin up to 100%. They're closest together at the bottom, since a
// margin is only likely to be there if the modes are crowded.
fn rung_margin(engine: Engine, part_of_height: F64) -> F64 {
  at_center = (engine.min_rpm - engine.max_rpm) / (engine.min_rpm + engine.max_rpm)
  at_center + (1.0 - at_center) * part_of_height.powi(3)
}

fn trial_at(rpm: F64, order: F64) -> F64 { holzer.on_grid((rpm * order / 60.0 * tau).powi(2)) }

// Rounding may count a mode as outside a window when it's just inside, so this allows for a step of
// the grid at each end.
fn margin_outside(engine: Engine, order: F64, low: F64, high: F64) -> F64 {
  slowest = critical_speed(holzer.to_hertz(low), order).rpm
  fastest = critical_speed(holzer.to_hertz(holzer.step_down(high)), order).rpm
  min(engine.margin_below(slowest), engine.margin_above(fastest))
}

// Returns what `resonance.closest_approach` would for each coupling, except where `is_unsure`.
pub fn Ladder.closest_approaches(
  self,
  driveline: Driveline,
  couplings: [Coupling],
) -> List<Approach> {
  var solver = Solver { queues: List.filled(driveline.gears.size, Queue {}), closest: [] }
  solver.closest.reserve_exact(couplings.size)
  var climbs = List.filled(@rows_per_rung, Climb {})
  for batch in couplings.chunks(lanes) {
    fitted = CouplingLanes.of(batch)
    @count_to_centers(fitted, edit climbs)
    clear = @last_clear_rungs(fitted, batch.size, edit climbs)
    first = solver.closest.size
    for rung in clear[..batch.size] { solver.closest.push(to_beat(@narrowest_outside[rung + 1])) }
    @queue_modes(driveline, fitted, clear[..batch.size], climbs, first, edit solver)
  }

  for gear in 0..driveline.gears.size { solver.solve_queue(driveline, gear) }
  take solver.closest
}

// Stands for all the modes that won't be solved. There's no mode 0, so it wins any tie.
fn to_beat(margin: F64) -> Approach {
  Approach {
    resonance: Resonance { gear: 0, mode: 0 },
    speed: CriticalSpeed { order: 0.0, rpm: 0.0 },
    margin,
  }
}

// The margin is off the top of the ladder, or so near a rung that a mode beyond it might tie.
pub fn is_unsure(approach: Approach) -> Bool { approach.resonance.mode == 0 }

// A batch of couplings on its way up one row of the ladder.
type Climb {
  // A window holds a mode if the total at its lower end is less than the center's, or the total at
  // its upper end is more. These are the totals that tell.
  wanted: [[Int; width]; lanes] = [[0; width]; lanes],
  // A bit for each lane that may have a mode short of the lowest rung that isn't known to be clear.
  occupied: [u8; lanes] = [0; lanes],
  tried: [u8; lanes] = [0; lanes],
}

fn Ladder.count_to_centers(self, fitted: CouplingLanes, edit climbs: [Climb]) {
  for row, edit climb in climbs {
    climb.occupied = [0xff; lanes]
    for i in 0..orders_per_row {
      for k, total in @rows[row].totals(2 * i, fitted) {
        (climb.wanted[k][2 * i], climb.wanted[k][2 * i + 1]) = (total, total + 1)
      }
    }
  }
}

// For each coupling, returns the highest rung short of the top whose windows hold no mode. The
// couplings take each step together, so that none waits for its own last step.
simd fn Ladder.last_clear_rungs(
  self,
  fitted: CouplingLanes,
  used: Size,
  edit climbs: [Climb],
) -> [Int; lanes] {
  require used <= lanes

  simd512.enable()
  var clear = [0; lanes], step = @height / 2, questions = [Question {}; lanes]
  while step > 0 {
    var in_any_row = [u8(0); lanes]
    for row, edit climb in climbs {
      for k in 0..used {
        questions[k] = @ends(clear[k] + step, row).ask(fitted, k, climb.wanted[k])
      }

      for k in 0..used {
        climb.tried[k] = @ends(clear[k] + step, row).answer(questions[k]) ^ lower_ends
      }

      for k in 0..lanes { in_any_row[k] |= climb.tried[k] }
    }

    for edit climb in climbs {
      for k in 0..lanes {
        climb.occupied[k] = if in_any_row[k] == 0 { climb.occupied[k] } else { climb.tried[k] }
      }
    }

    for k in 0..lanes {
      clear[k] += if in_any_row[k] == 0 { step } else { 0 }
    }

    step /= 2
  }

  clear
}

inline fn Ladder.ends(self, rung: Int, row: Int) -> read Trials {
  @rows[rung * @rows_per_rung + row]
}

// Queues every mode that lies between each coupling's last clear rung and the next one.
simd fn Ladder.queue_modes(
  self,
  driveline: Driveline,
  fitted: CouplingLanes,
  clear: [Int],
  climbs: [Climb],
  first_coupling: Size,
  edit solver: Solver,
) {
  simd512.enable()
  for row, climb in climbs {
    for k, rung in clear {
      var left = climb.occupied[k]
      while left != 0 {
        lane = left.trailing_zeros()
        left &= left - 1
        low = @ends(rung + 1 - lane % 2, row)
        high = @ends(rung + lane % 2, row)
        trials.each_mode_between(low, high, lane, fitted, k, (gear, mode) => {
          edit queue = solver.queues[gear]
          at = queue.size
          queue.searches.fitted.copy_lane(at, fitted, k)
          queue.searches.wanted[at] = mode
          queue.searches.low[at] = low.omega_squared[lane]
          queue.searches.high[at] = high.omega_squared[lane]
          queue.couplings[at] = first_coupling + k
          queue.orders[at] = driveline.engine.orders[row * orders_per_row + lane / 2]
          queue.size += 1
          if queue.size == lanes { solver.solve_queue(driveline, gear) }
        })
      }
    }
  }
}

// Gathers each gear's searches until they fill the lanes, and keeps each coupling's closest answer.
type Solver { queues: List<Queue>, closest: List<Approach> }

type Queue {
  size: Size = 0,
  searches: Searches = Searches {},
  couplings: [Int; lanes] = [0; lanes],
  orders: [F64; lanes] = [1.0; lanes],
}

fn Solver.solve_queue(edit self, driveline: Driveline, gear: Size) {
  edit queue = @queues[gear]
  if queue.size == 0 { return }

  hertz = holzer.close_in(driveline.gears[gear].chain, queue.searches, queue.size)
  for k in 0..queue.size {
    speed = critical_speed(hertz[k], queue.orders[k])
    approach = Approach {
      resonance: Resonance { gear, mode: queue.searches.wanted[k] },
      speed,
      margin: driveline.engine.margin_at(speed.rpm),
    }

    edit closest = @closest[queue.couplings[k]]
    if comes_first(approach, closest) { closest = approach }
  }

  queue.size = 0
}

// A tie goes to the first gear, then the lowest mode, and then the lowest order.
fn comes_first(a: Approach, b: Approach) -> Bool {
  (a.margin, a.resonance.gear, a.resonance.mode, a.speed.order)
    < (b.margin, b.resonance.gear, b.resonance.mode, b.speed.order)
}
