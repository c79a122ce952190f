// Finds each coupling's margin, while solving only the one or two modes that could set it.
//
// For each order, the margin is narrowest at one frequency, its center, and widens on both sides.
// So the speeds within any given margin are a window around each center. A ladder has a rung for
// each of a rising series of margins, with sweeps kept at both ends of each window. A search of the
// rungs finds the first whose windows hold a mode in any gear, and just those modes are solved.
//
// Where many gears have nearly the same mode, only the likeliest is solved at first. One more sweep
// of each gear then shows which of the others could still match it.
import math { tau }
import cpu/simd512
import ./catalog { Coupling }
import ./driveline { Driveline }
import ./engine { Engine, critical_speed }
import ./holzer { CouplingLanes, lanes }
import ./resonance { Approach, Resonance, is_real }
import ./solver { Search, Solver, is_unsure }
import ./trials { Lane, Question, Trials, width }

// In a row of trials, each order has an even lane for its window's lower end, and the next lane for
// its upper end.
const orders_per_row = width / 2
const lower_ends: u8 = 0b0101_0101

pub type Ladder {
  // Rung 0 has the centers, and the top one is number `height`, a power of two.
  height: Size,
  rows_per_rung: Size,
  rows: List<Trials>,
  // For each rung, no mode outside its windows has a narrower margin than this.
  narrowest_outside: List<F64>,
}

pub fn Ladder.new(driveline: Driveline, height: Size) -> Ladder {
  require height.is_power_of_two()

  engine = driveline.engine
  var rows = List<[F64; width]>(), narrowest_outside = List<F64>()
  for rung in 0..=height {
    margin = rung_margin(engine, F64(rung) / F64(height))
    var narrowest = F64.infinity()
    for orders in engine.orders.chunks(orders_per_row) {
      // Spare lanes have the same trial on every rung, so they never find a mode.
      var row = [1.0; width]
      for i, order in orders {
        low = trial_at(engine.min_rpm * (1.0 - margin), order)
        high = if rung == 0 { low } else { trial_at(engine.max_rpm * (1.0 + margin), order) }
        (row[2 * i], row[2 * i + 1]) = (low, high)
        narrowest = min(narrowest, margin_below(engine, order, low))
        narrowest = min(narrowest, margin_above(engine, order, high))
      }

      rows.push(row)
    }

    narrowest_outside.push(narrowest)
  }

  Ladder {
    height,
    rows_per_rung: engine.orders.size.ceil_div(orders_per_row),
    rows: trials.prepare(driveline, rows),
    narrowest_outside,
  }
}

// Rungs go from the centers' margin up to 100%. They're closest together at the bottom, since a
// margin is only likely to be there if the modes are crowded.
fn rung_margin(engine: Engine, part_of_height: F64) -> F64 {
  at_center = (engine.min_rpm - engine.max_rpm) / (engine.min_rpm + engine.max_rpm)
  at_center + (1.0 - at_center) * part_of_height.powi(3)
}

// If the working range is very wide for the number of rungs, even the first one's windows hold so
// many modes that it's quicker to solve them all.
pub fn helps(engine: Engine, height: Size) -> Bool {
  F64(height).powi(3) >= 16.0 * engine.max_rpm / engine.min_rpm
}

fn trial_at(rpm: F64, order: F64) -> F64 { holzer.on_grid((rpm * order / 60.0 * tau).powi(2)) }

// These two give the narrowest margin of any mode that's counted as beyond one end of a window.
// Rounding may count one that's just inside, so they allow for a step of the grid.
fn margin_below(engine: Engine, order: F64, low: F64) -> F64 {
  engine.margin_below(critical_speed(holzer.to_hertz(low), order).rpm)
}

fn margin_above(engine: Engine, order: F64, high: F64) -> F64 {
  engine.margin_above(critical_speed(holzer.to_hertz(holzer.step(high, -1)), order).rpm)
}

// Returns what `resonance.closest_approach` would for each coupling, except where `is_unsure`.
// There the margin is off the top of the ladder, or so near a rung that a mode beyond it might tie.
pub fn Ladder.closest_approaches(
  self,
  driveline: Driveline,
  couplings: [Coupling],
) -> List<Approach> {
  claim result.size == couplings.size

  // That no other mode is closer is only tested.
  claim every i, closest in result {
    is_unsure(closest) or is_real(driveline, couplings[i], closest)
  }

  var solver = Solver.new(driveline, couplings), crowds = List<Crowd>()
  var climbs = List.filled(@rows_per_rung, Climb {})
  for batch in couplings.chunks(lanes) {
    fitted = CouplingLanes.of(batch)
    @count_to_centers(fitted, edit climbs)
    clear = @last_clear_rungs(fitted, batch.size, edit climbs)
    @queue_modes(fitted, clear[..batch.size], climbs, edit solver, edit crowds)
  }

  solver.finish()
  for batch in crowds.chunks(lanes) { @queue_rivals(batch, edit solver) }
  solver.finish()
  solver.closest
}

// A batch of couplings on its way up one row of the ladder.
type Climb {
  // A window holds a mode if the total at its lower end is less than the center's, or the total at
  // its upper end is more. These are the totals that tell.
  wanted: [[Int; width]; lanes] = [[0; width]; lanes],
  // A bit for each lane that may have a mode short of the lowest rung that isn't known to be clear.
  occupied: [u8; lanes] = [0; lanes],
  tried: [u8; lanes] = [0; lanes],
}

fn Ladder.count_to_centers(self, fitted: CouplingLanes, edit climbs: [Climb]) {
  for row, edit climb in climbs {
    climb.occupied = [0xff; lanes]
    for i in 0..orders_per_row {
      for k, total in @rows[row].totals(2 * i, fitted) {
        (climb.wanted[k][2 * i], climb.wanted[k][2 * i + 1]) = (total, total + 1)
      }
    }
  }
}

// For each coupling, returns the highest rung short of the top whose windows hold no mode. The
// couplings take each step together, so that none waits for its own last step.
simd fn Ladder.last_clear_rungs(
  self,
  fitted: CouplingLanes,
  used: Size,
  edit climbs: [Climb],
) -> [Int; lanes] {
  require used <= lanes

  simd512.enable()
  var clear = [0; lanes], step = @height / 2, questions = [Question {}; lanes]
  while step > 0 {
    var in_any_row = [u8(0); lanes]
    for row, edit climb in climbs {
      for k in 0..used {
        questions[k] = @ends(clear[k] + step, row).ask(fitted, k, climb.wanted[k])
      }

      for k in 0..used {
        climb.tried[k] = @ends(clear[k] + step, row).answer(questions[k]) ^ lower_ends
      }

      for k in 0..lanes { in_any_row[k] |= climb.tried[k] }
    }

    for edit climb in climbs {
      for k in 0..lanes {
        climb.occupied[k] = if in_any_row[k] == 0 { climb.occupied[k] } else { climb.tried[k] }
      }
    }

    for k in 0..lanes {
      clear[k] += if in_any_row[k] == 0 { step } else { 0 }
    }

    step /= 2
  }

  clear
}

inline fn Ladder.ends(self, rung: Int, row: Int) -> read Trials {
  @rows[rung * @rows_per_rung + row]
}

// Solving this many modes takes longer than solving one and sweeping every gear.
fn crowd_size(gears: Size) -> Size { 3 + min(gears, 64) / 9 }

// One end of one window, where a coupling has modes in many gears just beyond its last clear rung.
type Crowd { coupling: Size, rung: Size, row: Size, lane: Lane }

// For the next batch of couplings, queues the modes between each one's last clear rung and the
// next.
simd fn Ladder.queue_modes(
  self,
  fitted: CouplingLanes,
  clear: [Int],
  climbs: [Climb],
  edit solver: Solver,
  edit crowds: List<Crowd>,
) {
  claim solver.closest.size == old solver.closest.size + clear.size

  simd512.enable()
  crowd = crowd_size(solver.driveline.gears.size)
  for k, rung in clear {
    coupling = solver.begin(@narrowest_outside[rung + 1])
    for row, climb in climbs {
      inner = @ends(rung, row)
      outer = @ends(rung + 1, row)
      var left = climb.occupied[k]
      while left != 0 {
        lane = left.trailing_zeros()
        left &= left - 1
        queued_all = trials.each_mode_between(
          inner,
          outer,
          lane,
          fitted,
          k,
          crowd,
          (gear, mode) => {
            solver.add(Search {
              coupling,
              resonance: Resonance { gear, mode },
              order: order_in(solver.driveline.engine, row, lane),
              from: inner.omega_squared[lane],
              to: outer.omega_squared[lane],
            })
          },
        )

        if not queued_all { crowds.push(Crowd { coupling, rung, row, lane }) }
      }
    }
  }
}

inline fn order_in(engine: Engine, row: Size, lane: Lane) -> F64 {
  engine.orders[row * orders_per_row + lane / 2]
}

// Queues each crowd's modes that could be as close as the closest so far.
fn Ladder.queue_rivals(self, crowds: [Crowd], edit solver: Solver) {
  driveline = solver.driveline
  var fitted = CouplingLanes {}, limits = [1.0; lanes]
  for k, crowd in crowds {
    fitted.set(k, solver.couplings[crowd.coupling])
    limits[k] = @limit_of_rivals(driveline.engine, crowd, solver.closest[crowd.coupling].margin)
  }

  var at_limits = List.filled(driveline.gears.size, [0; lanes])
  var at_rung = List.filled(driveline.gears.size, 0)
  holzer.count_in_every_gear(driveline, fitted, limits, edit at_limits)
  for k, Crowd { coupling, rung, row, lane } in crowds {
    inner = @ends(rung, row)
    inner.count_by_gear(lane, fitted, k, edit at_rung)
    (order, leader) = (order_in(driveline.engine, row, lane), solver.closest[coupling])
    for gear, count in at_rung {
      other = at_limits[gear][k]
      if other == count { continue }

      (before, last) = if lane % 2 == 0 { (other, count) } else { (count, other) }
      for mode in before + 1..=last {
        rival = Resonance { gear, mode }
        if rival == leader.resonance and order == leader.speed.order { continue }
        search = Search {
          coupling,
          resonance: rival,
          order,
          from: inner.omega_squared[lane],
          to: limits[k],
        }

        solver.add(search)
      }
    }
  }
}

// Returns a trial beyond which no mode of the crowd can match this margin. That's the next rung's,
// if rounding leaves any doubt about a nearer one.
fn Ladder.limit_of_rivals(self, engine: Engine, crowd: Crowd, margin: F64) -> F64 {
  order = order_in(engine, crowd.row, crowd.lane)
  if crowd.lane % 2 == 0 {
    low = holzer.step(trial_at(engine.min_rpm * (1.0 - margin), order), -1)
    if margin_below(engine, order, low) > margin { return low }
  } else {
    high = holzer.step(trial_at(engine.max_rpm * (1.0 + margin), order), 3)
    if margin_above(engine, order, high) > margin { return high }
  }

  @ends(crowd.rung + 1, crowd.row).omega_squared[crowd.lane]
}
