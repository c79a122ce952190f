// Holzer's sweeps at trial frequencies that every coupling shares.
//
// The sweep from the engine to the coupling is the same whichever coupling is fitted, and so is
// each gear's sweep from the wheels back to it. So those are made once, and kept. A coupling only
// has to pass the engine's torque across itself, and compare that with each gear's threshold, which
// is the torque that would leave none over. The modes below the trial are then the nodes on both
// sides and in the coupling, less one if the torque falls short.
import parallel
import cpu/simd
import sorted/numbers
import ./driveline { Driveline }
import ./holzer { CouplingLanes, Fitting, HalfSweep, lanes }

// The number of trial frequencies that are kept side by side.
pub const width = 8

pub type Lane = Int where 0 <= it < width

// Torques are all for one radian of swing.
pub type Trials {
  pub readonly omega_squared: [F64; width],
  engine_torque: [F64; width],
  pub readonly gears: Size,
  // Each lane has `stride` places in these two, one for each gear and then some spare.
  stride: Size,
  thresholds: List<F64>,
  fewest_modes: List<i32>,
  // The same for all the gears together: the sum of their fewest modes, and their thresholds in
  // rising order. Those go in rows across the lanes, after a row that's always reached and before
  // one that never is.
  fewest_in_all: [Int; width],
  rising: List<F64>,
}

// Makes the sweeps for each row of squared frequencies.
pub fn prepare(driveline: Driveline, rows: [[F64; width]]) -> List<Trials> {
  engine_side = driveline.gears[0].chain.engine_side
  wheel_sides = driveline.gears.map(gear => gear.chain.wheel_side.reversed())
  batches = parallel.map(rows.chunks(lanes / width).list(), batch => {
    var omega_squared = [1.0; lanes]
    for i, row in batch { omega_squared[i * width..(i + 1) * width].copy_from(row) }
    from_engine = holzer.half_sweep(engine_side, omega_squared)
    from_wheels = wheel_sides.map(side => holzer.half_sweep(side, omega_squared))
    List.filled_by(batch.size, i => keep(batch[i], from_engine, from_wheels, i * width))
  })

  var prepared = List<Trials>()
  for batch in take batches { prepared.append(batch) }
  prepared
}

// Keeps the sweeps' lanes from `first` on.
fn keep(
  omega_squared: [F64; width],
  from_engine: HalfSweep,
  from_wheels: [HalfSweep],
  first: Int,
) -> Trials {
  gears = from_wheels.size
  stride = gears.round_up(width)
  var trials = Trials {
    omega_squared,
    engine_torque: [0.0; width],
    gears,
    stride,
    thresholds: List.filled(width * stride, 0.0),
    fewest_modes: List.filled(width * stride, i32(0)),
    fewest_in_all: [0; width],
    rising: List.filled(width * (gears + 2), F64.nan()),
  }

  var rising = List.filled(gears, 0.0)
  for lane in 0..width {
    trials.engine_torque[lane] = from_engine.torque_per_radian[first + lane]
    for gear, sweep in from_wheels {
      fewest = from_engine.nodes[first + lane] + sweep.nodes[first + lane] - 1
      trials.thresholds[lane * stride + gear] = -sweep.torque_per_radian[first + lane]
      trials.fewest_modes[lane * stride + gear] = i32(fewest)
      trials.fewest_in_all[lane] += fewest
    }

    rising.copy_from(trials.thresholds.chunk(lane, stride)[..gears])
    numbers.sort_floats(edit rising)
    trials.rising[lane] = -F64.infinity()
    for i, threshold in rising { trials.rising[(i + 1) * width + lane] = threshold }
  }

  trials
}

// What arrives at the wheels' side of a coupling.
type Arrival { torque: F64, has_node: Bool }

inline fn Trials.cross(self, lane: Lane, fitted: CouplingLanes, k: Int) -> Arrival {
  @arrival(lane, Fitting {
    compliance: fitted.compliance[k],
    input_inertia: fitted.input_inertia[k],
    output_inertia: fitted.output_inertia[k],
  })
}

inline fn Trials.arrival(self, lane: Lane, fitted: Fitting) -> Arrival {
  omega_squared = @omega_squared[lane]
  torque = omega_squared.mul_add(fitted.input_inertia, @engine_torque[lane])
  swing = (-fitted.compliance).mul_add(torque, 1.0)
  Arrival {
    torque: omega_squared.mul_add(fitted.output_inertia, torque / swing),
    has_node: swing < 0.0,
  }
}

// One coupling's total, once its torque has been compared with this many thresholds.
pub spec fn Trials.total(self, lane: Lane, fitted: Fitting, compared: Int) -> Int {
  decreases compared

  arrival = @arrival(lane, fitted)
  if compared <= 0 {
    return @fewest_in_all[lane] + if arrival.has_node { @gears } else { 0 }
  }

  threshold = @thresholds.get(lane * @stride + compared - 1) else return 0
  Int.wrap(@total(lane, fitted, compared - 1) + Int(arrival.torque >= threshold))
}

// For each coupling, counts the modes below one of the trials, in all the gears together.
pub simd fn Trials.totals(self, lane: Lane, fitted: CouplingLanes) -> [Int; lanes] {
  claim every k in 0..lanes { result[k] == @total(lane, fitted.lane(k), @gears) }

  var torques = [0.0; lanes], totals = [0; lanes]
  (fewest, with_node) = (@fewest_in_all[lane], @fewest_in_all[lane] + @gears)
  for k in 0..lanes {
    arrival = @cross(lane, fitted, k)
    torques[k] = arrival.torque
    totals[k] = if arrival.has_node { with_node } else { fewest }
  }

  // A total is at most the number of modes, so it never wraps.
  for gear, threshold in @thresholds.chunk(lane, @stride)[..@gears] {
    invariant every k in 0..lanes { totals[k] == @total(lane, fitted.lane(k), gear) }

    for k in 0..lanes { totals[k] = totals[k] +% Int(torques[k] >= threshold) }
  }

  totals
}

// Whether each trial's total is at least a wanted one comes down to a single threshold. Finding it
// and reading it are separate steps, since each is slow, and many of one kind can overlap.
pub data Question { torques: [F64; width] = [0.0; width], places: [Int; width] = [0; width] }

pub inline fn Trials.ask(self, fitted: CouplingLanes, k: Int, wanted: [Int; width]) -> Question {
  var question = Question {}
  gears = @gears
  for lane in 0..width {
    arrival = @cross(lane, fitted, k)

    // These are all counts of modes, so nothing wraps. Lacking too few or too many picks a spare
    // row.
    lacking = wanted[lane] -% @fewest_in_all[lane] -% if arrival.has_node { gears } else { 0 }
    question.torques[lane] = arrival.torque
    question.places[lane] = min(max(lacking, 0), gears + 1) * width + lane
  }

  question
}

// Returns a bit for each trial whose total is at least the wanted one.
pub inline fn Trials.answer(self, question: Question) -> u8 {
  simd.enable_gathers()
  var reached: u8 = 0
  rising = @rising[..]
  for lane in 0..width {
    reached |= if question.torques[lane] >= rising[question.places[lane]] {
      u8(1) << lane
    } else {
      0
    }
  }

  reached
}

// With coupling k, passes `found` the gear and the number of each mode that lies between a lane's
// trial in `inner` and its trial in `outer`. But where `crowd` gears or more have one, it passes
// only those of the gear that's likeliest to be nearest `inner`, and returns false.
pub inline fn each_mode_between(
  inner: Trials,
  outer: Trials,
  lane: Lane,
  fitted: CouplingLanes,
  k: Int,
  crowd: Int,
  found: fn(Size, Int),
) -> Bool {
  (at_inner, at_outer) = (inner.cross(lane, fitted, k), outer.cross(lane, fitted, k))
  var passed_all = true
  for first in 0..inner.gears by 64 {
    start = lane * inner.stride + first
    count = min(inner.gears - first, 64)
    var differing: u64 = 0
    for offset in 0..count by width {
      below_inner = inner.counts(at_inner, start + offset)
      below_outer = outer.counts(at_outer, start + offset)
      var bits: u8 = 0
      for i in 0..width {
        bits |= if below_inner[i] != below_outer[i] { u8(1) << i } else { 0 }
      }

      differing |= u64(bits) << offset
    }

    differing &= u64.max_value() >> (64 - count)
    if differing.count_ones() >= crowd {
      is_upward = outer.omega_squared[lane] > inner.omega_squared[lane]
      differing = next_reached(inner.thresholds[start..], differing, at_inner.torque, is_upward)
      passed_all = false
    }

    while differing != 0 {
      i = differing.trailing_zeros()
      differing &= differing - 1
      (a, b) = (inner.count(at_inner, start + i), outer.count(at_outer, start + i))
      for mode in min(a, b)..max(a, b) { found(first + i, mode + 1) }
    }
  }

  passed_all
}

// Of the gears in a mask, returns the bit of the one whose threshold the torque will meet first.
// The torque rises with the frequency, and comes round again from below after each node.
fn next_reached(thresholds: [F64], gears: u64, torque: F64, is_upward: Bool) -> u64 {
  var left = gears, least = u64.max_value(), nearest = gears.trailing_zeros()
  while left != 0 {
    i = left.trailing_zeros()
    left &= left - 1
    above = thresholds[i].ordered_bits() -% torque.ordered_bits()
    distance = if is_upward { above } else { 0 -% above }
    nearest = if distance < least { i } else { nearest }
    least = min(least, distance)
  }

  u64(1) << nearest
}

// With coupling k, counts each gear's modes below one of the trials.
pub simd fn Trials.count_by_gear(
  self,
  lane: Lane,
  fitted: CouplingLanes,
  k: Int,
  edit counts: [Int],
) {
  arrival = @cross(lane, fitted, k)
  thresholds = @thresholds.chunk(lane, @stride)[..counts.size]
  fewest = @fewest_modes.chunk(lane, @stride)[..counts.size]
  for gear, edit count in counts { count = modes_below(arrival, thresholds[gear], fewest[gear]) }
}

inline fn Trials.counts(self, arrival: Arrival, start: Size) -> [Int; width] {
  (thresholds, fewest) = (@thresholds[start..start + width], @fewest_modes[start..start + width])
  var counts = [0; width]
  for i in 0..width { counts[i] = modes_below(arrival, thresholds[i], fewest[i]) }
  counts
}

inline fn Trials.count(self, arrival: Arrival, place: Size) -> Int {
  modes_below(arrival, @thresholds[place], @fewest_modes[place])
}

inline fn modes_below(arrival: Arrival, threshold: F64, fewest: i32) -> Int {
  Int(fewest) + Int(arrival.has_node) + Int(arrival.torque >= threshold)
}
