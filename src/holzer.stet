// Finds natural frequencies by Holzer's method, many at a time.
//
// A sweep twists the first mass by one radian at a trial frequency, and passes twist and torque
// down the chain. At a resonance, no torque is left at the end. Watching only that torque would
// miss two resonances that lie between the same two trials, so a sweep also counts how often the
// twist changes sign. By Sturm's theorem, that count and the sign of the leftover torque say
// exactly how many modes lie below the trial. So each mode can be found by its number, in a lane of
// its own.
part one_lane

import math { tau }
import ./catalog { Coupling }
import ./chain { Chain, OpenChain }
import ./driveline { Driveline }

pub const lanes = 32

pub type Row = [F64; lanes]

// The search is for the square of a frequency in rad/s. Quantity's limits keep that within the 2^8
// octaves above 2^-144, and 32 more bits place it within its octave.
const search_start: u64 = (1023 - 144) << 52
const search_end: u64 = search_start + (1 << (52 + 8))
const first_search_bit = 52 + 8 - 1
const last_search_bit = 52 - 32

// So every answer is a point on a grid, the last one that isn't above the mode.
const grid_step: u64 = 1 << last_search_bit

// Returns the last point on the grid that isn't above this squared frequency, or else the first.
pub fn on_grid(omega_squared: F64) -> F64 {
  F64.from_bits(omega_squared.bits().clamp(search_start, search_end) & ~(grid_step - 1))
}

pub fn step(point: F64, steps: Int) -> F64 {
  F64.from_bits(u64(Int(point.bits()) + steps * Int(grid_step)))
}

// Returns the first point on the grid whose frequency is high enough, or else the grid's end.
pub fn first_on_grid(is_high_enough: fn(F64) -> Bool) -> F64 {
  claim is_on_grid(result.bits())
  claim if roots_rise() and holds_upward(is_high_enough) {
    every point: u64 {
      if can_be_mode(point) {
        is_high_enough(point_hertz(point)) == (point >= result.bits())
      }
    }
  }

  var low = search_start / grid_step, high = search_end / grid_step
  while low < high {
    invariant search_start / grid_step <= low <= high <= search_end / grid_step
    invariant high * grid_step == search_end or is_high_enough(point_hertz(u64(high * grid_step)))
    invariant low * grid_step == search_start
      or not is_high_enough(point_hertz(u64((low - 1) * grid_step)))

    middle = (low + high) / 2
    hertz = to_hertz(F64.from_bits(middle * grid_step))
    if is_high_enough(hertz) { high = middle } else { low = middle + 1 }
  }

  first = low * grid_step
  prove every point: u64 {
    if roots_rise() and can_be_mode(point) {
      if point >= first {
        point_hertz(first) <= point_hertz(point)
      } else {
        point_hertz(point) <= point_hertz(u64(first - grid_step))
      }
    }
  } by {
    if point >= first {
      hertz_rise(first, point)
    } else {
      hertz_rise(point, u64(first - grid_step))
    }
  }

  F64.from_bits(first)
}

pub spec fn holds_upward(test: fn(F64) -> Bool) -> Bool {
  every lower: F64 {
    every higher: F64 {
      if lower <= higher and test(lower) { test(higher) }
    }
  }
}

pub inline fn to_hertz(omega_squared: F64) -> F64 { omega_squared.sqrt() / tau }

// Within Quantity's limits, one shaft and its mass change the size of a lane's state by less than
// 2^230. So a state of about 1 can pass four of them without overflowing or vanishing.
const shafts_between_rescales = 4

// A chain's natural frequencies in Hz, from mode 1 up.
pub type Spectrum = List<F64> where it.is_sorted()

// The list has modes 1, 2, 3 and so on, each as it would be found by itself.
pub spec fn are_lowest_modes(spectrum: [F64], chain: OpenChain, coupling: Coupling) -> Bool {
  every i, hertz in spectrum {
    identical(hertz, mode_hertz(chain, fitting(coupling), i + 1))
  }
}

// Returns the chain's frequencies with each of the couplings. A lane's answer doesn't depend on
// what the other lanes hold.
pub fn spectra(chain: OpenChain, couplings: [Coupling]) -> List<Spectrum> {
  claim result.size == couplings.size
  claim every spectrum in result { spectrum.size == chain.mode_count() }
  claim every i, spectrum in result { are_lowest_modes(spectrum, chain, couplings[i]) }

  lowest_modes(chain, couplings, chain.mode_count())
}

// Like `spectra`, but may leave out any mode after the first one that's above `ceiling`, in Hz.
pub fn spectra_up_to(chain: OpenChain, couplings: [Coupling], ceiling: F64) -> List<Spectrum> {
  claim result.size == couplings.size
  claim every i, spectrum in result { is_cut_above(spectrum, chain, couplings[i], ceiling) }

  // The trial is a little high, so that a mode above it can't be rounded down to the ceiling. No
  // mode lies beyond the search's range, where a sweep could overflow.
  trial = min((1.000001 * ceiling * tau).powi(2), F64.from_bits(search_end))
  var most_below = 0
  for batch in couplings.chunks(lanes) {
    counts = count_modes_below_one(chain, CouplingLanes.of(batch), trial)
    for count in counts[..batch.size] { most_below = max(most_below, count) }
  }

  modes = min(most_below + 1, chain.mode_count())
  found = lowest_modes(chain, couplings, modes)

  // The counts only propose where to stop, so that the claim needn't rest on them.
  is_enough = modes == chain.mode_count() or found.all(spectrum => spectrum[modes - 1] > ceiling)
  if is_enough { found } else { spectra(chain, couplings) }
}

// The list has all of the modes, or else the lowest ones through one that's above the ceiling.
pub spec fn is_cut_above(
  spectrum: [F64],
  chain: OpenChain,
  coupling: Coupling,
  ceiling: F64,
) -> Bool {
  1 <= spectrum.size <= chain.mode_count()
    and are_lowest_modes(spectrum, chain, coupling)
    and (spectrum.size == chain.mode_count() or spectrum[spectrum.size - 1] > ceiling)
}

fn lowest_modes(chain: OpenChain, couplings: [Coupling], modes: Size) -> List<Spectrum> {
  claim result.size == couplings.size
  claim every spectrum in result { spectrum.size == modes }
  claim every i, spectrum in result { are_lowest_modes(spectrum, chain, couplings[i]) }

  total = couplings.size * modes
  var hertz = List<F64>()
  for first in 0..total by lanes {
    invariant hertz.size == first
    invariant every search in 0..min(hertz.size, total) {
      identical(hertz[search], searched_for(chain, couplings, modes, search))
    }

    // Spare lanes in the last batch repeat the last search.
    var fitted = CouplingLanes {}, wanted = [0; lanes]
    for k in 0..lanes {
      invariant every j in 0..min(k, total - first) {
        identical(
          mode_hertz(chain, fitted.lane(j), wanted[j]),
          searched_for(chain, couplings, modes, first + j),
        )
      }

      search = min(first + k, total - 1)
      fitted.set(k, couplings[search / modes])
      wanted[k] = search % modes + 1
    }

    hertz.extend(bisect(chain, fitted, wanted))
  }

  // Two searches with one coupling make the same trials until the lower mode's goes down and the
  // higher one's goes up. So even rounding can't put their answers out of order.
  // allow(slow-guard): checking the order costs far less than one sweep.
  List.filled_by(couplings.size, i => Spectrum(copy hertz[i * modes..(i + 1) * modes]))
}

// The coupling that each lane has in the chain's gap.
pub data CouplingLanes {
  compliance: Row = [0.0; lanes],
  input_inertia: Row = [0.0; lanes],
  output_inertia: Row = [0.0; lanes],
}

pub fn CouplingLanes.of(couplings: [Coupling]) -> CouplingLanes {
  require couplings.size <= lanes
  claim every k, coupling in couplings { identical(result.lane(k), fitting(coupling)) }

  var fitted = CouplingLanes {}
  for k, coupling in couplings { fitted.set(k, coupling) }
  fitted
}

pub fn CouplingLanes.set(edit self, lane: Int, coupling: Coupling) {
  @compliance[lane] = 1.0 / coupling.stiffness
  @input_inertia[lane] = coupling.input_inertia
  @output_inertia[lane] = coupling.output_inertia
}

// Returns the frequency of each lane's wanted mode. Positive floats are in the same order as their
// bits, so this settles one bit of the answer with each sweep, and all the lanes finish together.
simd fn bisect(chain: OpenChain, fitted: CouplingLanes, wanted: [Int; lanes]) -> Row {
  claim every k in 0..lanes {
    identical(result[k], mode_hertz(chain, fitted.lane(k), wanted[k]))
  }

  var below = [search_start; lanes], trial = [0.0; lanes]
  for bit in reverse last_search_bit..first_search_bit + 1 {
    invariant every k in 0..lanes { below[k] == bisected(chain, fitted.lane(k), wanted[k], bit) }

    rise = u64(1) << bit
    for k in 0..lanes { trial[k] = F64.from_bits(below[k] +% rise) }
    passed = count_modes_below(chain, fitted, trial)
    for k in 0..lanes {
      below[k] = if passed[k] < wanted[k] { below[k] +% rise } else { below[k] }
    }
  }

  var hertz = [0.0; lanes]
  for k in 0..lanes { hertz[k] = to_hertz(F64.from_bits(below[k])) }
  hertz
}

// Searches for modes that are each known to lie between two squared frequencies.
pub data Searches {
  fitted: CouplingLanes = CouplingLanes {},
  wanted: [Int; lanes] = [0; lanes],
  // A spare lane mustn't try 0, since the next point up is a subnormal number, which is very slow.
  low: Row = [1.0; lanes],
  high: Row = [1.0; lanes],
}

// Each of the first `used` lanes has the frequency of its wanted mode.
pub spec fn Searches.are_answered(self, chain: OpenChain, used: Int, hertz: Row) -> Bool {
  every k in 0..min(used, lanes) {
    if counts_rise(chain, @fitted.lane(k)) {
      identical(hertz[k], mode_hertz(chain, @fitted.lane(k), @wanted[k]))
    }
  }
}

// Gives the same answers as `bisect` in the first `used` lanes, in far fewer sweeps. It guesses
// each one, and counts the modes on both sides of the guess. So a poor range only costs time.
pub simd fn close_in(chain: OpenChain, searches: Searches, used: Int) -> Row {
  claim searches.are_answered(chain, used, result)

  var narrowed = searches
  for _ in 0..most_guesses {
    if confirm(chain, narrowed, used, guess(chain, narrowed, used)) is some(hertz) { return hertz }

    // A guess goes astray when another mode is near, so narrow the ranges to leave that out.
    for _ in 0..halvings_between_guesses { halve(chain, edit narrowed) }
  }

  bisect(chain, searches.fitted, searches.wanted)
}

const most_guesses = 3
const halvings_between_guesses = 4

// It's none unless every guess is in the same step of the grid as its mode.
inline fn confirm(chain: OpenChain, searches: Searches, used: Int, guesses: Row) -> Row? {
  claim if result is some(hertz) { searches.are_answered(chain, used, hertz) }

  var points = [u64(0); lanes], below = [0.0; lanes], above = [0.0; lanes]
  for k in 0..lanes {
    points[k] = guesses[k].bits().clamp(search_start, search_end - 1) & ~(grid_step - 1)
    (below[k], above[k]) = (F64.from_bits(points[k]), F64.from_bits(points[k] +% grid_step))
  }

  passed_below = count_modes_below(chain, searches.fitted, below)
  passed_above = count_modes_below(chain, searches.fitted, above)
  var hertz = [0.0; lanes], misses = 0
  for k in 0..lanes {
    invariant if misses == 0 { searches.are_answered(chain, min(k, used), hertz) }

    hertz[k] = to_hertz(below[k])
    wanted = searches.wanted[k]
    proof only_step(chain, searches.fitted.lane(k), wanted, points[k])
    misses |= Int((k < used) & ((passed_below[k] >= wanted) | (passed_above[k] < wanted)))
  }

  if misses == 0 { hertz } else { none }
}

inline fn halve(chain: OpenChain, edit searches: Searches) {
  var middle = [0.0; lanes]
  for k in 0..lanes { middle[k] = (searches.low[k] * searches.high[k]).sqrt() }
  passed = count_modes_below(chain, searches.fitted, middle)
  for k in 0..lanes {
    is_above = passed[k] < searches.wanted[k]
    searches.low[k] = if is_above { middle[k] } else { searches.low[k] }
    searches.high[k] = if is_above { searches.high[k] } else { middle[k] }
  }
}

const most_secant_steps = 12

// After a step that's this small a part of the trial, the error is far less than the grid's
// spacing.
const settled_step = 1e-9

// Looks for where no torque is left, by the secant method. A guess stays within its range.
inline fn guess(chain: OpenChain, searches: Searches, used: Int) -> Row {
  var earlier = searches.low, trial = searches.high
  var earlier_left = leftover_torque(chain, searches.fitted, earlier)
  for _ in 0..most_secant_steps {
    left = leftover_torque(chain, searches.fitted, trial)
    var moving = 0
    for k in 0..lanes {
      next = trial[k] - left[k] * (trial[k] - earlier[k]) / (left[k] - earlier_left[k])
      is_in_range = (next >= searches.low[k]) & (next <= searches.high[k])
      moving |= Int((k < used) & is_in_range & ((next - trial[k]).abs() > settled_step * next))
      (earlier[k], earlier_left[k]) = (trial[k], left[k])
      trial[k] = if is_in_range { next } else { trial[k] }
    }

    if moving == 0 { break }
  }

  trial
}

// A bare sweep, which counts nothing and may overflow, since it's only for guessing.
inline fn leftover_torque(chain: OpenChain, fitted: CouplingLanes, omega_squared: Row) -> Row {
  var twist = [1.0; lanes], torque = [0.0; lanes]
  (first_mass, driven_mass) = (chain.engine_side.inertias[0], chain.wheel_side.inertias[0])
  for k in 0..lanes { torque[k] = omega_squared[k] * first_mass }
  pass_bare(chain.engine_side, omega_squared, edit twist, edit torque)
  for k in 0..lanes {
    torque[k] = (omega_squared[k] * fitted.input_inertia[k]).mul_add(twist[k], torque[k])
    twist[k] = (-fitted.compliance[k]).mul_add(torque[k], twist[k])
    driven = fitted.output_inertia[k] + driven_mass
    torque[k] = (omega_squared[k] * driven).mul_add(twist[k], torque[k])
  }

  pass_bare(chain.wheel_side, omega_squared, edit twist, edit torque)
  torque
}

inline fn pass_bare(chain: Chain, omega_squared: Row, edit twist: Row, edit torque: Row) {
  for i, shaft in chain.shafts {
    (compliance, inertia) = (shaft.compliance, chain.inertias[i + 1])
    for k in 0..lanes {
      twist[k] = (-compliance).mul_add(torque[k], twist[k])
      torque[k] = (omega_squared[k] * inertia).mul_add(twist[k], torque[k])
    }
  }
}

// Tries the same frequency in every lane.
pub simd fn count_modes_below_one(
  chain: OpenChain,
  fitted: CouplingLanes,
  omega_squared: F64,
) -> [Int; lanes] {
  claim every k in 0..lanes {
    result[k] == modes_below(chain, fitted.lane(k), omega_squared)
  }

  count_modes_below(chain, fitted, [omega_squared; lanes])
}

// Counts the modes below each lane's trial in every gear. It leaves out the rescaling where it can,
// so a mode that's within rounding of the trial may be counted on its other side.
pub simd fn count_in_every_gear(
  driveline: Driveline,
  fitted: CouplingLanes,
  omega_squared: Row,
  edit counts: [[Int; lanes]],
) {
  var to_coupling = Sweep {}
  to_coupling.pass_engine_side(driveline.gears[0].chain.engine_side, fitted, omega_squared)
  for g, gear in driveline.gears {
    var sweep = copy to_coupling
    wheel_side = gear.chain.wheel_side
    sweep.pass_driven_mass(wheel_side, fitted, omega_squared)
    sweep.pass_shafts(wheel_side, 0, wheel_side.shafts.size, omega_squared)
    counts[g] = if sweep.is_in_range() {
      sweep.modes_below()
    } else {
      count_modes_below(gear.chain, fitted, omega_squared)
    }
  }
}

// Makes one sweep down the whole chain.
inline fn count_modes_below(
  chain: OpenChain,
  fitted: CouplingLanes,
  omega_squared: Row,
) -> [Int; lanes] {
  claim every k in 0..lanes {
    result[k] == modes_below(chain, fitted.lane(k), omega_squared[k])
  }

  var sweep = Sweep {}
  sweep.pass_engine_side(chain.engine_side, fitted, omega_squared)
  sweep.pass_driven_mass(chain.wheel_side, fitted, omega_squared)
  sweep.rescale()
  sweep.pass_chain(chain.wheel_side, omega_squared)
  sweep.modes_below()
}

// The last line of Holzer's table for one side of the coupling.
pub data HalfSweep { torque_per_radian: Row, nodes: [Int; lanes] }

pub simd fn half_sweep(side: Chain, omega_squared: Row) -> HalfSweep {
  var sweep = Sweep {}
  first_mass = side.inertias[0]
  for k in 0..lanes { sweep.pass_mass(k, omega_squared[k] * first_mass) }
  sweep.pass_chain(side, omega_squared)

  // A mass that's exactly still was counted as swinging forward, so it's taken to, very slightly.
  var torque_per_radian = [0.0; lanes]
  for k in 0..lanes {
    twist = if sweep.twist[k] == 0.0 { 1e-150 } else { sweep.twist[k] }
    torque_per_radian[k] = sweep.torque[k] / twist
  }

  HalfSweep { torque_per_radian, nodes: sweep.nodes }
}

// One line of Holzer's table in each lane. A node is a shaft whose ends swing in opposite
// directions.
type Sweep {
  twist: Row = [1.0; lanes],
  torque: Row = [0.0; lanes],
  nodes: [Int; lanes] = [0; lanes],
}

// Goes from the start to just after the coupling's spring.
inline fn Sweep.pass_engine_side(
  edit self,
  side: Chain,
  fitted: CouplingLanes,
  omega_squared: Row,
) {
  claim every k in 0..lanes {
    identical(@line(k), (old self).line(k).past_engine_side(side, fitted.lane(k), omega_squared[k]))
  }

  first_mass = side.inertias[0]
  for k in 0..lanes { @pass_mass(k, omega_squared[k] * first_mass) }
  @pass_chain(side, omega_squared)
  for k in 0..lanes {
    @pass_mass(k, omega_squared[k] * fitted.input_inertia[k])
    @pass_shaft(k, fitted.compliance[k])
  }
}

inline fn Sweep.pass_driven_mass(
  edit self,
  side: Chain,
  fitted: CouplingLanes,
  omega_squared: Row,
) {
  driven_mass = side.inertias[0]
  for k in 0..lanes {
    @pass_mass(k, omega_squared[k] * (fitted.output_inertia[k] + driven_mass))
  }
}

// Goes from just after the chain's first mass to just after its last.
inline fn Sweep.pass_chain(edit self, chain: Chain, omega_squared: Row) {
  claim every k in 0..lanes {
    identical(@line(k), (old self).line(k).past_chain(chain, chain.shafts.size, omega_squared[k]))
  }

  for first in 0..chain.shafts.size by shafts_between_rescales {
    invariant every k in 0..lanes {
      identical(@line(k), (old self).line(k).past_chain(chain, first, omega_squared[k]))
    }

    end = min(first + shafts_between_rescales, chain.shafts.size)
    prove every k in 0..lanes {
      identical(
        (old self).line(k).past_chain(chain, end, omega_squared[k]),
        @line(k).past_shafts(chain, first, end, omega_squared[k]).rescaled(),
      )
    } by {
      next_rescaling((old self).line(k), chain, first, end, omega_squared[k])
    }

    @pass_shafts(chain, first, end, omega_squared)
    @rescale()
  }
}

inline fn Sweep.pass_shafts(edit self, chain: Chain, first: Size, end: Size, omega_squared: Row) {
  claim every k in 0..lanes {
    identical(@line(k), (old self).line(k).past_shafts(chain, first, end, omega_squared[k]))
  }

  for i in first..end {
    (compliance, inertia) = (chain.shafts[i].compliance, chain.inertias[i + 1])
    for k in 0..lanes {
      @pass_shaft(k, compliance)
      @pass_mass(k, omega_squared[k] * inertia)
    }
  }
}

// Each mode comes after one more node has appeared, when the leftover torque passes through zero
// and takes the sign of the last twist.
inline fn Sweep.modes_below(self) -> [Int; lanes] {
  var modes = [0; lanes]
  for k in 0..lanes {
    modes[k] = @nodes[k] -% Int(signs_differ(@twist[k], @torque[k]))
  }

  modes
}

// Returns false if any lane has overflowed, or come near to vanishing.
inline fn Sweep.is_in_range(self) -> Bool {
  var all_are = 1
  for k in 0..lanes {
    size = @twist[k].abs() + @torque[k].abs()
    all_are &= Int((size > 1e-100) & (size < 1e300))
  }

  all_are == 1
}

inline fn Sweep.pass_mass(edit self, lane: Int, torque_per_radian: F64) {
  @torque[lane] = torque_per_radian.mul_add(@twist[lane], @torque[lane])
}

inline fn Sweep.pass_shaft(edit self, lane: Int, compliance: F64) {
  far_end = (-compliance).mul_add(@torque[lane], @twist[lane])

  // There's at most one node for each shaft, so this never wraps, and needs no guard to slow it.
  @nodes[lane] = @nodes[lane] +% Int(signs_differ(@twist[lane], far_end))
  @twist[lane] = far_end
}

// Only the ratio of twist to torque matters, and their signs.
inline fn Sweep.rescale(edit self) {
  claim every k in 0..lanes { identical(@line(k), (old self).line(k).rescaled()) }

  for k in 0..lanes {
    scale = 1.0 / (@twist[k].abs() + @torque[k].abs())
    @twist[k] *= scale
    @torque[k] *= scale
  }
}

inline fn signs_differ(a: F64, b: F64) -> Bool { (a < 0.0) != (b < 0.0) }
