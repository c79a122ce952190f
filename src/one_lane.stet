// What one of Holzer's lanes works out, written for one coupling and one trial at a time. It rounds
// just as the lanes do. Only claims use it.
part of holzer

// What one lane has in the chain's gap.
pub data Fitting { compliance: F64, input_inertia: F64, output_inertia: F64 }

pub spec fn fitting(coupling: Coupling) -> Fitting {
  Fitting {
    compliance: 1.0 / coupling.stiffness,
    input_inertia: coupling.input_inertia,
    output_inertia: coupling.output_inertia,
  }
}

pub spec fn CouplingLanes.lane(self, k: Int) -> Fitting {
  require 0 <= k < lanes

  Fitting {
    compliance: @compliance[k],
    input_inertia: @input_inertia[k],
    output_inertia: @output_inertia[k],
  }
}

// One line of Holzer's table.
data Line { twist: F64 = 1.0, torque: F64 = 0.0, nodes: Int = 0 }

spec fn Sweep.line(self, k: Int) -> Line {
  require 0 <= k < lanes

  Line { twist: @twist[k], torque: @torque[k], nodes: @nodes[k] }
}

spec fn Line.past_mass(self, load: F64) -> Line {
  Line { ..self, torque: load.mul_add(@twist, @torque) }
}

spec fn Line.past_shaft(self, compliance: F64) -> Line {
  twist = (-compliance).mul_add(@torque, @twist)
  Line { ..self, twist, nodes: @nodes +% Int((@twist < 0.0) != (twist < 0.0)) }
}

spec fn Line.rescaled(self) -> Line {
  opaque

  scale = 1.0 / (@twist.abs() + @torque.abs())
  Line { ..self, twist: @twist * scale, torque: @torque * scale }
}

// Passes the shafts from `first` up to `end`, and the mass after each.
spec fn Line.past_shafts(self, chain: Chain, first: Int, end: Int, trial: F64) -> Line {
  opaque

  decreases end

  if first < 0 or end <= first or end > chain.shafts.size { return self }
  @past_shafts(chain, first, end - 1, trial)
    .past_shaft(chain.shafts[end - 1].compliance)
    .past_mass(trial * chain.inertias[end])
}

// The same from the chain's start, with a rescaling after every few.
spec fn Line.past_chain(self, chain: Chain, end: Int, trial: F64) -> Line {
  opaque

  decreases end

  if end <= 0 { return self }
  first = (end - 1) / shafts_between_rescales * shafts_between_rescales
  @past_chain(chain, first, trial).past_shafts(chain, first, end, trial).rescaled()
}

proof fn next_rescaling(start: Line, chain: Chain, first: Int, end: Int, trial: F64) {
  require first % shafts_between_rescales == 0, 0 <= first < end <= first + shafts_between_rescales
  claim identical(
    start.past_chain(chain, end, trial),
    start.past_chain(chain, first, trial).past_shafts(chain, first, end, trial).rescaled(),
  )
}

// Goes from the start to just after the coupling's spring.
spec fn Line.past_engine_side(self, side: Chain, fitted: Fitting, trial: F64) -> Line {
  opaque

  @past_mass(trial * side.inertias[0])
    .past_chain(side, side.shafts.size, trial)
    .past_mass(trial * fitted.input_inertia)
    .past_shaft(fitted.compliance)
}

// How many modes a sweep counts below a squared frequency.
pub spec fn modes_below(chain: OpenChain, fitted: Fitting, trial: F64) -> Int {
  opaque

  behind = chain.wheel_side
  last = Line {}.past_engine_side(chain.engine_side, fitted, trial)
    .past_mass(trial * (fitted.output_inertia + behind.inertias[0]))
    .rescaled()
    .past_chain(behind, behind.shafts.size, trial)
  last.nodes -% Int((last.twist < 0.0) != (last.torque < 0.0))
}

// The bits of the squared frequency that bisection has reached, once it has settled `bit`. The mode
// is counted as above that, and as below the next number that ends in as many zeros.
spec fn bisected(chain: OpenChain, fitted: Fitting, mode: Int, bit: Int) -> u64 {
  require last_search_bit <= bit <= first_search_bit + 1
  decreases first_search_bit + 1 - bit
  claim search_start <= result, result + (1 << bit) <= search_end, result % grid_step == 0
  claim result == search_start or modes_below(chain, fitted, F64.from_bits(result)) < mode
  claim result + (1 << bit) == search_end
    or modes_below(chain, fitted, F64.from_bits(u64(result + (1 << bit)))) >= mode

  if bit > first_search_bit { return search_start }
  below = bisected(chain, fitted, mode, bit + 1)
  trial = u64(below + (1 << bit))
  if modes_below(chain, fitted, F64.from_bits(trial)) < mode { trial } else { below }
}

// A mode's frequency.
pub spec fn mode_hertz(chain: OpenChain, fitted: Fitting, mode: Int) -> F64 {
  opaque

  to_hertz(F64.from_bits(bisected(chain, fitted, mode, last_search_bit)))
}

// A larger float never has a smaller root. IEEE 754 says so, but the prover doesn't know it, so
// it's a condition of the claims that need it.
pub spec fn roots_rise() -> Bool {
  every a: F64 {
    every b: F64 {
      if 0.0 <= a <= b { a.sqrt() <= b.sqrt() }
    }
  }
}

pub proof fn modes_rise(chain: OpenChain, fitted: Fitting, lower: Int, higher: Int) {
  require roots_rise(), lower <= higher
  claim mode_hertz(chain, fitted, lower) <= mode_hertz(chain, fitted, higher)

  searches_keep_order(chain, fitted, lower, higher, last_search_bit)
  hertz_rise(
    bisected(chain, fitted, lower, last_search_bit),
    bisected(chain, fitted, higher, last_search_bit),
  )
}

// Two searches make the same trials until the lower mode's goes down and the higher one's goes up.
proof fn searches_keep_order(chain: OpenChain, fitted: Fitting, lower: Int, higher: Int, bit: Int) {
  require lower <= higher, last_search_bit <= bit <= first_search_bit + 1
  decreases first_search_bit + 1 - bit
  claim bisected(chain, fitted, lower, bit) == bisected(chain, fitted, higher, bit)
    or bisected(chain, fitted, lower, bit) + (1 << bit) <= bisected(chain, fitted, higher, bit)

  if bit <= first_search_bit { searches_keep_order(chain, fitted, lower, higher, bit + 1) }
}

proof fn hertz_rise(a: u64, b: u64) {
  require roots_rise(), search_start <= a <= b <= search_end
  claim to_hertz(F64.from_bits(a)) <= to_hertz(F64.from_bits(b))

  prove 0.0 <= F64.from_bits(a) <= F64.from_bits(b)
}

pub spec fn is_on_grid(bits: u64) -> Bool {
  search_start <= bits <= search_end and bits % grid_step == 0
}

// Bisection finds each mode at one of these.
pub spec fn can_be_mode(bits: u64) -> Bool { is_on_grid(bits) and bits < search_end }

pub spec fn point_hertz(bits: u64) -> F64 { to_hertz(F64.from_bits(bits)) }

// Along the grid, the count goes from no modes to all of them, and never falls. In exact arithmetic
// that's Sturm's theorem, and the grid is far coarser than a sweep's rounding. It's only tested,
// so it's a condition of the claims that need it.
pub spec fn counts_rise(chain: OpenChain, fitted: Fitting) -> Bool {
  opaque

  modes_below(chain, fitted, F64.from_bits(search_start)) == 0
    and modes_below(chain, fitted, F64.from_bits(search_end)) == chain.mode_count()
    and every a: u64 {
      every b: u64 {
        if is_on_grid(a) and is_on_grid(b) and a <= b {
          modes_below(chain, fitted, F64.from_bits(a))
            <= modes_below(chain, fitted, F64.from_bits(b))
        }
      }
    }
}

// A mode is counted at just those points that are above where bisection finds it.
pub proof fn counted_above_found(chain: OpenChain, fitted: Fitting, mode: Int, point: u64) {
  require counts_rise(chain, fitted), is_on_grid(point)

  spec count = modes_below(chain, fitted, F64.from_bits(point))
  claim 0 <= count <= chain.mode_count()
  claim if 1 <= mode <= chain.mode_count() {
    (mode <= count) == (mode_point(chain, fitted, mode) < point)
  }

  found = mode_point(chain, fitted, mode)

  // Bisection ends on a step where the count passes the mode, and a count that never falls has
  // only one.
  prove is_on_grid(found) and is_on_grid(u64(found + grid_step))
}

pub spec fn mode_point(chain: OpenChain, fitted: Fitting, mode: Int) -> u64 {
  opaque

  claim can_be_mode(result) and identical(point_hertz(result), mode_hertz(chain, fitted, mode))

  bisected(chain, fitted, mode, last_search_bit)
}

// So only one step of the grid can hold it.
proof fn only_step(chain: OpenChain, fitted: Fitting, mode: Int, point: u64) {
  claim if counts_rise(chain, fitted)
      and is_on_grid(point)
      and point < search_end
      and modes_below(chain, fitted, F64.from_bits(point))
        < mode
        <= modes_below(chain, fitted, F64.from_bits(point +% grid_step)) {
    identical(to_hertz(F64.from_bits(point)), mode_hertz(chain, fitted, mode))
  }
}

// `lowest_modes` numbers its searches by coupling, and then by mode.
spec fn searched_for(chain: OpenChain, couplings: [Coupling], modes: Int, search: Int) -> F64 {
  if modes <= 0 or not 0 <= search / modes < couplings.size { return 0.0 }
  mode_hertz(chain, fitting(couplings[search / modes]), search % modes + 1)
}
