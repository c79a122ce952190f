// The engine: which of its speeds excite a resonance, and how far those are from where it works.
import ./quantity { Quantity }

// An order is a count of torque pulses in each turn of the crankshaft.
pub type Orders = List<Quantity> where it.size > 0 and every i in 1..it.size { it[i - 1] < it[i] }

pub data Engine {
  min_rpm: Quantity,
  max_rpm: Quantity,
  torque: Quantity,  // N m, at its peak
  orders: Orders,
  pulses: List<Quantity> = [],  // N m, each order's amplitude, if they're known
} where min_rpm <= max_rpm and (pulses.is_empty() or pulses.size == orders.size)

pub fn Engine.has_pulses(self) -> Bool { not @pulses.is_empty() }

// An engine speed at which one order's pulses arrive at a resonance's frequency.
pub data CriticalSpeed { order: F64, rpm: F64 }

pub inline fn critical_speed(hertz: F64, order: F64) -> CriticalSpeed {
  CriticalSpeed { order, rpm: 60.0 * hertz / order }
}

pub spec fn Engine.has_order(self, order: F64) -> Bool {
  any listed in @orders { identical(F64(listed), order) }
}

pub fn Engine.critical_speeds(self, hertz: F64) -> List<CriticalSpeed> {
  @orders.map(order => critical_speed(hertz, order))
}

// The highest frequency that any working speed excites, and a little more to allow for rounding.
pub fn Engine.top_hertz(self) -> F64 {
  claim every hertz: F64 {
    every order in @orders {
      if hertz > result { 60.0 * hertz / order > @max_rpm }
    }
  }

  highest = @orders[@orders.size - 1]
  top = 1.000000001 * highest * @max_rpm / 60.0
  prove 60.0 * top / highest > @max_rpm
  prove every order in @orders { order <= highest }
  prove every order in @orders { 60.0 * top / order >= 60.0 * top / highest }
  top
}

pub fn Engine.works_at(self, rpm: F64) -> Bool { @min_rpm <= rpm <= @max_rpm }

// Returns true if some working speed excites a resonance at this frequency.
pub fn Engine.excites(self, hertz: F64) -> Bool {
  claim result == any order in @orders { @min_rpm <= 60.0 * hertz / order <= @max_rpm }

  @orders.any(order => @works_at(critical_speed(hertz, order).rpm))
}

// The speeds at which vibratory torque is tried first, in a gear that has these frequencies.
pub fn Engine.checked_speeds(self, spectrum: [F64]) -> List<F64> {
  claim result.size >= 101 and every step in 0..101 { identical(result[step], @stepped(step)) }
  claim every hertz in spectrum {
    every order in @orders {
      if @min_rpm <= 60.0 * hertz / order <= @max_rpm {
        any rpm in result { identical(rpm, 60.0 * hertz / order) }
      }
    }
  }

  var speeds = List.filled_by(even_steps + 1, step => @even_speed(step))
  for hertz in spectrum {
    for order in @orders {
      rpm = critical_speed(hertz, order).rpm
      if @works_at(rpm) { speeds.push(rpm) }
    }
  }

  speeds
}

// The speed that's this many hundredths of the way up the working range.
pub spec fn Engine.stepped(self, step: Size) -> F64 {
  if step < 100 { @min_rpm + (@max_rpm - @min_rpm) * F64(step) / 100.0 } else { @max_rpm }
}

const even_steps = 100

fn Engine.even_speed(self, step: Int) -> F64 {
  if step == even_steps { return @max_rpm }
  @min_rpm + (@max_rpm - @min_rpm) * F64(step) / F64(even_steps)
}

// How far a speed is outside the working range, as a fraction of the end that it's nearer to.
// Inside the range it's negative, and says how far the speed would have to move to get out.
pub fn Engine.margin_at(self, rpm: F64) -> F64 {
  claim if @works_at(rpm) { result <= 0.0 }
  claim if rpm < @min_rpm or rpm > @max_rpm { result > 0.0 }

  margin = max(@margin_below(rpm), @margin_above(rpm))

  // Floats are too far apart to come near this floor, but the prover doesn't know their spacing.
  if (rpm < @min_rpm) | (rpm > @max_rpm) { max(margin, F64.smallest_normal()) } else { margin }
}

// Of two frequencies above `top_hertz`, the higher never has the narrower margin.
pub proof fn higher_is_no_closer(engine: Engine, order: Quantity, lower: F64, higher: F64) {
  require 60.0 * lower / order > engine.max_rpm, lower <= higher
  claim engine.margin_at(60.0 * lower / order) <= engine.margin_at(60.0 * higher / order)
}

pub fn Engine.margin_below(self, rpm: F64) -> F64 { (@min_rpm - rpm) / @min_rpm }

pub fn Engine.margin_above(self, rpm: F64) -> F64 { (rpm - @max_rpm) / @max_rpm }
