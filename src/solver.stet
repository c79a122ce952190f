// Solves single modes of many couplings, and keeps each coupling's closest approach. A gear's
// searches wait in a queue until they fill the lanes.
import ./catalog { Coupling }
import ./driveline { Driveline }
import ./engine { CriticalSpeed, critical_speed }
import ./holzer { Searches, fitting, lanes }
import ./resonance { Approach, Resonance, has_mode, is_real }

// `closest` has an item for each coupling that's begun, which a search replaces if it comes first.
pub type Solver {
  pub readonly driveline: read Driveline,
  pub readonly couplings: [Coupling],
  pub readonly closest: List<Approach>,
  queues: List<Queue>,
}
  claim @closest.size <= @couplings.size and @queues.size == @driveline.gears.size
  claim every i, approach in @closest {
    is_unsure(approach) or is_real(@driveline, @couplings[i], approach)
  }
  claim every gear, queue in @queues { queue.is_for(@driveline, @couplings, gear) }

// A mode lies between two squared frequencies, in either order.
pub data Search { coupling: Size, resonance: Resonance, order: F64, from: F64, to: F64 }

type Queue {
  size: Size = 0,
  searches: Searches = Searches {},
  couplings: [Int; lanes] = [0; lanes],
  orders: [F64; lanes] = [1.0; lanes],
}

// Each lane that's in use has its own coupling fitted, and asks for a mode that this gear has.
spec fn Queue.is_for(self, driveline: Driveline, couplings: [Coupling], gear: Size) -> Bool {
  @size <= lanes and every k in 0..@size {
    couplings.get(@couplings[k]) is some(coupling)
      and identical(@searches.fitted.lane(k), fitting(coupling))
      and has_mode(driveline, Resonance { gear, mode: @searches.wanted[k] })
      and driveline.engine.has_order(@orders[k])
  }
}

pub fn Solver.new(driveline: Driveline, couplings: [Coupling]) -> Solver {
  var closest = List<Approach>()
  closest.reserve_exact(couplings.size)
  Solver { driveline, couplings, closest, queues: List.filled(driveline.gears.size, Queue {}) }
}

// Stands for all the modes that won't be solved. There's no mode 0, so it wins any tie.
pub fn to_beat(margin: F64) -> Approach {
  Approach {
    resonance: Resonance { gear: 0, mode: 0 },
    speed: CriticalSpeed { order: 0.0, rpm: 0.0 },
    margin,
  }
}

// No mode that was solved has beaten the rest.
pub fn is_unsure(approach: Approach) -> Bool { approach.resonance.mode == 0 }

// Begins the next coupling, whose unsolved modes have no margin below this, and returns its number.
pub inline fn Solver.begin(edit self, margin: F64) -> Size {
  require @closest.size < @couplings.size

  @closest.push(to_beat(margin))
  @closest.size - 1
}

pub inline fn Solver.add(edit self, search: Search) {
  require 1 <= search.resonance.mode <= @driveline.gears[search.resonance.gear].chain.mode_count()
  proved require @driveline.engine.has_order(search.order)

  edit queue = @queues[search.resonance.gear]
  at = queue.size
  queue.searches.fitted.set(at, @couplings[search.coupling])
  queue.searches.wanted[at] = search.resonance.mode
  queue.searches.low[at] = min(search.from, search.to)
  queue.searches.high[at] = max(search.from, search.to)
  (queue.couplings[at], queue.orders[at]) = (search.coupling, search.order)
  queue.size += 1
  if queue.size == lanes { @solve_queue(search.resonance.gear) }
}

pub fn Solver.finish(edit self) {
  for gear in 0..@queues.size { @solve_queue(gear) }
}

fn Solver.solve_queue(edit self, gear: Size) {
  edit queue = @queues[gear]
  if queue.size == 0 { return }

  hertz = holzer.close_in(@driveline.gears[gear].chain, queue.searches, queue.size)
  for k in 0..queue.size {
    speed = critical_speed(hertz[k], queue.orders[k])
    approach = Approach {
      resonance: Resonance { gear, mode: queue.searches.wanted[k] },
      speed,
      margin: @driveline.engine.margin_at(speed.rpm),
    }

    prove is_real(@driveline, @couplings[queue.couplings[k]], approach)
    edit closest = @closest[queue.couplings[k]]
    if comes_first(approach, closest) { closest = approach }
  }

  queue.size = 0
}

// A tie goes to the first gear, then the lowest mode, and then the lowest order.
fn comes_first(a: Approach, b: Approach) -> Bool {
  (a.margin, a.resonance.gear, a.resonance.mode, a.speed.order)
    < (b.margin, b.resonance.gear, b.resonance.mode, b.speed.order)
}
