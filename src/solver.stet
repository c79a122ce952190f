// Solves single modes of many couplings, and keeps each coupling's closest approach. A gear's
// searches wait in a queue until they fill the lanes.
import ./catalog { Coupling }
import ./driveline { Driveline }
import ./engine { critical_speed }
import ./holzer { Searches, lanes }
import ./resonance { Approach, Resonance }

// `closest` has an item for each coupling, which a search replaces if it comes first.
pub type Solver { queues: List<Queue>, pub closest: List<Approach> = [] }

// A mode lies between two squared frequencies, in either order.
pub data Search { coupling: Size, resonance: Resonance, order: F64, from: F64, to: F64 }

type Queue {
  size: Size = 0,
  searches: Searches = Searches {},
  couplings: [Int; lanes] = [0; lanes],
  orders: [F64; lanes] = [1.0; lanes],
}

pub fn Solver.new(driveline: Driveline) -> Solver {
  Solver { queues: List.filled(driveline.gears.size, Queue {}) }
}

pub inline fn Solver.add(edit self, driveline: Driveline, couplings: [Coupling], search: Search) {
  edit queue = @queues[search.resonance.gear]
  at = queue.size
  queue.searches.fitted.set(at, couplings[search.coupling])
  queue.searches.wanted[at] = search.resonance.mode
  queue.searches.low[at] = min(search.from, search.to)
  queue.searches.high[at] = max(search.from, search.to)
  (queue.couplings[at], queue.orders[at]) = (search.coupling, search.order)
  queue.size += 1
  if queue.size == lanes { @solve_queue(driveline, search.resonance.gear) }
}

pub fn Solver.finish(edit self, driveline: Driveline) {
  for gear in 0..@queues.size { @solve_queue(driveline, gear) }
}

fn Solver.solve_queue(edit self, driveline: Driveline, gear: Size) {
  edit queue = @queues[gear]
  if queue.size == 0 { return }

  hertz = holzer.close_in(driveline.gears[gear].chain, queue.searches, queue.size)
  for k in 0..queue.size {
    speed = critical_speed(hertz[k], queue.orders[k])
    approach = Approach {
      resonance: Resonance { gear, mode: queue.searches.wanted[k] },
      speed,
      margin: driveline.engine.margin_at(speed.rpm),
    }

    edit closest = @closest[queue.couplings[k]]
    if comes_first(approach, closest) { closest = approach }
  }

  queue.size = 0
}

// A tie goes to the first gear, then the lowest mode, and then the lowest order.
fn comes_first(a: Approach, b: Approach) -> Bool {
  (a.margin, a.resonance.gear, a.resonance.mode, a.speed.order)
    < (b.margin, b.resonance.gear, b.resonance.mode, b.speed.order)
}
