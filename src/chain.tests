import math { tau }
import ./plain
import ./samples { agrees, chain_of, spring }

test "a coupling goes in the gap, and its hubs join the masses beside it" {
  open = OpenChain {
    engine_side: chain_of([1.0, 2.0], [8.0]),
    wheel_side: chain_of([3.0, 4.0], [2.0]),
  }

  closed = open.closed_by(Coupling { ..spring(4.0), input_inertia: 0.5, output_inertia: 0.25 })
  expect closed.inertias == [1.0, 2.5, 3.25, 4.0]
  expect closed.shafts.map(shaft => shaft.compliance) == [0.125, 0.25, 0.5]
  expect closed.shafts[1].name == "coupling"
}

test "the plain solver gives the textbook modes of three equal masses" {
  [first, second] =
    plain.modes(chain_of([2.0, 2.0, 2.0], [50.0, 50.0])) else panic("there are two modes")
  expect agrees(first.hertz * tau, 5.0) and agrees(first.twists[0], first.twists[1])
  expect agrees(second.hertz * tau, 75.0.sqrt()) and agrees(second.twists[0], -second.twists[1])
}
