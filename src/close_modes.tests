import ./chain { OpenChain }
import ./samples { chain_of, spring }

// Each unit is two masses on a stiff shaft, and then a heavy mass between two very soft ones.
test "each of many like shafts is named once, though floats can't tell their modes apart" {
  units = each(3, 4, 40)
  inertias = List.filled_by(3 * units, i => [5.0, 0.01, 100.0][i % 3])
  stiffnesses = List.filled_by(3 * units - 1, i => [1e6, 1e-3, 1e-3][i % 3])
  open = OpenChain {
    engine_side: chain_of([100.0], []),
    wheel_side: chain_of(inertias, stiffnesses),
  }

  coupling = spring(1e-3)
  found = most_twisted(open.closed_by(coupling), holzer.spectra(open, [coupling])[0])
  highest = found.last_items(units)
  expect highest.map(row => row.shaft).sorted() == List.filled_by(units, unit => 3 * unit + 1)

  // The light mass's soft shaft twists almost as far as its stiff one.
  expect highest.all(row => row.share.is_near(0.5, 1e-6))
}
