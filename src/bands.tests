import math { tau }
import random
import ./chain { OpenChain }
import ./samples { all_spectra, chain_of, extreme_coupling, odd_driveline, random_catalog, spring }

// Sorts the catalog in two halves, as if they were pages, and checks every coupling's group.
fn check_groups(driveline: Driveline, couplings: [Coupling]) {
  bands = Bands.new(driveline)
  var groups = Groups.new(bands), later = Groups.new(bands)
  var numbers = bands.sort_into(edit groups, couplings[..couplings.size / 2])
  in_later = bands.sort_into(edit later, couplings[couplings.size / 2..])
  renumbered = groups.merge(later)
  for number in in_later { numbers.push(renumbered[number]) }

  excited = groups.examples.chunks(lanes).list().flat_map(batch => bands.excited(driveline, batch))
  for i, coupling in couplings {
    spectra = all_spectra(driveline, coupling)
    expect excited[numbers[i]] == resonance.excited_resonances(driveline.engine, spectra)
  }
}

test "a group's resonances are exactly those of solving every mode" (seed: u32) {
  var rng = random.new(seed)
  driveline = odd_driveline(edit rng)
  check_groups(driveline, random_catalog(edit rng, 6))
}

// Unrelated couplings seldom share a group, so these close in on a stiffness that changes the list.
test "couplings on each side of a change in any gear are kept apart" (seed: u32, is_extreme: Bool) {
  var rng = random.new(seed)
  driveline = odd_driveline(edit rng)
  bands = Bands.new(driveline)
  model = if is_extreme { extreme_coupling(edit rng) } else { random_catalog(edit rng, 1)[0] }
  var soft = Coupling { ..model, stiffness: 1e-15 }, stiff = Coupling { ..model, stiffness: 1e15 }
  var tried = List<Coupling>()
  for _ in 0..60 {
    middle = Coupling { ..model, stiffness: (soft.stiffness * stiff.stiffness).sqrt() }
    [at_soft, at_middle] = bands.excited(driveline, [soft, middle]) else panic("there are two")
    if at_middle == at_soft { soft = middle } else { stiff = middle }
    tried.push(middle)
  }

  check_groups(driveline, [soft, stiff])
  var groups = Groups.new(bands)
  for i, number in bands.sort_into(edit groups, tried) {
    [own, shared] =
      bands.excited(driveline, [tried[i], groups.examples[number]]) else panic("there are two")
    expect own == shared
  }
}

// Two masses of 2 have one mode, whose squared frequency is the coupling's stiffness.
fn two_masses(orders: List<F64>) -> Driveline {
  chain = OpenChain { engine_side: chain_of([2.0], []), wheel_side: chain_of([2.0], []) }
  engine = Engine { min_rpm: 600.0, max_rpm: 1200.0, torque: 1.0, orders: orders.map(it => it) }
  Driveline { engine, gears: [Gear { name: "G", chain }] }
}

test "bands that meet or overlap are joined" {
  edges = edges_of(bands_of(two_masses([1.0, 1.5, 3.0, 10.0]).engine))
  expect edges.map(edge => (edge.sqrt() / tau).round_to(6)) == [10.0, 60.0, 100.0, 200.0]
}

test "modes that are a hair to either side of an edge are told apart" {
  driveline = two_masses([1.0, 3.0, 9.0])
  edge = edges_of(bands_of(driveline.engine))[each(0..6)]
  offsets = List.filled_by(2 * lanes + 9, i => F64(i % 9 - 4) * [1e-16, 1e-10, 1e-3][i % 4 % 3])
  check_groups(driveline, offsets.map(offset => spring(edge * (1.0 + offset))))
}
