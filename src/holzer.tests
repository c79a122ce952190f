import random
import ./plain
import ./samples {
  agrees, chain_of, extreme_coupling, odd_driveline, random_catalog, random_open_chain, spread,
  spring,
}

// Solves a chain whose spring number `gap` is the coupling.
fn solve(inertias: [F64], stiffnesses: [F64], gap: Int) -> Spectrum {
  open = OpenChain {
    engine_side: chain_of(inertias[..gap + 1], stiffnesses[..gap]),
    wheel_side: chain_of(inertias[gap + 1..], stiffnesses[gap + 1..]),
  }

  spectra(open, [spring(stiffnesses[gap])])[0]
}

test "two masses have the textbook frequency, out to the ends of the range" {
  (a, b) = (each(1e-15, 3.0, 1e15), each(1e-15, 0.5, 1e15))
  stiffness = each(1e-15, 4000.0, 1e15)
  [hertz] = solve([a, b], [stiffness], 0) else panic("there's one mode")
  expect agrees(hertz * tau, (stiffness / a + stiffness / b).sqrt())
}

// With these values, some trials land exactly on a resonance, or leave a mass exactly still.
test "a uniform chain has the textbook frequencies" {
  masses = each(2, 3, 4, 6, 33, 34, 200)
  found = solve(List.filled(masses, 1.0), List.filled(masses - 1, 1.0), (masses - 1) / 2)
  expect found.size == masses - 1
  for i, hertz in found {
    expect agrees(hertz * tau, 2.0 * (F64(i + 1) * tau / F64(4 * masses)).sin())
  }
}

test "two resonances are both found, however close they are" {
  link = each(1e-3, 1e-7, 1e-14)
  [_, lower, upper] = solve([1.0; 4], [1.0, link, 1.0], 1) else panic("there are three modes")
  expect agrees(lower * tau, 2.0.sqrt())
  expect agrees(upper * tau, (1.0 + link + (1.0 + link * link).sqrt()).sqrt())
}

test "every mode with every coupling agrees with the plain solver" (seed: u32) {
  var rng = random.new(seed)
  open = random_open_chain(edit rng)
  couplings = random_catalog(edit rng, Int(seed % 7))
  found = spectra(open, couplings)
  expect found.size == couplings.size
  for i, coupling in couplings {
    expected = plain.modes(open.closed_by(coupling))
    expect found[i].size == expected.size
    for mode, hertz in found[i] { expect agrees(hertz, expected[mode].hertz) }
    expect spectra(open, [coupling])[0] == found[i]
  }
}

// The plain solver loses digits on such chains. But the squares of the frequencies have a known
// product, which an error in any one of them would spoil, and a known sum.
test "frequencies stay accurate when values span thirty powers of ten" (
  seed: u32,
  only_extremes: Bool,
) {
  var rng = random.new(seed)
  shafts = rng.between(1, 20)
  values = List.filled_by(2 * shafts + 1, _ => {
    if not only_extremes {
      spread(edit rng, 1e-15, 1e15)
    } else if rng.chance(0.5) {
      1e-15
    } else {
      1e15
    }
  })

  (stiffnesses, inertias) = (values[..shafts], values[shafts..])
  squares = solve(inertias, stiffnesses, rng.below(shafts)).map(hertz => (hertz * tau).powi(2))
  var log_product = (inertias.sum() / inertias[shafts]).ln(), sum = 0.0
  for i, stiffness in stiffnesses {
    log_product += (stiffness / inertias[i]).ln()
    sum += stiffness / inertias[i] + stiffness / inertias[i + 1]
  }

  expect squares.sum(square => square.ln()).is_near(log_product, 1e-9 * F64(shafts))
  expect agrees(squares.sum(), sum)
}

test "a spectrum that's cut short begins like the whole one, and passes the ceiling" (seed: u32) {
  var rng = random.new(seed)
  open = random_open_chain(edit rng)
  couplings = random_catalog(edit rng, 2)
  whole = spectra(open, couplings)
  on_a_mode = whole[0][rng.below(open.mode_count())]
  for ceiling in [1e-30, on_a_mode, 1e30] {
    for i, short in spectra_up_to(open, couplings, ceiling) {
      expect short == whole[i][..short.size]
      expect short.size == whole[i].size or short[short.size - 1] > ceiling
    }
  }
}

test "a coupling in a later batch can need more modes than the first batch does" {
  open = OpenChain { engine_side: chain_of([1.0], []), wheel_side: chain_of([1.0; 3], [1e6; 2]) }
  stiff = List.filled(lanes, spring(1e6))
  expect spectra_up_to(open, stiff, 1.0)[0].size == 1
  expect spectra_up_to(open, stiff + [spring(1.0)], 1.0)[lanes].size == 2
}

test "closing in gives the bisection's answers, however good or bad the range is" (seed: u32) {
  var rng = random.new(seed)
  open = random_open_chain(edit rng)
  couplings = random_catalog(edit rng, rng.between(1, 4))
  expected = spectra(open, couplings)
  var searches = Searches { fitted: CouplingLanes.of(couplings) }
  for k, spectrum in expected {
    searches.wanted[k] = rng.between(1, spectrum.size)
    aim = if rng.chance(0.9) { searches.wanted[k] - 1 } else { rng.below(spectrum.size) }
    omega_squared = (spectrum[aim] * tau).powi(2)
    searches.low[k] = on_grid(omega_squared / (1.0 + spread(edit rng, 1e-9, 1.0)))
    searches.high[k] = on_grid(omega_squared * (1.0 + spread(edit rng, 1e-9, 1.0)))
  }

  found = close_in(open, searches, couplings.size)
  for k, spectrum in expected { expect found[k] == spectrum[searches.wanted[k] - 1] }
}

test "sweeping every gear at once counts the same modes, even where it would overflow" (seed: u32) {
  var rng = random.new(seed)
  driveline = odd_driveline(edit rng)
  fitted = CouplingLanes.of(random_catalog(edit rng, lanes))
  trial = spread(edit rng, 1e-3, 1e33)
  var counts = List.filled(driveline.gears.size, [0; lanes])
  count_in_every_gear(driveline, fitted, [trial; lanes], edit counts)
  expect counts == driveline.gears.map(gear => count_modes_below_one(gear.chain, fitted, trial))
}

// Proofs take this for granted, as `roots_rise`.
test "a larger float never has a smaller root" (a: F64, b: F64) {
  for larger in [b, a.nextafter(F64.infinity())] {
    if 0.0 <= a <= larger { expect a.sqrt() <= larger.sqrt() }
  }
}

fn count_at(chain: OpenChain, coupling: Coupling, omega_squared: F64) -> Int {
  count_modes_below_one(chain, CouplingLanes.of([coupling]), omega_squared)[0]
}

// Proofs take this for granted, as `counts_rise`. Rounding could only make a count fall near a
// mode.
test "counts rise along the grid, from no modes to all of them" (seed: u32, is_extreme: Bool) {
  var rng = random.new(seed)
  open = odd_driveline(edit rng).gears[0].chain
  coupling = if is_extreme { extreme_coupling(edit rng) } else { random_catalog(edit rng, 1)[0] }
  var points = List.filled_by(20, _ => on_grid(spread(edit rng, 1e-43, 1e33)))
  for hertz in spectra(open, [coupling])[0] {
    for steps in -3..=3 { points.push(step(on_grid((hertz * tau).powi(2)), steps)) }
  }

  points += [F64.from_bits(search_start), F64.from_bits(search_end)]
  counts = points.sorted_by(point => point).map(point => count_at(open, coupling, point))
  expect counts.is_sorted() and counts.first() == 0 and counts.last() == open.mode_count()
}
