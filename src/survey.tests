import random
import ./engine { Engine }
import ./groups { Groups }
import ./in_full { Outcome }
import ./plain
import ./resonance { Resonance }
import ./samples {
  agrees, all_spectra, extreme_coupling, odd_driveline, random_catalog, random_driveline,
}

const couplings_per_page = 2 * holzer.lanes

fn outcomes(driveline: Driveline, couplings: [Coupling]) -> List<Outcome> {
  survey = Survey.new(driveline, 1000)
  var groups = Groups.new(survey.bands)
  pages = couplings.chunks(couplings_per_page).list()
  numbers = pages.flat_map(page => survey.bands.sort_into(edit groups, page))
  approaches = pages.flat_map(page => survey.closest_approaches(page))
  excited = groups.examples.flat_map(example => survey.bands.excited(driveline, [example]))
  List.filled_by(couplings.size, i => Outcome {
    coupling: couplings[i],
    closest: approaches[i],
    excited: excited[numbers[i]],
  })
}

test "margins and excited resonances agree with the plain solver" (seed: u32) {
  var rng = random.new(seed)
  driveline = random_driveline(edit rng)
  Engine { min_rpm, max_rpm, orders, .. } = driveline.engine
  for Outcome { coupling, closest, excited, .. } in outcomes(
    driveline,
    random_catalog(edit rng, 3),
  ) {
    var margin = F64.infinity(), expected = List<Resonance>()
    modes = driveline.gears.map(gear => plain.modes(gear.chain.closed_by(coupling)))
    for gear, in_gear in modes {
      for i, mode in in_gear {
        for rpm in orders.map(order => mode.hertz / order * 60.0) {
          margin = min(margin, max(1.0 - rpm / min_rpm, rpm / max_rpm - 1.0))
          if min_rpm <= rpm <= max_rpm { expected.push_unique(Resonance { gear, mode: i + 1 }) }
        }
      }
    }

    expect excited == expected
    expect agrees(1.0 + closest.margin, 1.0 + margin)
    hertz = modes[closest.resonance.gear][closest.resonance.mode - 1].hertz
    expect agrees(closest.speed.rpm * closest.speed.order / 60.0, hertz)
  }
}

test "a catalog that needs several pages keeps its order, and no outcome depends on the rest" {
  var rng = random.new(1)
  driveline = random_driveline(edit rng)
  couplings = random_catalog(edit rng, 2 * couplings_per_page + 1)
  found = outcomes(driveline, couplings)
  expect found.map(outcome => outcome.coupling) == couplings
  expect found == outcomes(driveline, couplings.reversed()).reversed()
}

test "a coupling that the ladder is unsure of is solved in full, and keeps its place" (seed: u32) {
  var rng = random.new(seed)
  driveline = odd_driveline(edit rng)
  couplings = List.filled_by(6, _ => extreme_coupling(edit rng)) + random_catalog(edit rng, 2)
  for i, found in Survey.new(driveline, 1000).closest_approaches(couplings) {
    expect found
      == resonance.closest_approach(driveline.engine, all_spectra(driveline, couplings[i]))
  }
}
