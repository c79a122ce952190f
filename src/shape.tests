import random
import ./holzer
import ./plain
import ./plain_shape
import ./samples { agrees, chain_of, odd_driveline, random_catalog, random_open_chain }

fn twists_at(chain: Chain, hertz: F64) -> List<F64> {
  twists(chain, [hertz; lanes]).map(row => row[0])
}

test "a mass that stands exactly still passes the twist on" {
  [first, second] =
    twists_at(chain_of([1.0, 5.0, 4.0], [1.0, 4.0]), 1.0 / tau) else panic("there are two shafts")
  expect agrees(first, 4.0 * second)
}

test "a shaft behind gears is judged by its own angle" {
  var geared = chain_of([1.0, 1.0, 1.0], [1.0, 1.0])
  geared.shafts[1].reduction = 3.0
  found = most_twisted(geared, [1.0 / tau])[0]
  expect found.shaft == 0 and agrees(found.share, 0.75)
}

test "a mode that dies away along the chain is placed at its own end" {
  light = each(0, 40)
  long = chain_of(List.filled_by(41, i => if i == light { 1e-9 } else { 10.0 }), [1e4; 40])
  found = most_twisted(long, [1e13.sqrt() / tau])[0]
  expect found.shaft == min(light, 39) and found.share > 0.999
}

test "every shaft's share of the twist agrees with the plain solver" (seed: u32) {
  var rng = random.new(seed)
  open = random_open_chain(edit rng)
  couplings = random_catalog(edit rng, 1)
  closed = open.closed_by(couplings[0])
  expected = plain.modes(closed)
  for mode, hertz in holzer.spectra(open, couplings)[0] {
    (found, angles) = (twists_at(closed, hertz), expected[mode].twists.map(twist => twist.abs()))
    for i, angle in angles {
      expect (found[i] / found.sum()).is_near(angle / angles.sum(), 1e-4)
    }

    expect most_twisted(closed, [hertz])[0].shaft == angles.find_max_by(angle => angle)
  }
}

test "the lanes give exactly what one mode at a time does" (seed: u32) {
  var rng = random.new(seed)
  open = odd_driveline(edit rng).gears[0].chain
  couplings = random_catalog(edit rng, 1)
  var closed = open.closed_by(couplings[0])
  for i, edit shaft in closed.shafts { (shaft.name, shaft.reduction) = ("{i}", 0.5 + rng.float()) }
  spectrum = holzer.spectra(open, couplings)[0]
  for mode, found in most_twisted(closed, spectrum) {
    expected = plain_shape.most_twisted(closed, spectrum[mode])
    expect "{found.shaft}" == expected.shaft and found.share == expected.share
  }
}
