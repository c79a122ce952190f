// Tells apart the shapes of modes whose frequencies are almost the same, as they are when a
// driveline has like parts in two places.
//
// A shape is worked out from its frequency. So any error in that has to be far less than the gap to
// the next mode, or some of that mode's shape gets in.
import math { tau }
import ./chain { Chain }
import ./holzer { Spectrum, lanes }
import ./shape { MostTwisted }

// The gaps that are wide enough, as a part of the frequency. Bisection's answers are good to about
// 1e-10, and sharpened ones to about 1e-16.
const usual_gap = 1e-5
const sharpened_gap = 1e-13

// Modes may be closer than floats can show. Then the masses are made heavier toward the wheels, by
// each of these parts in turn, until like parts differ enough. All are within the tolerance.
const tapers = [1e-12, 1e-11, 1e-10]

// Like `shape.most_twisted`, however close the modes are.
pub fn most_twisted(chain: Chain, spectrum: Spectrum) -> List<MostTwisted> {
  require spectrum.size == chain.shafts.size

  if are_apart(spectrum, usual_gap) { return shape.most_twisted(chain, spectrum) }

  var tapered = copy chain, sharp = sharpened(chain, spectrum)
  for taper in tapers {
    if are_apart(sharp, sharpened_gap) { break }

    for i, edit inertia in tapered.inertias { inertia *= 1.0 + taper * F64(i) / F64(spectrum.size) }

    sharp = sharpened(tapered, spectrum)
  }

  shape.most_twisted(tapered, sharp)
}

fn are_apart(spectrum: [F64], gap: F64) -> Bool {
  for i in 1..spectrum.size {
    if spectrum[i] - spectrum[i - 1] < gap * spectrum[i] { return false }
  }

  true
}

// A rough frequency is within this part of its mode's, and this many halvings of that range reach
// a float's last bit.
const reach = 1e-9
const halvings = 25

// Carries on bisecting each of the chain's frequencies, from mode 1 up.
fn sharpened(chain: Chain, rough: [F64]) -> List<F64> {
  var sharp = List<F64>()
  for batch in rough.chunks(lanes) {
    var low = [1.0; lanes], high = [1.0; lanes]
    for k, hertz in batch {
      (low[k], high[k]) = (hertz * (1.0 - reach), hertz * (1.0 + reach))
    }

    for _ in 0..halvings {
      var middle = [0.0; lanes], omega_squared = [0.0; lanes]
      for k in 0..lanes {
        middle[k] = (low[k] + high[k]) / 2.0
        omega_squared[k] = (middle[k] * tau).powi(2)
      }

      sweep = holzer.half_sweep(chain, omega_squared)
      for k in 0..batch.size {
        passed = sweep.nodes[k] - Int(sweep.torque_per_radian[k] < 0.0)
        if passed <= sharp.size + k { low[k] = middle[k] } else { high[k] = middle[k] }
      }
    }

    sharp.extend(low[..batch.size])
  }

  sharp
}
