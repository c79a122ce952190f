// The torque in each shaft as the engine's pulses shake a damped chain, at many speeds at a time.
//
// A sweep from the wheels to the engine finds what share of the torque that reaches each mass goes
// on into the next shaft. A shaft's torque is then the pulse times all the shares before it.
// Damping keeps each share below about 1 / loss factor, so unlike Holzer's table this needs no
// rescaling.
part proofs/vibration

import math { tau }
import ./chain { Chain }
import ./engine { Engine }
import ./holzer { Row, lanes }

pub data Response {
  // Each shaft's vibratory torque, in the real shaft's N m.
  torques: List<Row>,

  // For each mass, how far the torque that reaches the last mass lags the torque that reaches this
  // one, with whole turns counted, and added up over the orders. It's the damped form of Holzer's
  // count: it never falls as the speed rises, and gains half a turn across each resonance of the
  // chain from this mass on, however faint. A difference of lags is at least its angle in radians.
  lags: List<Row>,
}

// Returns the chain's steady vibration at each lane's speed.
pub simd fn response(chain: Chain, engine: Engine, rpm: Row) -> Response {
  require engine.has_pulses()
  claim result.torques.size == chain.shafts.size
  claim every shaft, row in result.torques {
    every k in 0..lanes { identical(row[k], torque_at(chain, engine, shaft, rpm[k])) }
  }

  var sums = List.filled(chain.shafts.size, [0.0; lanes]), shares = copy sums
  var lags = List.filled(chain.inertias.size, [0.0; lanes])
  for i, order in engine.orders {
    invariant every shaft, row in sums {
      every k in 0..lanes { identical(row[k], summed(chain, engine, shaft, rpm[k], i)) }
    }

    var omega_squared = [0.0; lanes]
    for k in 0..lanes {
      omega = rpm[k] * (order * tau / 60.0)
      omega_squared[k] = omega * omega
    }

    find_shares(chain, omega_squared, edit shares, edit lags)
    add_pulse(chain, engine.pulses[i], omega_squared, shares, edit sums)
  }

  Response { torques: sums, lags }
}

inline fn find_shares(chain: Chain, omega_squared: Row, edit shares: [Row], edit lags: [Row]) {
  proved require shares.size == chain.shafts.size
  claim are_shares(shares, chain, omega_squared, 0)

  // How far all that's behind this point swings against each N m that drives it. It's complex.
  var real = [0.0; lanes], imaginary = [0.0; lanes]
  last_mass = chain.inertias[chain.shafts.size]
  for k in 0..lanes { real[k] = 1.0 / (omega_squared[k] * last_mass) }

  // The lag so far is some half turns, and then the angle that has this cosine and sine.
  var half_turns = [0.0; lanes], cosine = [1.0; lanes], sine = [0.0; lanes]

  for i, shaft in reverse chain.shafts {
    invariant are_shares(shares, chain, omega_squared, i)
    invariant every k in 0..lanes {
      line = line_at(chain, omega_squared[k], i)
      identical(real[k], line.real) and identical(imaginary[k], line.imaginary)
    }

    // The inverse of the shaft's complex stiffness is `elastic - i * lossy`.
    elastic = shaft.compliance / (1.0 + shaft.loss_factor * shaft.loss_factor)
    (lossy, inertia) = (elastic * shaft.loss_factor, chain.inertias[i])
    edit share = shares[i]
    edit lag = lags[i]
    for k in 0..lanes {
      (swing_real, swing_imaginary) = (real[k] - elastic, imaginary[k] + lossy)

      // What has to reach the mass for each N m in the shaft.
      per_radian = omega_squared[k] * inertia
      (in_real, in_imaginary) = (1.0 + per_radian * swing_real, per_radian * swing_imaginary)
      share_squared = 1.0 / (in_real * in_real + in_imaginary * in_imaginary)
      share[k] = share_squared.sqrt()
      real[k] = (swing_real * in_real + swing_imaginary * in_imaginary) * share_squared
      imaginary[k] = swing_imaginary * share_squared

      // Each mass adds less than half a turn, so a sine below 0 means just one more of them.
      x = (cosine[k] * in_real - sine[k] * in_imaginary) * share[k]
      y = (cosine[k] * in_imaginary + sine[k] * in_real) * share[k]
      half_turns[k] += if y < 0.0 { 1.0 } else { 0.0 }
      (cosine[k], sine[k]) = (if y < 0.0 { -x } else { x }, y.abs())
      lag[k] += rough_angle(half_turns[k], cosine[k], sine[k])
    }
  }
}

// Grows by between 1 and sqrt(2) for each radian, and is far quicker than an arc tangent.
inline fn rough_angle(half_turns: F64, cosine: F64, sine: F64) -> F64 {
  4.0 * half_turns + (if cosine < 0.0 { 3.0 - sine } else { 1.0 + sine }) - cosine
}

inline fn add_pulse(
  chain: Chain,
  pulse: F64,
  _omega_squared: Row,
  shares: [Row],
  edit sums: [Row],
) {
  proved require are_shares(shares, chain, _omega_squared, 0) and sums.size == shares.size
  claim every i, shaft in chain.shafts {
    every k in 0..lanes {
      identical(
        sums[i][k],
        (old sums)[i][k] + passed_on(chain, pulse, _omega_squared[k], i + 1) * shaft.reduction,
      )
    }
  }

  var referred = [pulse; lanes]
  for i, shaft in chain.shafts {
    invariant every k in 0..lanes {
      identical(referred[k], passed_on(chain, pulse, _omega_squared[k], i))
    }

    (share, reduction) = (shares[i], shaft.reduction)
    edit sum = sums[i]
    for k in 0..lanes {
      referred[k] *= share[k]
      sum[k] += referred[k] * reduction
    }
  }
}
