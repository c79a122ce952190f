// What one lane works out, written for one speed at a time. It rounds just as the lanes do. Only
// claims use it.
part of vibration

// A shaft's vibratory torque at one speed.
pub spec fn torque_at(chain: Chain, engine: Engine, shaft: Int, rpm: F64) -> F64 {
  opaque

  summed(chain, engine, shaft, rpm, engine.orders.size)
}

// The same for the lowest `count` orders.
spec fn summed(chain: Chain, engine: Engine, shaft: Int, rpm: F64, count: Int) -> F64 {
  opaque

  decreases count

  order = engine.orders.get(count - 1) else return 0.0
  pulse = engine.pulses.get(count - 1) else return 0.0
  reduction = chain.shafts.get(shaft)?.reduction else return 0.0
  omega = rpm * (order * tau / 60.0)
  summed(chain, engine, shaft, rpm, count - 1)
    + passed_on(chain, pulse, omega * omega, shaft + 1) * reduction
}

// What's left of a pulse after this many masses.
spec fn passed_on(chain: Chain, pulse: F64, omega_squared: F64, masses: Int) -> F64 {
  opaque

  decreases masses

  if masses <= 0 { return pulse }
  passed_on(chain, pulse, omega_squared, masses - 1)
    * line_at(chain, omega_squared, masses - 1).share
}

data Line { real: F64, imaginary: F64, share: F64 }

// Where the sweep from the wheels stands, once it has passed this mass.
spec fn line_at(chain: Chain, omega_squared: F64, mass: Int) -> Line {
  opaque

  decreases chain.shafts.size - mass

  shaft = chain.shafts.get(mass) else {
    real = 1.0 / (omega_squared * chain.inertias[chain.shafts.size])
    return Line { real, imaginary: 0.0, share: 0.0 }
  }

  behind = line_at(chain, omega_squared, mass + 1)
  elastic = shaft.compliance / (1.0 + shaft.loss_factor * shaft.loss_factor)
  (x, y) = (behind.real - elastic, behind.imaginary + elastic * shaft.loss_factor)
  per_radian = omega_squared * chain.inertias[mass]
  (u, v) = (1.0 + per_radian * x, per_radian * y)
  scale = 1.0 / (u * u + v * v)
  Line { real: (x * u + y * v) * scale, imaginary: y * scale, share: scale.sqrt() }
}

spec fn are_shares(shares: [Row], chain: Chain, omega_squared: Row, from: Int) -> Bool {
  shares.size == chain.shafts.size and every i, row in shares {
    every k in 0..lanes {
      if i >= from { identical(row[k], line_at(chain, omega_squared[k], i).share) }
    }
  }
}
