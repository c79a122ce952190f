// The plain solver for vibratory torque. It writes a damped chain's equations of motion as a dense
// complex matrix, and solves that by Gaussian elimination.
import math { tau }
import ./chain { Chain }
import ./engine { Engine }

// Returns each shaft's vibratory torque at one speed, in the real shaft's N m.
pub fn torques(chain: Chain, engine: Engine, rpm: F64) -> List<F64> {
  var sums = List.filled(chain.shafts.size, 0.0)
  for i, order in engine.orders {
    for shaft, torque in solved(equations(chain, engine.pulses[i], tau * rpm / 60.0 * order)) {
      sums[shaft] += torque.size() * chain.shafts[shaft].reduction
    }
  }

  sums
}

// The unknowns are the shafts' torques. Row i says that shaft i's twist accelerates as its two
// masses do, and ends with its right-hand side.
fn equations(chain: Chain, pulse: F64, omega: F64) -> List<List<Complex>> {
  size = chain.shafts.size
  var rows = List.filled(size, List.filled(size + 1, Complex {}))
  for i, shaft in chain.shafts {
    (before, after) = (1.0 / chain.inertias[i], 1.0 / chain.inertias[i + 1])
    stiffness = Complex { re: 1.0 / shaft.compliance, im: shaft.loss_factor / shaft.compliance }
    rows[i][i] = Complex { re: before + after }.minus(Complex { re: omega * omega }.over(stiffness))
    if i > 0 { rows[i][i - 1].re = -before }
    if i + 1 < size { rows[i][i + 1].re = -after }
  }

  rows[0][size].re = pulse / chain.inertias[0]
  rows
}

fn solved(take rows: List<List<Complex>>) -> List<Complex> {
  size = rows.size
  for p in 0..size {
    largest = rows[p..].find_max_by(row => row[p].size()) else panic("there's a row left")
    rows.swap(p, p + largest)
    for i in p + 1..size {
      if rows[i][p] == Complex {} { continue }
      factor = rows[i][p].over(rows[p][p])
      for j in p..=size { rows[i][j] = rows[i][j].minus(factor.times(rows[p][j])) }
    }
  }

  var unknowns = rows.map(row => row[size])
  for i in reverse 0..size {
    for j in i + 1..size {
      unknowns[i] = unknowns[i].minus(rows[i][j].times(unknowns[j]))
    }

    unknowns[i] = unknowns[i].over(rows[i][i])
  }

  unknowns
}

data Complex { re: F64 = 0.0, im: F64 = 0.0 }

fn Complex.size(self) -> F64 { @re.hypot(@im) }

fn Complex.minus(self, other: Complex) -> Complex {
  Complex { re: @re - other.re, im: @im - other.im }
}

fn Complex.times(self, other: Complex) -> Complex {
  Complex { re: @re * other.re - @im * other.im, im: @re * other.im + @im * other.re }
}

fn Complex.over(self, other: Complex) -> Complex {
  square = other.re * other.re + other.im * other.im
  @times(Complex { re: other.re / square, im: -other.im / square })
}
