// The plain solver, which shares nothing with Holzer's method. It writes a chain's equations of
// motion as a dense matrix, and diagonalizes that by Jacobi's rotations.
import math { tau }
import ./chain { Chain }

pub data Mode { hertz: F64, twists: List<F64> }

type Matrix = List<List<F64>>

// Returns every mode, from the lowest frequency up.
pub fn modes(chain: Chain) -> List<Mode> {
  size = chain.shafts.size
  var matrix = List.filled_by(size, i => List.filled_by(size, j => entry(chain, i, j)))
  var vectors = List.filled_by(size, i => List.filled_by(size, j => F64(Int(i == j))))
  var is_diagonal = false
  while not is_diagonal {
    is_diagonal = true
    for p in 0..size {
      for q in p + 1..size {
        if matrix[p][q].abs() > 1e-20 * (matrix[p][p] * matrix[q][q]).sqrt() {
          eliminate(edit matrix, edit vectors, p, q)
          is_diagonal = false
        }
      }
    }
  }

  List
    .filled_by(size, mode => Mode {
      hertz: matrix[mode][mode].sqrt() / tau,
      twists: List.filled_by(size, i => vectors[mode][i] * chain.shafts[i].compliance.sqrt()),
    })
    .sorted_by(mode => mode.hertz)
}

// The unknowns are the shafts' twists, each times the root of its stiffness. That makes the matrix
// symmetric, and leaves out the chain's turning as one body.
fn entry(chain: Chain, i: Int, j: Int) -> F64 {
  scale = (chain.shafts[i].compliance * chain.shafts[j].compliance).sqrt()
  match (i - j).abs() {
    0 => (1.0 / chain.inertias[i] + 1.0 / chain.inertias[i + 1]) / scale
    1 => -1.0 / chain.inertias[max(i, j)] / scale
    else => 0.0
  }
}

// Rotates unknowns p and q so that the entry between them becomes zero.
fn eliminate(edit matrix: Matrix, edit vectors: Matrix, p: Int, q: Int) {
  angle = 0.5 * (2.0 * matrix[p][q] / (matrix[q][q] - matrix[p][p])).atan()
  turn = (angle.cos(), angle.sin())
  for edit row in matrix { (row[p], row[q]) = rotated(row[p], row[q], turn) }
  for i in 0..matrix.size {
    (matrix[p][i], matrix[q][i]) = rotated(matrix[p][i], matrix[q][i], turn)
    (vectors[p][i], vectors[q][i]) = rotated(vectors[p][i], vectors[q][i], turn)
  }

  (matrix[p][q], matrix[q][p]) = (0.0, 0.0)
}

fn rotated(x: F64, y: F64, turn: (F64, F64)) -> (F64, F64) {
  (cos, sin) = turn
  (cos * x - sin * y, sin * x + cos * y)
}
