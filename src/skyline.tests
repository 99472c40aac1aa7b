import random

fn two_by_two(off_diagonal: F64) -> Matrix {
  var matrix = Matrix([0, 0])
  matrix.add(0, 0, 1.0)
  matrix.add(1, 1, 4.0)
  matrix.add(0, 1, off_diagonal)
  matrix
}

test "only a positive definite matrix has factors" {
  expect two_by_two(1.999).factor() is not none
  expect two_by_two(each(2.0, -2.001, F64.nan())).factor() is none
}

test "products and solutions agree with a full matrix's" (seed: u32) {
  var rng = random.new(seed)
  size = Size(rng.between(1, 20))
  first_columns = List.filled_by(size, row => Size(rng.below(row + 1)))
  var matrix = Matrix(first_columns), full = List.filled(size, List.filled(size, 0.0))
  for row, first in first_columns {
    for column in first..=row {
      entry = if row == column { 20.0 } else { rng.float() - 0.5 }
      matrix.add(row, column, entry)
      full[row][column] = entry
      full[column][row] = entry
    }
  }

  vector = List.filled_by(size, _ => rng.float())
  product = full.map(row => math.dot(row, vector))
  factors = matrix.factor() else panic("a matrix with so large a diagonal has factors")
  for row, entry in matrix.times(vector) { expect entry.is_near(product[row], 1e-12) }
  for row, entry in factors.solve(product) { expect entry.is_near(vector[row], 1e-12) }
}
