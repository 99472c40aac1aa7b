// Symmetric matrices whose entries lie near the diagonal, as a frame's stiffnesses do. Each row is
// stored from its first entry up to the diagonal, and factoring fills in nothing outside that.
import math

pub type Matrix { first_columns: List<Size>, row_starts: List<Size>, entries: List<F64> }

// The Cholesky factor L of a matrix that equals L times its transpose.
pub type Factors { lower: Matrix }

// Makes a matrix of zeros, whose row i has room for columns `first_columns[i]` to i.
pub fn Matrix.new(first_columns: [Size]) -> Matrix {
  var row_starts: List<Size> = [0]
  for row, first in first_columns { row_starts.push(row_starts[row] + row - first + 1) }
  entries = List.filled(row_starts[first_columns.size], 0.0)
  Matrix { first_columns, row_starts, entries }
}

// Lowers the first columns, so that there will be an entry for each pair of the linked rows.
pub fn make_room(edit first_columns: [Size], linked: [Size]) {
  for row in linked {
    for column in linked { first_columns[row] = min(first_columns[row], column) }
  }
}

pub fn Matrix.size(self) -> Size { @first_columns.size }

// Returns where an entry and its mirror image are stored, in this matrix and in any copy of it.
pub fn Matrix.position(self, i: Size, j: Size) -> Size {
  (row, column) = (max(i, j), min(i, j))
  if column < @first_columns[row] { panic("the matrix has room for every entry that's used") }
  @row_starts[row] + column - @first_columns[row]
}

pub fn Matrix.add_at(edit self, position: Size, amount: F64) { @entries[position] += amount }

// Adds to an entry, and so to its mirror image too.
pub fn Matrix.add(edit self, i: Size, j: Size, amount: F64) { @add_at(@position(i, j), amount) }

pub fn Matrix.diagonal(self, row: Size) -> F64 { @entries[@row_starts[row + 1] - 1] }

pub fn Matrix.scale_diagonal(edit self, by_factor: F64) {
  for row in 0..@size() { @entries[@row_starts[row + 1] - 1] *= by_factor }
}

fn Matrix.left_of_diagonal(self, row: Size) -> [F64] {
  @entries[@row_starts[row]..@row_starts[row + 1] - 1]
}

pub fn Matrix.times(self, vector: [F64]) -> List<F64> {
  var product = List.filled(@size(), 0.0)
  for row, first in @first_columns {
    left = @left_of_diagonal(row)
    product[row] = math.dot(left, vector[first..row]) + @diagonal(row) * vector[row]
    for step, entry in left { product[first + step] += entry * vector[row] }
  }

  product
}

// Returns none unless the matrix is positive definite, which for a stiffness matrix means that the
// frame resists every movement.
pub fn Matrix.factor(take self) -> Factors? {
  for row in 0..@size() {
    first = @first_columns[row]

    // Adding a column to this gives the index of that column's entry in the row.
    base = @row_starts[row] - first
    for column in first..row {
      shared_from = max(first, @first_columns[column])
      above = @left_of_diagonal(column).last_items(column - shared_from)
      known = math.dot(@entries[base + shared_from..base + column], above)
      @entries[base + column] = (@entries[base + column] - known) / @diagonal(column)
    }

    left = @left_of_diagonal(row)
    pivot = @diagonal(row) - math.dot(left, left)
    if not (pivot > 0.0) { return none }
    @entries[base + row] = pivot.sqrt()
  }

  Factors { lower: self }
}

// Returns the vector that the matrix turns into this one.
pub fn Factors.solve(self, take vector: List<F64>) -> List<F64> {
  for row, first in @lower.first_columns {
    known = math.dot(@lower.left_of_diagonal(row), vector[first..row])
    vector[row] = (vector[row] - known) / @lower.diagonal(row)
  }

  for row, first in reverse @lower.first_columns {
    solved = vector[row] / @lower.diagonal(row)
    vector[row] = solved
    for step, entry in @lower.left_of_diagonal(row) { vector[first + step] -= entry * solved }
  }

  vector
}
