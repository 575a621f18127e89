// Linear least squares by Givens rotations. The normal equations would square the condition
// number, which is already large when a study covers only a narrow range of blends.
import math

// The upper triangular R of X = QR, which is built a row of X at a time. It stands in for X, in a
// size that doesn't depend on how many rows there were.
pub type Triangle { rows: List<List<F64>> }

pub fn Triangle.new(columns: Size) -> Triangle {
  Triangle { rows: List.filled(columns, List.filled(columns, 0.0)) }
}

pub fn Triangle.add_row(edit self, take row: List<F64>) {
  require row.size == @rows.size

  for at, edit kept in @rows {
    if row[at] == 0 { continue }
    length = kept[at].hypot(row[at])
    cosine = kept[at] / length
    sine = row[at] / length
    for column in at..row.size {
      above = kept[column]
      kept[column] = cosine * above + sine * row[column]
      row[column] = cosine * row[column] - sine * above
    }
  }
}

// Returns the triangle that X would have if it had only these columns.
pub fn Triangle.select(self, columns: [Size]) -> Triangle {
  var selected = Triangle(columns.size)
  for row in @rows { selected.add_row(columns.map(column => row[column])) }
  selected
}

// Whether no column of X is a combination of the others, to within rounding.
pub fn Triangle.has_full_rank(self) -> Bool {
  for at, row in @rows {
    length = math.sum_of(@rows, each => each[at] * each[at]).sqrt()
    if row[at] <= 1e-9 * length { return false }
  }

  true
}

// Returns the residual sum of squares, when the last column is fitted by the others.
pub fn Triangle.residual_squares(self) -> F64 {
  last = @rows.size - 1
  @rows[last][last].powi(2)
}

// Returns the coefficients that best fit the last column by the others, which need full rank.
pub fn Triangle.coefficients(self) -> List<F64> {
  last = @rows.size - 1
  var solved = List.filled(last, 0.0)
  for at in reverse 0..last {
    row = @rows[at]
    solved[at] = (row[last] - math.dot(row[at + 1..last], solved[at + 1..])) / row[at]
  }

  solved
}

// Returns x'(X'X)⁻¹x, which is the variance of the fitted value at x, as a multiple of one
// observation's. X needs full rank.
pub fn Triangle.variance_at(self, take x: List<F64>) -> F64 {
  require x.size == @rows.size

  var variance = 0.0
  for at, row in @rows {
    part = x[at] / row[at]
    for column in at + 1..x.size { x[column] -= part * row[column] }
    variance += part * part
  }

  variance
}

// Returns the variance of one column's coefficient, as a multiple of one observation's.
pub fn Triangle.coefficient_variance(self, column: Size) -> F64 {
  @variance_at(List.filled_by(@rows.size, at => if at == column { 1.0 } else { 0.0 }))
}
