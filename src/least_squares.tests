import random

fn triangle_of(rows: [List<F64>]) -> Triangle {
  var triangle = Triangle(rows[0].size)
  for row in rows { triangle.add_row(row) }
  triangle
}

test "a straight line through four points" {
  // By hand: y = 1.1 + 1.1x, with a mean x of 1.5 and 5 as x's sum of squares.
  triangle = triangle_of([[1.0, 0.0, 1.0], [1.0, 1.0, 3.0], [1.0, 2.0, 2.0], [1.0, 3.0, 5.0]])
  expect triangle.coefficients().all(coefficient => coefficient.is_near(1.1, 1e-12))
  expect triangle.residual_squares().is_near(2.7, 1e-12)

  line = triangle.select([0, 1])
  expect line.variance_at([1.0, 1.5]).is_near(0.25, 1e-12)
  expect line.coefficient_variance(1).is_near(0.2, 1e-12)
}

test "a column that's zero, or a combination of others, isn't full rank" {
  triangle = triangle_of([[0.1, 0.7, 0.8, 0.0], [0.3, 0.6, 0.9, 0.0], [0.2, 0.1, 0.3, 0.0]])
  expect triangle.select([2, 0]).has_full_rank()
  expect not triangle.select([0, 1, 2]).has_full_rank()
  expect not triangle.select([3, 0]).has_full_rank()
}

test "what a fit leaves over is at right angles to every column that it used" (seed: u64) {
  var rng = random.new(seed)
  rows = List.filled_by(12, _ => List.filled_by(6, _ => rng.normal()))
  fit = triangle_of(rows).select([4, 0, 2, 5])
  [a, b, c] = fit.coefficients() else panic("three columns were used")
  left_over = rows.map(row => row[5] - a * row[4] - b * row[0] - c * row[2])

  for column in [4, 0, 2] {
    expect math.dot(left_over, rows.map(row => row[column])).abs() < 1e-9
  }

  expect fit.residual_squares().is_near(math.dot(left_over, left_over), 1e-9)
}
