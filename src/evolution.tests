import ./examples { Few, all_splits, unbounded }

test "only splits are scored, and a tie goes to the first parts" (
  total: Few,
  one: [Few; 3],
  other: [Few; 3],
) {
  least: List<Part> = List.filled_by(3, at => min(one[at], other[at]))
  most: List<Part> = List.filled_by(3, at => max(one[at], other[at]))
  splits = Splits(total, least, most) catch _ { return }
  all = all_splits(splits, 100) else panic("there are few")
  best = highest(splits, 1, parts => {
    expect all.has(parts)
    0.0
  })

  expect best.grams == all.max()
}

test "it follows a ridge that no trade between two parts stays on" {
  best = highest(unbounded(1_000_000_000, 4), 3, parts => {
    (a, b, c) = (F64(parts[0]) / 1e9, F64(parts[1]) / 1e9, F64(parts[2]) / 1e9)
    a - 1e4 * ((b - 2 * a).powi(2) + (c - 5 * a).powi(2))
  })

  expect best.score.is_near(0.125, 1e-5)
}
