import ./examples { Few, all_splits, unbounded }

test "bounds that allow no split say why" {
  expect Splits(10, [0, 4, 0], [9, 3, 9]) fails :empty(1)
  expect Splits(10, [4, 4, 4], [9, 9, 9]) fails :too_much(12)
  expect Splits(10, [0, 0, 0], [3, 3, 3]) fails :too_little(9)
}

test "all the splits are those that plain loops find" (total: Few, one: [Few; 3], other: [Few; 3]) {
  least: List<Part> = List.filled_by(3, at => min(one[at], other[at]))
  most: List<Part> = List.filled_by(3, at => max(one[at], other[at]))
  var expected = List<List<Part>>()
  for a in least[0]..=most[0] {
    for b in least[1]..=most[1] {
      for c in least[2]..=most[2] {
        if a + b + c == total { expected.push([a, b, c]) }
      }
    }
  }

  if expected.is_empty() {
    expect Splits(total, least, most) fails
    return
  }

  splits = Splits(total, least, most)
  expect all_splits(splits, expected.size) == expected
  expect all_splits(splits, expected.size - 1) is none
  expect splits.all_where(one.map(part => Part(part)), 100, parts => parts[1] != 2)?.sorted()
    == expected.filter(parts => parts[1] != 2)
  for parts in expected { expect splits.nearest(parts.map(part => Int(part))) == parts }
  for at in 0..3 {
    parts = expected.map(each => each[at]).sorted()
    expect splits.range_of(at) == (parts[0], parts[parts.size - 1])

    var narrowed = copy splits
    narrowed.narrow(at, -1)
    expect all_splits(narrowed, expected.size) == expected.filter(each => each[at] == parts[0])
  }
}

test "too many splits are noticed at once" {
  expect all_splits(unbounded(1_000_000_000, 5), 1_000_000) is none
}

test "the later parts take up a difference" {
  expect unbounded(10, 3).nearest([4, 4, 4]) == [4, 4, 2]
  expect unbounded(10, 3).nearest([-5, 20, 1]) == [0, 10, 0]
  expect Splits(10, [0, 0, 3], [9, 4, 3]).nearest([0, 0, 0]) == [3, 4, 3]
}
