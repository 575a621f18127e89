import ./study { read_study }

const tiles = """
  a,b,c,gloss,shrinkage
  50,30,20,70,9.25
  50.0,30.00,20%,74,9.5
  10,60,30,31,
  20,40,40,,11
  """

test "repeats are one blend, however they're written" {
  gloss = Sample(read_study(tiles), :gloss)
  expect gloss.tile_count() == 3 and gloss.blend_count() == 2
  expect gloss.scatter_squares() == 8
}

test "a tile with no reading doesn't widen that response's range" {
  study = read_study(tiles)
  expect Sample(study, :gloss).tested_range(2) == Range { low: 200_000, high: 300_000 }
  expect Sample(study, :shrinkage).tested_range(2) == Range { low: 200_000, high: 400_000 }
}

test "the finest reading sets the precision" {
  study = read_study(tiles)
  expect Sample(study, :gloss).places() == 0
  expect Sample(study, :shrinkage).places() == 2
  expect Sample(study, :shrinkage).rounding_variance().is_near(0.0001 / 12, 1e-15)
}

test "a blend keeps its own readings, though they're equal or far apart in the file" {
  study = read_study("{tiles}\n10,60,30,31,8\n50,30,20,70,\n10,60,30,,7")
  expect Sample(study, :gloss).groups.values() == [[70, 74, 70], [31, 31]]
  expect Sample(study, :shrinkage).groups.values() == [[9.25, 9.5], [11], [8, 7]]
}

test "readings count to six decimals at most" {
  (reading, places) =
    each(("1.001", 3), ("1.0001", 4), ("1.00001", 5), ("1.000001", 6), ("1e-9", 6))
  expect Sample(read_study("{tiles}\n0,0,100,{reading},"), :gloss).places() == places
}
