// The rows that `next` writes are tested with its plans, in plan_report.tests.
import ./examples { all_of, candidates_in, celadon, five_corners, fixed_cobalt }

test "a candidate is written as next writes it, if that gives each pinned percentage" {
  (tiles, weight) = each((celadon(), 37), (Text(fixed_cobalt), 300))
  candidates = candidates_in(tiles, weight)
  for grams in all_of(candidates) {
    expect row_for_find(candidates, grams)
      == usual_rounding(recipe_of(grams, weight, candidates.limits))
  }
}

test "a held share is written as it was given, and the others stay within 0.0001" {
  (held, share) = (each(0..5), each(47_619, 47_620))
  candidates = candidates_in(five_corners, 21, [(held, share)])
  for grams in all_of(candidates) {
    shares = row_for_find(candidates, grams).shares
    expect shares[held] == share
    for at, each in shares { expect (each * 21 - grams[at] * whole).abs() < 21 }
  }
}

test "what several holds leave over goes to an ingredient with room for it" {
  candidates = candidates_in(five_corners + "max,,,,,49,,", 300, [(0, 3333), (1, 3333), (2, 3333)])
  expect row_for_find(candidates, [1, 1, 1, 153, 144]).shares
    == [3333, 3333, 3333, 510_000, 480_001]
  expect row_for_find(candidates, [1, 1, 1, 150, 147]).shares
    == [3333, 3333, 3333, 500_001, 490_000]
}

test "a weight counts as what's fixed for a response with no target, which doesn't confine it" {
  tiles = """
    a,b,c,gloss,shrinkage
    99.6667,0,0.3333,1,1
    0,99.6667,0.3333,2,2
    100,0,0,3,
    """
  candidates = candidates_in(tiles, 300)
  expect candidates.grams.least[2] == 0 and candidates.grams.most[2] == 1
  expect row_for_find(candidates, [2, 297, 1]).shares == [6667, 990_000, 3333]
}

test "a recipe that needs a matching row gets one, though it misses what's fixed with no target" {
  tiles = """
    a,b,c,d,gloss,shrinkage
    0.3333,0.3333,0,99.3334,1,1
    0,0.3333,0.3333,99.3334,2,2
    0,0.3333,0,99.6667,3,3
    0,1,0,99,4,
    """
  expect row_for_find(candidates_in(tiles, 300), [1, 1, 1, 297]).shares
    == [3333, 3334, 3333, 990_000]
}

test "what's fixed with no target is given up, if no row with it and the holds totals 100%" {
  tiles = """
    a,b,c,gloss,shrinkage
    66.6667,0,33.3333,1,1
    0,66.6667,33.3333,2,2
    0,0,100,3,
    """
  candidates = candidates_in(tiles, 300, [(0, 333_333), (1, 333_333)])
  expect row_for_find(candidates, [100, 100, 100]).shares == [333_333, 333_333, 333_334]
}
