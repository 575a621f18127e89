import ./examples { celadon, fixed_cobalt, quest_in }

fn best_in(tiles: Str, gloss: Str, shrinkage: Str, weight: Int, count: Int) -> List<List<Grams>> {
  (candidates, goals) = quest_in(tiles, gloss, shrinkage, weight)
  likeliest(candidates, goals, candidates.all(100_000) else panic("there are few"), count)
}

test "the likeliest recipes are listed, if they're apart from those above" {
  expect best_in(celadon(), "78..84", "", 100, 4)
    == [[44, 30, 19, 7], [50, 26, 19, 5], [40, 35, 17, 8], [44, 26, 24, 6]]
}

test "the list ends when no recipe is left that's on target and apart" {
  expect best_in(fixed_cobalt, "62..68", "..9.5", 300, 3) == [[145, 105, 1, 49], [158, 90, 1, 51]]
  expect best_in(celadon(), "90..", "11..", 100, 3).is_empty()
}

test "a tie goes to more of the first ingredient, then the second" {
  expect best_in(fixed_cobalt, "", "..30", 300, 3)
    == [[180, 89, 1, 30], [180, 74, 1, 45], [179, 60, 1, 60]]
  expect score_of(0.999_999_6) == score_of(1) and score_of(0.999_999_4) < score_of(1)
}

test "recipes are apart if one ingredient differs by 5% of the batch" {
  expect are_apart([50, 30, 20], [45, 33, 22], 100) and are_apart([50, 30, 20], [48, 27, 25], 100)
  expect not are_apart([50, 30, 20], [46, 34, 20], 100)
  expect not are_apart([50, 30, 21], [45, 35, 21], 101)
}
