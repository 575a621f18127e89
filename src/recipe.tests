fn percent(low: Int, high: Int) -> Range { Range { low: low * 10_000, high: high * 10_000 } }

test "limits that no recipe can keep say why" {
  free = percent(0, 100)
  expect Recipe(10, [free, percent(12, 18), free]) fails :empty(1)
  expect Recipe(10, [percent(31, 50), percent(31, 50), percent(31, 50)]) fails :too_much(12)
  expect Recipe(10, [percent(0, 39), percent(0, 39), percent(0, 39)]) fails :too_little(9)
}

test "a shift stops at the nearer limit" {
  var recipe = Recipe(250, [percent(15, 100), percent(0, 33), percent(0, 100)])
  expect recipe.grams == [250, 0, 0]
  recipe.shift(0, 1, 1000)
  expect recipe.grams == [168, 82, 0]
  recipe.shift(0, 2, 1000)
  expect recipe.grams == [38, 82, 130]
  recipe.shift(2, 0, 5)
  expect recipe.grams == [43, 82, 125]
}

test "an ingredient's reach allows for the others' limits" {
  wide = Recipe(100, [percent(20, 70), percent(15, 60), percent(0, 25), percent(2, 6)])
  expect wide.reach(0) == Weights { least: 20, most: 70 } and wide.with_grams(0, 0).grams[0] == 20
  expect wide.reach(1) == Weights { least: 15, most: 60 } and wide.with_grams(1, 100).grams[1] == 60

  tight = Recipe(10, List.filled(3, percent(20, 90)))
  expect tight.reach(2) == Weights { least: 2, most: 6 }
  expect tight.with_grams(2, each(6, 10)).grams == [2, 2, 6]
}
