fn percent(low: Int, high: Int) -> Range { Range { low: low * 10_000, high: high * 10_000 } }

fn unlimited(weight: BatchWeight) -> Recipe { Recipe(weight, List.filled(3, percent(0, 100))) }

test "limits that no recipe can keep say why" {
  free = percent(0, 100)
  expect Recipe(10, [free, percent(12, 18), free]) fails :no_whole_grams(1)
  expect Recipe(10, [percent(31, 50), percent(31, 50), percent(31, 50)]) fails :too_heavy(12)
  expect Recipe(10, [percent(0, 39), percent(0, 39), percent(0, 39)]) fails :too_light(9)
}

test "a shift stops at the nearer limit" {
  var recipe = Recipe(250, [percent(15, 100), percent(0, 33), percent(0, 100)])
  expect recipe.grams == [250, 0, 0]
  recipe.shift(0, 1, 1000)
  expect recipe.grams == [168, 82, 0]
  recipe.shift(0, 2, 1000)
  expect recipe.grams == [38, 82, 130]
  recipe.shift(2, 0, 5)
  expect recipe.grams == [43, 82, 125]
}
