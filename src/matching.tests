import ./blend { Range }
import ./examples { blend_from, every_rounding }

fn at_least(low: Share, weight: BatchWeight) -> Recipe {
  Recipe(weight, List.filled(3, Range { low, high: whole }))
}

test "a blend is matched only if whole grams make it, within the limits" {
  blend = blend_from([125_000, 375_000, 500_000])
  expect matching_recipe(at_least(0, 200), blend)?.grams == [25, 75, 100]
  expect matching_recipe(at_least(0, 100), blend) is none
  expect matching_recipe(at_least(0, 100), blend_from([124_000, 376_000, 500_000])) is none
  expect matching_recipe(at_least(0, 200), blend_from([124_999, 375_001, 500_000])) is none
  expect matching_recipe(at_least(130_000, 200), blend) is none
}

type Small = BatchWeight where it <= 500_000

test "each rounding of a recipe leads back to it" (weight: Small, first: u16, second: u16) {
  var recipe = at_least(0, weight)
  recipe.shift(0, 1, Int(first))
  recipe.shift(0, 2, Int(second))
  for row in every_rounding(recipe.grams.map(each => Int(each))) {
    expect matching_recipe(recipe, blend_from(row.map(share => Share(share)))) == recipe
  }
}
