import ./blend { Range }

fn any_recipe(weight: Int) -> Recipe {
  limits = [(20, 70), (15, 60), (0, 25), (2, 6)]
  Recipe(weight, limits.map(((low, high)) => Range { low: low * 10_000, high: high * 10_000 }))
}

// Is highest at this blend, given in fractions.
fn nearness(blend: Blend, target: [F64]) -> F64 {
  var squares = 0.0
  for at, fraction in blend.fractions() { squares += (fraction - target[at]).powi(2) }
  1 / (0.001 + squares)
}

test "a peak inside the limits is found to the gram" {
  found = best_recipe(any_recipe(1000), blend => nearness(blend, [0.413, 0.371, 0.185, 0.031]))
  expect found.recipe.grams == [413, 371, 185, 31]
}

test "a peak outside the limits is approached as far as they allow" {
  found = best_recipe(any_recipe(1000), blend => nearness(blend, [0, 0, 0.5, 0.5]))
  expect found.recipe.grams == [345, 345, 250, 60]
}

test "the higher of two peaks wins" {
  found = best_recipe(any_recipe(100), blend => {
    max(nearness(blend, [0.7, 0.2, 0.05, 0.05]), 1.1 * nearness(blend, [0.25, 0.5, 0.22, 0.03]))
  })

  expect found.recipe.grams == [25, 50, 22, 3]
}
