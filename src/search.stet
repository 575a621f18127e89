// Looks for the recipe that a score likes best. It's a local search from several starts, and isn't
// sure to find the very best.
import random
import ./blend { Blend }
import ./recipe { Grams, Recipe }
import ./rounding { plain_rounding }

const starts = 40

// Along a narrow ridge, small steps could go on gaining almost nothing for a very long time.
const sweeps_per_step = 8

// Scores closer than this fraction are a tie, so that rounding doesn't decide between equal
// recipes.
const tie = 1e-9

pub data Found { recipe: Recipe, score: F64 }

// Half of the shifts go as far as they can, because the best recipes are often at the limits.
fn scrambled(edit rng: random.Rng, take recipe: Recipe) -> Recipe {
  claim result.is_same_batch(old recipe)

  count = recipe.grams.size
  for _ in 0..3 * count {
    from = rng.below(count)
    to = (from + 1 + rng.below(count - 1)) % count
    before = recipe.grams[from]
    recipe.shift(from, to, recipe.weight)
    if rng.chance(0.5) {
      recipe.shift(to, from, rng.below(before - recipe.grams[from] + 1))
    }
  }

  recipe
}

// Tries trading `step` grams between each two ingredients, and says whether any trade was kept.
fn Found.sweep(edit self, step: Grams, score: fn(Blend) -> F64) -> Bool {
  claim @recipe.is_same_batch(old @recipe)

  var has_gained = false
  for from in 0..@recipe.grams.size {
    for to in 0..@recipe.grams.size {
      if from == to { continue }
      var trial = copy @recipe
      trial.shift(from, to, step)
      if trial.grams == @recipe.grams { continue }
      rating = score(plain_rounding(trial))
      if rating <= @score * (1 + tie) { continue }
      self = Found { recipe: trial, score: rating }
      has_gained = true
    }
  }

  has_gained
}

fn climbed(take recipe: Recipe, first_step: Grams, score: fn(Blend) -> F64) -> Found {
  claim result.recipe.is_same_batch(old recipe)

  var step = first_step, found = Found { score: score(plain_rounding(recipe)), recipe }
  while step > 0 {
    for _ in 0..sweeps_per_step {
      if not found.sweep(step, score) { break }
    }

    step /= 2
  }

  found
}

// Searches the batch that `any_recipe` is for. A score must never be negative.
pub fn best_recipe(any_recipe: Recipe, score: fn(Blend) -> F64) -> Found {
  claim result.recipe.is_same_batch(any_recipe)

  var rng = random.new(1)  // The seed is fixed, so that the same file gives the same proposals.
  var best = Found { recipe: any_recipe, score: score(plain_rounding(any_recipe)) }
  for start in 0..starts {
    // Long steps carry most starts to the same few peaks, so some begin with short ones.
    first_step = any_recipe.weight.ceil_div(1 << (start % 8))
    found = climbed(scrambled(edit rng, copy any_recipe), first_step, score)
    if found.score > best.score * (1 + tie) { best = found }
  }

  climbed(best.recipe, any_recipe.weight, score)
}
