// A row of percentages matches a recipe if it totals 100%, and each of them is less than 0.0001
// from the exact one. So a recipe can be written in several ways, and all of them stand for it.
import ./blend { Blend, Share, whole }
import ./recipe {
  BatchWeight, Grams, Recipe, Weights, is_allowed, is_near, least_grams, most_grams, recipe_of,
}
import ./splits { Part, Splits }

// The total is left to the Blend or the Splits that the row comes from.
pub spec fn is_match(row: [Part], grams: [Grams], weight: Int) -> Bool {
  row.size == grams.size and every at, share in row { is_near(share, grams[at], weight) }
}

pub fn counts_as(share: Share, grams: Grams, weight: BatchWeight) -> Bool {
  (share - 1) * weight < grams * whole < (share + 1) * weight
}

pub fn matches(row: Blend, recipe: Recipe) -> Bool {
  require row.shares.size == recipe.grams.size
  claim result == is_match(row.shares, recipe.grams, recipe.weight)

  every at, share in row.shares { counts_as(share, recipe.grams[at], recipe.weight) }
}

// Returns the weights that are less than 0.0001% from a share.
pub fn grams_near(share: Share, weight: BatchWeight) -> Weights {
  claim every grams: Int { result.has(grams) == is_near(share, grams, weight) }

  Weights {
    least: ((share - 1) * weight).floor_div(whole) + 1,
    most: ((share + 1) * weight).ceil_div(whole) - 1,
  }
}

// Returns those of the rows that match a recipe, or none if none does.
pub fn matching_rows(rows: Splits, grams: [Grams], weight: BatchWeight) -> Splits? {
  require grams.size == rows.least.size
  claim if result is some(found) { found.is_among(rows) }
  claim every row: List<Part> {
    (result is some(found) and found.has(row)) == (rows.has(row) and is_match(row, grams, weight))
  }

  least: List<Part> =
    List.filled_by(grams.size, at => max(grams[at] * whole / weight, rows.least[at]))
  most: List<Part> =
    List.filled_by(grams.size, at => min((grams[at] * whole).ceil_div(weight), rows.most[at]))
  Splits(rows.total, least, most) catch _ { return none }
}

// Returns a recipe in the same batch that this row matches. In a batch of over 500 kg there can be
// several, and it's then about the nearest.
pub fn matching_recipe(any_recipe: Recipe, row: Blend) -> Recipe? {
  require row.shares.size == any_recipe.limits.size
  claim if result is some(found) {
    found.is_same_batch(any_recipe) and is_match(row.shares, found.grams, any_recipe.weight)
  }

  claim every grams: List<Grams> {
    if is_allowed(grams, any_recipe.weight, any_recipe.limits)
        and is_match(row.shares, grams, any_recipe.weight) {
      result is not none
    }
  }

  weight = any_recipe.weight
  least: List<Part> = List.filled_by(row.shares.size, at => {
    max(grams_near(row.shares[at], weight).least, least_grams(any_recipe.limits[at], weight))
  })

  most: List<Part> = List.filled_by(row.shares.size, at => {
    min(grams_near(row.shares[at], weight).most, most_grams(any_recipe.limits[at], weight))
  })

  splits = Splits(weight, least, most) catch _ { return none }
  grams = splits.nearest(row.shares.map(share => (share * weight + whole / 2) / whole))
  recipe_of(grams, weight, any_recipe.limits)
}
