// A row of percentages matches a recipe if it totals 100%, and each of them is less than 0.0001
// from the exact one. So a recipe can be written in several ways, and all of them stand for it.
import ./blend { Blend, Share, whole }
import ./recipe {
  BatchWeight, Grams, Recipe, is_allowed, is_near, least_grams, most_grams, recipe_of,
}
import ./rounding { usual_rounding }
import ./search { extreme }
import ./splits { Part, Splits }
import ./study { Tile }

// The total is left to the Blend or the Splits that the row comes from.
pub spec fn is_match(row: [Part], grams: [Grams], weight: Int) -> Bool {
  row.size == grams.size and every at, share in row { is_near(share, grams[at], weight) }
}

pub fn counts_as(share: Share, grams: Grams, weight: BatchWeight) -> Bool {
  (share - 1) * weight < grams * whole < (share + 1) * weight
}

fn matches(row: Blend, recipe: Recipe) -> Bool {
  require row.shares.size == recipe.grams.size
  claim result == is_match(row.shares, recipe.grams, recipe.weight)

  every at, share in row.shares { counts_as(share, recipe.grams[at], recipe.weight) }
}

// Returns the least and the most grams that are less than 0.0001% from a share.
pub fn grams_near(share: Share, weight: BatchWeight) -> (Int, Int) {
  claim every grams: Int {
    (result.0 <= grams <= result.1) == is_near(share, grams, weight)
  }

  (((share - 1) * weight).floor_div(whole) + 1, ((share + 1) * weight).ceil_div(whole) - 1)
}

pub fn as_blend(row: [Part]) -> Blend {
  claim result.shares.size == row.size and every at, share in result.shares { share == row[at] }

  Blend(row.map(share => Share(share))) catch _ { panic("the shares split 100%") }
}

// Returns those of the rows that match a recipe, or none if none does.
pub fn matching_rows(rows: Splits, grams: [Grams], weight: BatchWeight) -> Splits? {
  require grams.size == rows.least.size
  claim if result is some(found) { found.is_among(rows) }
  claim every row: List<Part> {
    (result is some(found) and found.has(row)) == (rows.has(row) and is_match(row, grams, weight))
  }

  least: List<Part> =
    List.filled_by(grams.size, at => max(grams[at] * whole / weight, rows.least[at]))
  most: List<Part> =
    List.filled_by(grams.size, at => min((grams[at] * whole).ceil_div(weight), rows.most[at]))
  Splits(rows.total, least, most) catch _ { return none }
}

// Returns a recipe in the same batch that this row matches. In a batch of over 500 kg there can be
// several, and it's then about the nearest.
pub fn matching_recipe(batch: Recipe, row: Blend) -> Recipe? {
  require row.shares.size == batch.limits.size
  claim if result is some(found) {
    found.is_same_batch(batch) and is_match(row.shares, found.grams, batch.weight)
  }

  claim every grams: List<Grams> {
    if is_allowed(grams, batch.weight, batch.limits) and is_match(row.shares, grams, batch.weight) {
      result is not none
    }
  }

  weight = batch.weight
  least: List<Part> = List.filled_by(row.shares.size, at => {
    max(grams_near(row.shares[at], weight).0, least_grams(batch.limits[at], weight))
  })

  most: List<Part> = List.filled_by(row.shares.size, at => {
    min(grams_near(row.shares[at], weight).1, most_grams(batch.limits[at], weight))
  })

  splits = Splits(weight, least, most) catch _ { return none }
  grams = splits.nearest(row.shares.map(share => (share * weight + whole / 2) / whole))
  recipe_of(grams, weight, batch.limits)
}

// Returns the row that `next` writes. A recipe that has a tile gets that tile's own percentages,
// since only those make a repeat for `fit`.
pub fn row_to_write(recipe: Recipe, tiles: [Tile]) -> Blend {
  claim is_match(result.shares, recipe.grams, recipe.weight)
  claim every at, share in result.shares { recipe.limits[at].has(share) }
  claim if any tile in tiles { is_match(tile.blend.shares, recipe.grams, recipe.weight) } {
    any tile in tiles { tile.blend == result }
  }

  if tiles.first_where(each => matches(each.blend, recipe)) is some(tile) { return tile.blend }
  keeping_fixed(recipe, tiles) else usual_rounding(recipe)
}

fn has_one_weight(batch: Recipe, at: Size) -> Bool {
  extreme(copy batch, at, false).grams[at] == extreme(copy batch, at, true).grams[at]
}

// Returns the rows in which each of these ingredients has the share that every tile does, if its
// weight counts as that.
fn rows_like(tiles: [Tile], recipe: Recipe, fixed: [Size]) -> Splits? {
  var least = List.filled(recipe.grams.size, Part(0))
  var most = List.filled(recipe.grams.size, Part(whole))
  first = try tiles.first()
  for at in fixed {
    share = first.blend.shares[at]
    if counts_as(share, recipe.grams[at], recipe.weight)
        and tiles.all(tile => tile.blend.shares[at] == share) {
      least[at] = share
      most[at] = share
    }
  }

  Splits(whole, least, most) catch _ { return none }
}

// Returns a matching row that leaves fixed what both the limits and the tiles fix, if there is one.
fn keeping_fixed(recipe: Recipe, tiles: [Tile]) -> Blend? {
  claim if result is some(row) { is_match(row.shares, recipe.grams, recipe.weight) }

  ingredients = List.filled_by(recipe.grams.size, at => Size(at))
  fixed = ingredients.filter(at => has_one_weight(recipe, at))
  like_tiles = try rows_like(tiles, recipe, fixed)
  var rows = try matching_rows(like_tiles, recipe.grams, recipe.weight)

  // What only the limits fix needs one share for the whole plan too. So it's settled on a recipe
  // that has all the free grams in one place, which is the same whichever recipe this is.
  var pooled = copy recipe.grams
  free = ingredients.filter(at => not fixed.has(at))
  for at in free {
    pooled[at] = if at == free[0] { free.sum(each => recipe.grams[each]) } else { 0 }
  }

  var settled = matching_rows(like_tiles, pooled, recipe.weight) else copy rows

  usual = usual_rounding(recipe).shares.map(share => Int(share))
  for at in fixed {
    settled.narrow(at, usual[at])
    rows.narrow(at, settled.least[at])
  }

  as_blend(rows.nearest(usual))
}
