// A recipe can be written as several rows of percentages. This is where each command chooses one.
import ./blend { Blend, Share, whole }
import ./candidates { Candidates }
import ./matching { counts_as, is_match, matches, matching_rows }
import ./recipe { Grams, Recipe, recipe_of }
import ./rounding { usual_rounding }
import ./splits { Part, Splits }
import ./study { Tile }

// Returns the row that `next` writes for a recipe, which is the first of these that there is.
pub fn row_for_next(recipe: Recipe, tiles: [Tile]) -> Blend {
  claim is_match(result.shares, recipe.grams, recipe.weight)
  claim every at, share in result.shares { recipe.limits[at].has(share) }
  claim if any tile in tiles { is_match(tile.blend.shares, recipe.grams, recipe.weight) } {
    any tile in tiles { tile.blend == result }
  }

  // 1. The first matching tile, since only its own percentages make a repeat for `fit`.
  if tiles.first_where(each => matches(each.blend, recipe)) is some(tile) { return tile.blend }

  // 2. The usual rounding, if it keeps each share that both the limits and the tiles fix.
  usual = usual_rounding(recipe)
  pins = List.filled_by(recipe.grams.size, at => pin_from(tiles, recipe, at))
  if every at, share in usual.shares { keeps(pins[at], share) } { return usual }

  // 3. The nearest matching row that keeps them.
  if with_pins(all_rows(pins.size), pins) is some(pinned)
      and matching_rows(pinned, recipe.grams, recipe.weight) is some(rows) {
    return nearest_row(agreeing_across_plan(rows, pinned, recipe, usual), usual)
  }

  // 4. The usual rounding after all, since a row that doesn't match would be another recipe.
  usual
}

// Returns the row that `find` writes for a candidate, and predicts it from. It's always inside the
// holds and the tested ranges, and is the first of these that there is.
pub fn row_for_find(candidates: Candidates, grams: [Grams]) -> Blend {
  proved require candidates.grams.has(grams)
  claim candidates.shares.has(result.shares)

  inside = candidates.shares
  weight = candidates.grams.total

  // 1. The first matching tile.
  if candidates.tiles.first_match(inside, grams, weight) is some(row) { return as_blend(row) }

  // 2. The usual rounding, if it keeps each held or fixed share that a weight counts as.
  usual = usual_rounding(recipe_of(grams, weight, candidates.limits))
  pins = List.filled_by(grams.size, at => candidates.pin_for(at, grams[at]))
  if every at, share in usual.shares {
    keeps(pins[at], share) and inside.least[at] <= share <= inside.most[at]
  } {
    return usual
  }

  // 3. The nearest matching row that keeps them.
  pinned = with_pins(inside, pins)
  if pinned is some(rows) and matching_rows(rows, grams, weight) is some(matching) {
    return nearest_row(matching, usual)
  }

  // 4. The nearest matching row, if it takes one to make this recipe a candidate. Any pin that this
  // gives up is from a response with no target, since every row that's inside keeps the others.
  if not candidates.is_inside_as_weighed(grams)
      and matching_rows(inside, grams, weight) is some(matching) {
    return nearest_row(matching, usual)
  }

  // 5. The nearest row that keeps the pins, though it doesn't match. Several pins can leave more
  // over than rounding the others the other way makes up for.
  if pinned is some(rows) { return nearest_row(rows, usual) }

  // 6. The nearest row. A pin from a response with no target can leave no way to total 100%, as
  // 33.3333% does beside two holds of as much, and such a response mustn't rule a recipe out.
  nearest_row(inside, usual)
}

// A pin is the share that an ingredient should be written as, or none if it has no such share.
fn keeps(pin: Share?, share: Share) -> Bool { pin is none or pin == share }

// Returns those of the rows that keep every pin, or none if none does.
fn with_pins(rows: Splits, pins: [Share?]) -> Splits? {
  require pins.size == rows.least.size
  claim if result is some(pinned) { pinned.is_among(rows) }

  least: List<Part> = List.filled_by(pins.size, at => max(rows.least[at], pins[at] else 0))
  most: List<Part> = List.filled_by(pins.size, at => min(rows.most[at], pins[at] else whole))
  Splits(rows.total, least, most) catch _ { return none }
}

fn all_rows(count: Size) -> Splits {
  Splits(whole, List.filled(count, 0), List.filled(count, whole)) catch _ {
    panic("there are ingredients")
  }
}

fn nearest_row(rows: Splits, wanted: Blend) -> Blend {
  claim rows.has(result.shares)

  as_blend(rows.nearest(wanted.shares.map(share => Int(share))))
}

fn as_blend(row: [Part]) -> Blend {
  claim result.shares.size == row.size and every at, share in result.shares { share == row[at] }

  Blend(row.map(share => Share(share))) catch _ { panic("the shares split 100%") }
}

// Returns the share that every tile has of an ingredient, if the batch allows it just one weight,
// and that weight counts as the share.
fn pin_from(tiles: [Tile], recipe: Recipe, at: Size) -> Share? {
  share = (try tiles.first()).blend.shares[at]
  is_fixed = recipe.reach(at).is_one_weight()
    and counts_as(share, recipe.grams[at], recipe.weight)
    and tiles.all(tile => tile.blend.shares[at] == share)
  if is_fixed { share } else { none }
}

// When a pin overrules the usual rounding, another ingredient with just one weight may have to make
// up for it. This narrows a recipe's rows so that it does so alike in every row of the plan.
fn agreeing_across_plan(take rows: Splits, pinned: Splits, recipe: Recipe, usual: Blend) -> Splits {
  claim result.is_among(old rows)

  var common = matching_rows(pinned, pooled(recipe), recipe.weight) else copy rows
  for at, share in usual.shares {
    if not recipe.reach(at).is_one_weight() { continue }
    common.narrow(at, share)
    rows.narrow(at, common.least[at])
  }

  rows
}

// Returns the grams with all those that can vary in one place, which are then the same for every
// recipe of the batch.
fn pooled(recipe: Recipe) -> List<Grams> {
  var grams = copy recipe.grams
  varying =
    List.filled_by(grams.size, at => Size(at)).filter(at => not recipe.reach(at).is_one_weight())
  for at in varying {
    grams[at] = if at == varying[0] { varying.sum(each => recipe.grams[each]) } else { 0 }
  }

  grams
}
