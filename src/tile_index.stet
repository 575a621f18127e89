// Looks up the first tile that matches a recipe. `find` asks that of up to a million recipes, so it
// can't go through the file for each.
import ./blend { whole }
import ./matching { matching_rows }
import ./recipe { BatchWeight, Grams }
import ./splits { Part, Splits }
import ./study { Tile }

pub type TileIndex {
  places: Map<List<Part>, Size>,  // where each row first comes in the file
  floors: Set<(Size, Int)>,  // by ingredient, what a weight that's near a tile's rounds down to
}

pub fn TileIndex.new(tiles: [Tile]) -> TileIndex {
  var index = TileIndex { places: Map(), floors: Set() }
  for place, tile in tiles {
    _ = index.places.get_or_insert(tile.blend.shares.map(share => Part(share)), place)
    for at, share in tile.blend.shares { index.floors.extend([(at, share - 1), (at, share)]) }
  }

  index
}

// Returns the first tile's row that's among `rows` and matches the recipe.
pub fn TileIndex.first_match(
  self,
  rows: Splits,
  grams: [Grams],
  weight: BatchWeight,
) -> List<Part>? {
  claim if result is some(row) { rows.has(row) }

  // Most recipes are ruled out here, which is much quicker.
  if any at, each in grams { not @floors.has((at, each * whole / weight)) } { return none }

  matching = try matching_rows(rows, grams, weight)
  fired = matching.all_where(matching.least, @places.size, row => @places.has(row))
    else panic("each is a different tile's row")
  fired.min_by(row => @places[row])
}
