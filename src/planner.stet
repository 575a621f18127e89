// Chooses the next tiles, one at a time, each as if those before it had been fired.
import ./blend { Blend, Range, whole }
import ./knowledge { Knowledge }
import ./matching { is_match, matching_recipe }
import ./recipe { BatchWeight, Grams, Recipe, RecipeCount, Weights, is_allowed }
import ./rounding { plain_rounding }
import ./search { Found, best_recipe }
import ./stand_ins { StandIns }
import ./study { Response, Study, Tile }
import ./writing { row_for_next }

// A prediction that's this much less certain than one tile rests on an ingredient or a pair that
// nothing measures. The prior keeps the trios from reaching it.
const unmeasured = 1000.0

// The misfit test needs repeats and spare blends, and has little power with fewer of each.
const wanted_for_misfit = 3

// A known blend is repeated in place of a new one that would teach barely more.
const nearly_as_good = 0.98

pub table Purpose | description: Str {
  explore         | "measures something that no tile does yet"
  fill_gap        | "fills a gap, to test the misfit"
  repeat          | "a repeat, to measure the scatter"
  sharpen         | "where predictions are least certain"
  confirm         | "a repeat, where predictions are least certain"
}

pub data Proposal { recipe: Recipe, purpose: Purpose }

// The recipe that repeats each known blend, if this batch has one.
type Repeats = Map<Blend, Recipe>

// Lists a blend once for each tile that's waiting to be fired, and once for each full set of its
// readings, which may come from different tiles.
fn counted_blends(tiles: [Tile]) -> List<Blend> {
  measured = Response.all.filter(each => tiles.any(tile => tile.reading(each) is not none))
  var counted = List<Blend>(), unpaired = Map<Blend, List<Int>>()
  for tile in tiles {
    if measured.all(each => tile.reading(each) is none) {
      counted.push(tile.blend)
      continue
    }

    edit counts = unpaired.get_or_insert(tile.blend, List.filled(measured.size, 0))
    for at, response in measured {
      if tile.reading(response) is not none { counts[at] += 1 }
    }

    if counts.all(count => count > 0) {
      counted.push(tile.blend)
      for edit count in counts { count -= 1 }
    }
  }

  counted
}

// Returns each ingredient's reach in this batch, as the shares that it can be rounded to.
fn reach_in_shares(any_recipe: Recipe) -> List<Range> {
  List.filled_by(any_recipe.grams.size, at => {
    Weights { least, most } = any_recipe.reach(at)
    Range {
      low: least * whole / any_recipe.weight,
      high: (most * whole).ceil_div(any_recipe.weight),
    }
  })
}

// Whether a plan can measure an ingredient with this reach. Having several weights isn't enough,
// since in a very large batch they may all round to two shares, as a single weight can.
fn is_wider_than_rounding(reach: Range) -> Bool { reach.width() > 1 }

fn knowledge_from(blends: [Blend], any_recipe: Recipe, take ranges: List<Range>) -> Knowledge {
  for blend in blends {
    for at, edit range in ranges {
      share = blend.shares[at]
      range = Range { low: min(range.low, share), high: max(range.high, share) }
    }
  }

  var knowledge = Knowledge(ranges, StandIns(any_recipe, ranges))
  for blend in blends { knowledge.add(blend) }
  knowledge
}

// The least certain of the known blends that this batch can make.
fn best_repeat(knowledge: Knowledge, repeats: Repeats) -> Found? {
  claim if result is some(found) {
    any _, recipe in repeats { recipe == found.recipe }
  }

  var best: Found? = none
  for blend, _ in knowledge.tiles_of {
    recipe = repeats.get(blend) else continue
    score = knowledge.uncertainty(blend)
    if best is some(leader) and leader.score >= score { continue }
    best = Found { recipe, score }
  }

  best
}

// `pair_terms` is how many terms a model would have with every pair in it.
fn next_tile(
  knowledge: Knowledge,
  any_recipe: Recipe,
  repeats: Repeats,
  pair_terms: Int,
) -> Proposal {
  proved require every _, recipe in repeats { recipe.is_same_batch(any_recipe) }
  claim result.recipe.is_same_batch(any_recipe)
  claim if result.purpose is :repeat | :confirm {
    any _, recipe in repeats { recipe == result.recipe }
  }

  least_certain = best_recipe(any_recipe, blend => knowledge.uncertainty(blend))
  if least_certain.score > unmeasured {
    return Proposal { recipe: least_certain.recipe, purpose: :explore }
  }

  // Gaps and repeats take turns, since neither is of use to the misfit test without the other.
  spare_blends = knowledge.tiles_of.size - pair_terms
  repeat = best_repeat(knowledge, repeats)
  if repeat is some(found) and knowledge.repeat_count() < min(spare_blends, wanted_for_misfit) {
    return Proposal { recipe: found.recipe, purpose: :repeat }
  }

  if spare_blends < wanted_for_misfit {
    farthest = best_recipe(any_recipe, blend => knowledge.gap(blend) * knowledge.uncertainty(blend))
    if farthest.score > 0 {
      return Proposal { recipe: farthest.recipe, purpose: :fill_gap }
    }
  }

  if repeat is some(found) and found.score >= nearly_as_good * least_certain.score {
    return Proposal { recipe: found.recipe, purpose: :confirm }
  }

  Proposal { recipe: least_certain.recipe, purpose: :sharpen }
}

// In a very large batch, many recipes are written as one row. A repeat then has the grams that a
// later plan would read from that row.
fn repeat_of(recipe: Recipe, tiles: [Tile]) -> Recipe {
  claim result.is_same_batch(recipe)
  claim row_for_next(result, tiles) == row_for_next(recipe, tiles)

  row = row_for_next(recipe, tiles)
  if matching_recipe(recipe, row) is some(read_back)
      and plain_rounding(read_back) == plain_rounding(recipe)
      and row_for_next(read_back, tiles) == row {
    return read_back
  }

  recipe
}

// The recipe matches a tile, and so is written as one, or else has one of these proposals' rows.
spec fn is_written_again(recipe: Recipe, tiles: [Tile], earlier: [Proposal]) -> Bool {
  (any tile in tiles { is_match(tile.blend.shares, recipe.grams, recipe.weight) })
    or any other in earlier {
      row_for_next(other.recipe, tiles) == row_for_next(recipe, tiles)
    }
}

// Returns the tiles in order of their use, so that a shorter plan is the start of a longer one.
pub fn propose(study: Study, weight: BatchWeight, count: RecipeCount) -> List<Proposal> {
  spec limits = study.limits()
  claim if succeeds {
    result.size == count
      and every proposal in result { is_allowed(proposal.recipe.grams, weight, limits) }
  }

  claim if succeeds {
    every proposal in result {
      proposal.recipe.weight == weight and proposal.recipe.limits == limits
    }
  }

  // What's called a repeat is one to `fit`.
  claim if succeeds {
    every at, proposal in result {
      if proposal.purpose is :repeat | :confirm {
        is_written_again(proposal.recipe, study.tiles, result[..at])
      }
    }
  }

  claim if fails {
    every grams: List<Grams> { not is_allowed(grams, weight, limits) }
  }

  any_recipe = Recipe(weight, study.ingredients.map(ingredient => ingredient.limits))
  ranges = reach_in_shares(any_recipe)
  varying = ranges.count(range => is_wider_than_rounding(range))

  // A tile counts as the recipe that it matches, whoever rounded it.
  var tiles = List<Tile>(), repeats: Repeats = Map()
  for tile in study.tiles {
    invariant every _, recipe in repeats {
      recipe.is_same_batch(any_recipe)
        and any each in study.tiles { is_match(each.blend.shares, recipe.grams, recipe.weight) }
    }

    matched = matching_recipe(any_recipe, tile.blend)
    blend = matched.map(recipe => plain_rounding(recipe)) else tile.blend
    if matched is some(recipe) and not repeats.has(blend) { repeats[blend] = recipe }
    tiles.push(Tile { ..tile, blend })
  }

  var knowledge = knowledge_from(counted_blends(tiles), any_recipe, ranges)
  var proposals = List<Proposal>()
  for _ in 0..count {
    invariant every _, recipe in repeats {
      recipe.is_same_batch(any_recipe) and is_written_again(recipe, study.tiles, proposals)
    }

    proposal = next_tile(knowledge, any_recipe, repeats, varying * (varying + 1) / 2)
    blend = plain_rounding(proposal.recipe)
    if not repeats.has(blend) { repeats[blend] = repeat_of(proposal.recipe, study.tiles) }
    knowledge.add(blend)
    proposals.push(proposal)
  }

  proposals
}
