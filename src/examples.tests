// Studies and helpers that several modules' tests share.
import math
import random
import server/scenarios
import ./batch { Batch }
import ./blend { Blend, Range, Share, whole }
import ./candidates { Candidates }
import ./fits { fit_each }
import ./main
import ./model { Model }
import ./recipe { BatchWeight, Grams }
import ./sample { Sample }
import ./scope { Scope }
import ./splits { Part, Splits }
import ./study { Ingredient, Mistake, Response, Study, Tile, read_study }
import ./target { Goal, Target, goal_for }
import ./term { Term }

// The yarn experiment in Cornell's "Experiments with Mixtures", with its elongation as our gloss.
// The book fits 11.7a + 9.4b + 16.4c + 19.0ab + 11.4ac - 9.6bc, with a variance of 0.73.
pub const yarn = """
  a,b,c,gloss,shrinkage
  100,0,0,11.0,
  100,0,0,12.4,
  50,50,0,15.0,
  50,50,0,14.8,
  50,50,0,16.1,
  0,100,0,8.8,
  0,100,0,10.0,
  0,50,50,10.0,
  0,50,50,9.7,
  0,50,50,11.8,
  0,0,100,16.8,
  0,0,100,16.0,
  50,0,50,17.7,
  50,0,50,16.4,
  50,0,50,16.6,
  """

const celadon_file: [u8] = embed "../examples/celadon.csv"

pub fn celadon() -> Text { celadon_file.utf8_lossy() }

// Every tile has 1 g of cobalt in 300 g.
pub const fixed_cobalt = """
  tile,spar,silica,cobalt,whiting,gloss,shrinkage
  min,30,20,0.2,10,,
  max,70,35,0.5,30,,
  T1,30,40,0.3333,29.6667,51,12.0
  T2,49.6667,40,0.3333,10,70,7.9
  T3,49.6667,20,0.3333,30,59,12.1
  T4,60,20,0.3333,19.6667,71,9.8
  T5,60,29.6667,0.3333,10,74,8.1
  T6,42,28,0.3333,29.6667,55,11.8
  T7,42.3333,37.3334,0.3333,20,62,10.1
  T8,50,30,0.3333,19.6667,66,10.0
  T9,50,30,0.3333,19.6667,64,9.8
  T10,60,20,0.3333,19.6667,69,10.0

  """

// Only spar and silica vary.
pub const line_blend = """
  tile,talc,spar,bentonite,silica,gloss,shrinkage
  L1,0,78,2,20,61,
  L2,0,68,2,30,72,
  L3,0,58,2,40,77,
  L4,0,48,2,50,71,
  L5,0,38,2,60,56,
  L6,0,58,2,40,75,
  L7,0,78,2,20,63,

  """

// Every tile has 20% kaolin.
pub const fixed_kaolin = """
  tile,spar,silica,whiting,kaolin,gloss,shrinkage
  T1,80,0,0,20,80,10.1
  T2,0,80,0,20,40,8.0
  T3,0,0,80,20,20,12.1
  T4,40,40,0,20,61,9.0
  T5,40,0,40,20,49,11.0
  T6,0,40,40,20,30,9.9
  T7,40,40,0,20,59,9.2
  T8,40,20,20,20,56,10.0
  """

// Each colorant was tested up to 0.6666%, which is its `min`. With 2 g of each in 300 g, that
// leaves 0.0002 over, which spar and silica can't take up by rounding.
pub const three_colorants = """
  tile,cobalt,iron,copper,spar,silica,gloss,shrinkage
  min,0.6666,0.6666,0.6666,,,,
  T1,0.6666,0,0,49.3334,50,61,
  T2,0,0.6666,0,49.3334,50,62,
  T3,0,0,0.6666,49.3334,50,63,
  T4,0,0,0,30,70,54,
  T5,0,0,0,70,30,75,
  T6,0,0,0,70,30,76,
  """

// Each pure ingredient was fired twice. These are rows for `study_of`.
pub const corners = "100,0,0,9,\n100,0,0,11,\n0,100,0,19,\n0,100,0,21,\n0,0,100,29,\n0,0,100,31,\n"

// Gloss was read for these blends, and they leave every ingredient free.
pub const five_corners = """
  tile,a,b,c,d,e,gloss,shrinkage
  ,100,0,0,0,0,1,
  ,0,100,0,0,0,2,
  ,0,0,100,0,0,3,
  ,0,0,0,100,0,4,
  ,0,0,0,0,100,5,

  """

pub fn study_of(rows: Str) -> Study { read_study("a,b,c,gloss,shrinkage\n{rows}") }

// These rows begin with a label, so they can include a `min` and a `max`.
pub fn labeled_study(rows: Str) -> Study { read_study("tile,a,b,c,gloss,shrinkage\n{rows}") }

pub fn gloss_model(rows: Str) -> Model { Model(Sample(study_of(rows), :gloss)) }

// Runs a test's commands on a machine where the file "tiles" holds this text.
pub fn with_tiles(text: Str, scene: fn()) {
  scenarios.run(main.main, autostart: false, files: [("tiles", text)], scene)
}

pub type IngredientCount = Int where 3 <= it <= 5

pub fn blend_from(shares: [Share]) -> Blend {
  Blend(shares) catch e { panic("{e}") }
}

// Returns a blend in steps of 10%, so that repeats and missing ingredients are common.
pub fn random_blend(edit rng: random.Rng, count: IngredientCount) -> Blend {
  cuts = (List.filled_by(count - 1, _ => rng.below(11)) + [0, 10]).sorted()
  blend_from(List.filled_by(count, at => Share((cuts[at + 1] - cuts[at]) * 100_000)))
}

// Returns each row that matches a recipe: it totals 100%, and is less than 0.0001 from every exact
// percentage.
pub fn every_rounding(recipe: [Int]) -> List<List<Int>> {
  weight = recipe.sum()
  var rows: List<List<Int>> = [[]]
  for grams in recipe {
    below = grams * whole / weight
    near = [below, below + 1].filter(share => (share * weight - grams * whole).abs() < weight)
    rows = rows.flat_map(row => near.map(share => row + [share]))
  }

  rows.filter(row => row.sum() == whole)
}

pub fn drawn_rounding(edit rng: random.Rng, recipe: [Int]) -> List<Int> {
  rows = every_rounding(recipe)
  rows[rng.below(rows.size)]
}

// Returns a study whose gloss is `truth` plus noise with a standard deviation of 1.
pub fn fired(edit rng: random.Rng, blends: [Blend], truth: fn([F64]) -> F64) -> Study {
  Study {
    ingredients: List.filled_by(blends[0].shares.size, at => Ingredient {
      name: "abcde"[at..at + 1],
      limits: Range { low: 0, high: whole },
    }),
    tiles: blends.map(blend => {
      Tile { blend, gloss: (truth(blend.fractions()) + rng.normal()).round_to(4), shrinkage: none }
    }),
  }
}

// The residual sum of squares by Gram-Schmidt, straight from the tiles, with a row for each.
pub fn plain_squares(study: Study, terms: [Term]) -> F64 {
  var columns = terms.map(term => {
    study.tiles.map(tile => {
      var product = 1.0
      for at in term.ingredients { product *= F64(tile.blend.shares[at]) / 1e6 }
      product
    })
  })

  columns.push(study.tiles.map(tile => F64(tile.gloss else panic("each was read"))))
  for at in 0..terms.size {
    taken = copy columns[at]
    for edit later in columns[at + 1..] {
      part = math.dot(later, taken) / math.dot(taken, taken)
      for row, edit cell in later { cell -= part * taken[row] }
    }
  }

  math.dot(columns[terms.size], columns[terms.size])
}

// Returns the candidates and goals for these targets, of which one may be blank.
pub fn quest_in(tiles: Str, gloss: Str, shrinkage: Str, weight: Int) -> (Candidates, List<Goal>) {
  study = read_study(tiles)
  fits = fit_each(study, Response.all).fitted
  var goals = List<Goal>(), targeted = List<Response>()
  for fit in fits {
    target = Target.read(if fit.response is :gloss { gloss } else { shrinkage }) else continue
    goals.push(goal_for(target, fit.model) else panic("it has margins"))
    targeted.push(fit.response)
  }

  (Candidates(study, weight, Scope { holds: Map(), fits, targeted }), goals)
}

// Returns the candidates for a target of gloss.
pub fn candidates_in(tiles: Str, weight: BatchWeight, held: [(Size, Share)] = []) -> Candidates {
  study = read_study(tiles)
  fits = fit_each(study, Response.all).fitted
  holds = Map.of_pairs(held)
  Candidates(study, weight, Scope { holds, fits, targeted: [:gloss] }) catch e {
    fail Mistake { message: e.reason(study.names(), Batch(weight), holds) }
  }
}

pub fn all_of(candidates: Candidates) -> List<List<Grams>> {
  candidates.all(100_000) else panic("there are few")
}

pub type Few = Int where 0 <= it <= 6

pub fn unbounded(total: Part, count: Size) -> Splits {
  Splits(total, List.filled(count, 0), List.filled(count, total))
}

// Returns every split in order, or none if there are more than `limit`.
pub fn all_splits(splits: Splits, limit: Size) -> List<List<Part>>? {
  splits.all_where(splits.least, limit, _ => true)
}
