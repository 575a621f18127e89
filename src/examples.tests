// Studies that several modules' tests share.
import math
import random
import ./blend { Blend, Range, Share, whole }
import ./study { Ingredient, Study, Tile }
import ./term { Term }

// The yarn experiment in Cornell's "Experiments with Mixtures", with its elongation as our gloss.
// The book fits 11.7a + 9.4b + 16.4c + 19.0ab + 11.4ac - 9.6bc, with a variance of 0.73.
pub const yarn = """
  a,b,c,gloss,shrinkage
  100,0,0,11.0,
  100,0,0,12.4,
  50,50,0,15.0,
  50,50,0,14.8,
  50,50,0,16.1,
  0,100,0,8.8,
  0,100,0,10.0,
  0,50,50,10.0,
  0,50,50,9.7,
  0,50,50,11.8,
  0,0,100,16.8,
  0,0,100,16.0,
  50,0,50,17.7,
  50,0,50,16.4,
  50,0,50,16.6,
  """

// Every tile has 20% kaolin.
pub const fixed_kaolin = """
  tile,spar,silica,whiting,kaolin,gloss,shrinkage
  T1,80,0,0,20,80,10.1
  T2,0,80,0,20,40,8.0
  T3,0,0,80,20,20,12.1
  T4,40,40,0,20,61,9.0
  T5,40,0,40,20,49,11.0
  T6,0,40,40,20,30,9.9
  T7,40,40,0,20,59,9.2
  T8,40,20,20,20,56,10.0
  """

pub type IngredientCount = Int where 3 <= it <= 5

pub fn blend_from(shares: [Share]) -> Blend {
  Blend(shares) catch e { panic("{e}") }
}

// Returns a blend in steps of 10%, so that repeats and missing ingredients are common.
pub fn random_blend(edit rng: random.Rng, count: IngredientCount) -> Blend {
  cuts = (List.filled_by(count - 1, _ => rng.below(11)) + [0, 10]).sorted()
  blend_from(List.filled_by(count, at => Share((cuts[at + 1] - cuts[at]) * 100_000)))
}

// Returns a study whose gloss is `truth` plus noise with a standard deviation of 1.
pub fn fired(edit rng: random.Rng, blends: [Blend], truth: fn([F64]) -> F64) -> Study {
  Study {
    ingredients: List.filled_by(blends[0].shares.size, at => Ingredient {
      name: "abcde"[at..at + 1],
      limits: Range { low: 0, high: whole },
    }),
    tiles: blends.map(blend => {
      Tile { blend, gloss: (truth(blend.fractions()) + rng.normal()).round_to(4), shrinkage: none }
    }),
  }
}

// The residual sum of squares by Gram-Schmidt, straight from the tiles, with a row for each.
pub fn plain_squares(study: Study, terms: [Term]) -> F64 {
  var columns = terms.map(term => {
    study.tiles.map(tile => {
      var product = 1.0
      for at in term.ingredients { product *= F64(tile.blend.shares[at]) / 1e6 }
      product
    })
  })

  columns.push(study.tiles.map(tile => F64(tile.gloss else panic("each was read"))))
  for at in 0..terms.size {
    taken = copy columns[at]
    for edit later in columns[at + 1..] {
      part = math.dot(later, taken) / math.dot(taken, taken)
      for row, edit cell in later { cell -= part * taken[row] }
    }
  }

  math.dot(columns[terms.size], columns[terms.size])
}
