import ./examples { celadon, fixed_cobalt, line_blend }
import ./rounding { usual_rounding }
import ./study { read_study }
import ./wording { fit_each }

fn candidates_in(tiles: Str, weight: BatchWeight, held: [(Size, Share)] = []) -> Candidates {
  study = read_study(tiles)
  var holds: Holds = Map()
  for (at, share) in held { holds[at] = share }
  Candidates(study, Batch(weight), holds, fit_each(study, Response.all).fitted, [:gloss])
}

fn Candidates.list(self) -> List<List<Grams>> { @all(100_000) else panic("there are few") }

// Gloss was read for these blends, and they leave every ingredient free.
const corners = """
  tile,a,b,c,d,e,gloss,shrinkage
  ,100,0,0,0,0,1,
  ,0,100,0,0,0,2,
  ,0,0,100,0,0,3,
  ,0,0,0,100,0,4,
  ,0,0,0,0,100,5,

  """

test "candidates keep both the limits and the tested ranges" {
  grams = candidates_in(fixed_cobalt, 300).grams
  expect grams.least == [90, 60, 1, 30] and grams.most == [180, 105, 1, 90]
}

test "a weight counts as a percentage that it's less than 0.0001 from" {
  expect candidates_in(corners, 300, [(0, each(3333, 3334))]).grams.most[0] == 1
  expect candidates_in(corners, 300, [(0, each(3332, 3335))]) fails
  for (weight, least, most) in [(1_000_000, 100_000, 100_000), (2_000_000, 199_999, 200_001)] {
    grams = candidates_in(corners, weight, [(0, 100_000)]).grams
    expect grams.least[0] == least and grams.most[0] == most
  }
}

test "a refusal names the ingredient that's the cause" {
  expect candidates_in(line_blend, 125) fails Mistake {
    message: "no whole number of grams makes bentonite 2%",
  }

  expect candidates_in(celadon(), 3) fails Mistake {
    message: "no whole number of grams makes feldspar 35 to 55%",
  }

  expect candidates_in(celadon(), 100, [(3, 200_000)]) fails Mistake {
    message: "kaolin is held at 20%, but limited to 5 to 15%",
  }

  expect candidates_in(fixed_cobalt, 300, [(2, 3334)]) fails Mistake {
    message: "cobalt is held at 0.3334%, but tested for gloss at 0.3333%",
  }

  expect candidates_in(fixed_cobalt.replace("35,0.5", "35,0.3333"), 300) fails Mistake {
    message: "the grams that make cobalt 0.3333% are just outside its limits",
  }
}

test "a refusal says what the ingredients come to, if they can't make the total" {
  expect candidates_in(celadon(), 100, [(0, 550_000), (1, 350_000)]) fails Mistake {
    message: "with feldspar held at 55%, silica held at 35%, "
      + "the ingredients come to at least 105 g within their limits and tested ranges",
  }

  expect candidates_in(corners + "max,19,19,19,19,19,,", 100) fails Mistake {
    message: "the ingredients come to at most 95 g within their limits and tested ranges",
  }

  thirds: List<(Size, Share)> = [(0, 333_333), (1, 333_333), (2, 333_333)]
  expect candidates_in(corners + "max,,,,0,0,,", 300, thirds) fails Mistake {
    message: "with a held at 33.3333%, b held at 33.3333%, c held at 33.3333%, "
      + "the ingredients come to at most 99.9999% within their limits and tested ranges",
  }
}

test "a candidate is written as next writes it, if that gives each pinned percentage" {
  (tiles, weight) = each((celadon(), 37), (Text(fixed_cobalt), 300))
  candidates = candidates_in(tiles, weight)
  for grams in candidates.list() {
    expect candidates.blend_of(grams) == usual_rounding(recipe_of(grams, weight, candidates.limits))
  }
}

test "a held share is written as it was given, and the others stay within 0.0001" {
  (held, share) = (each(0..5), each(47_619, 47_620))
  candidates = candidates_in(corners, 21, [(held, share)])
  for grams in candidates.list() {
    shares = candidates.blend_of(grams).shares
    expect shares[held] == share
    for at, each in shares { expect (each * 21 - grams[at] * whole).abs() < 21 }
  }
}

test "what several holds leave over goes to an ingredient with room for it" {
  candidates = candidates_in(corners + "max,,,,,49,,", 300, [(0, 3333), (1, 3333), (2, 3333)])
  expect candidates.blend_of([1, 1, 1, 153, 144]).shares == [3333, 3333, 3333, 510_000, 480_001]
  expect candidates.blend_of([1, 1, 1, 150, 147]).shares == [3333, 3333, 3333, 500_001, 490_000]
}

test "a weight counts as what's fixed for a response with no target, which doesn't confine it" {
  tiles = """
    a,b,c,gloss,shrinkage
    99.6667,0,0.3333,1,1
    0,99.6667,0.3333,2,2
    100,0,0,3,
    """
  candidates = candidates_in(tiles, 300)
  expect candidates.grams.least[2] == 0 and candidates.grams.most[2] == 1
  expect candidates.blend_of([2, 297, 1]).shares == [6667, 990_000, 3333]
}

test "a recipe that needs a matching row gets one, though it misses what's fixed with no target" {
  tiles = """
    a,b,c,d,gloss,shrinkage
    0.3333,0.3333,0,99.3334,1,1
    0,0.3333,0.3333,99.3334,2,2
    0,0.3333,0,99.6667,3,3
    0,1,0,99,4,
    """
  expect candidates_in(tiles, 300).blend_of([1, 1, 1, 297]).shares == [3333, 3334, 3333, 990_000]
}

test "only candidates count toward the limit on trying them all" {
  tiles = """
    tile,a,b,c,d,gloss,shrinkage
    max,,,0,,,
    ,0.6666,0,0,99.3334,1,
    ,0,0.6666,0,99.3334,2,
    ,0,0,0,100,3,
    ,0,0,50,50,4,
    """

  // With 2 g of both a and b, d would have to be more than 0.0001 off.
  candidates = candidates_in(tiles, 300)
  expect candidates.grams.all(9)?.size == 9 and not candidates.list().has([2, 2, 0, 296])
  expect candidates.all(8)?.size == 8 and candidates.all(7) is none
}
