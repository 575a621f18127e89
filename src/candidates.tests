import ./examples {
  all_of, all_splits, candidates_in, celadon, five_corners, fixed_cobalt, line_blend,
}
import ./study { Mistake }

test "candidates keep both the limits and the tested ranges" {
  grams = candidates_in(fixed_cobalt, 300).grams
  expect grams.least == [90, 60, 1, 30] and grams.most == [180, 105, 1, 90]
}

test "a weight counts as a percentage that it's less than 0.0001 from" {
  expect candidates_in(five_corners, 300, [(0, each(3333, 3334))]).grams.most[0] == 1
  expect candidates_in(five_corners, 300, [(0, each(3332, 3335))]) fails
  for (weight, least, most) in [(1_000_000, 100_000, 100_000), (2_000_000, 199_999, 200_001)] {
    grams = candidates_in(five_corners, weight, [(0, 100_000)]).grams
    expect grams.least[0] == least and grams.most[0] == most
  }
}

test "a refusal names the ingredient that's the cause" {
  expect candidates_in(line_blend, 125) fails Mistake {
    message: "no whole number of grams makes bentonite 2%",
  }

  expect candidates_in(celadon(), 3) fails Mistake {
    message: "no whole number of grams makes feldspar 35 to 55%",
  }

  expect candidates_in(celadon(), 100, [(3, 200_000)]) fails Mistake {
    message: "kaolin is held at 20%, but limited to 5 to 15%",
  }

  expect candidates_in(fixed_cobalt, 300, [(2, 3334)]) fails Mistake {
    message: "cobalt is held at 0.3334%, but tested for gloss at 0.3333%",
  }

  expect candidates_in(fixed_cobalt.replace("35,0.5", "35,0.3333"), 300) fails Mistake {
    message: "the grams that make cobalt 0.3333% are just outside its limits",
  }
}

test "a refusal says what the ingredients come to, if they can't make the total" {
  expect candidates_in(celadon(), 100, [(0, 550_000), (1, 350_000)]) fails Mistake {
    message: "with feldspar held at 55%, silica held at 35%, "
      + "the ingredients come to at least 105 g within their limits and tested ranges",
  }

  expect candidates_in(five_corners + "max,19,19,19,19,19,,", 100) fails Mistake {
    message: "the ingredients come to at most 95 g within their limits and tested ranges",
  }

  thirds: List<(Size, Share)> = [(0, 333_333), (1, 333_333), (2, 333_333)]
  expect candidates_in(five_corners + "max,,,,0,0,,", 300, thirds) fails Mistake {
    message: "with a held at 33.3333%, b held at 33.3333%, c held at 33.3333%, "
      + "the ingredients come to at most 99.9999% within their limits and tested ranges",
  }
}

test "only candidates count toward the limit on trying them all" {
  tiles = """
    tile,a,b,c,d,gloss,shrinkage
    max,,,0,,,
    ,0.6666,0,0,99.3334,1,
    ,0,0.6666,0,99.3334,2,
    ,0,0,0,100,3,
    ,0,0,50,50,4,
    """

  // With 2 g of both a and b, d would have to be more than 0.0001 off.
  candidates = candidates_in(tiles, 300)
  expect all_splits(candidates.grams, 9)?.size == 9 and not all_of(candidates).has([2, 2, 0, 296])
  expect candidates.all(8)?.size == 8 and candidates.all(7) is none
}
