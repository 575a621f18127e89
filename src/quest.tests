import ./batch { Step }
import ./examples { celadon, every_rounding, line_blend, three_colorants }
import ./recipe { BatchWeight }
import ./study { read_study }

fn quest_for(
  tiles: Str,
  gloss: Str,
  shrinkage: Str,
  weight: BatchWeight = 100,
  step: Step = 1,
) -> Quest {
  var targets: Targets = Map()
  if Target.read(gloss) is some(target) { targets[:gloss] = target }
  if Target.read(shrinkage) is some(target) { targets[:shrinkage] = target }
  Quest(read_study(tiles), targets, Map(), Batch(weight, step))
}

// There are as many tiles as terms, and just one shrinkage.
const bare = "a,b,c,gloss,shrinkage\n100,0,0,1,1\n0,100,0,2,\n0,0,100,3,\n"

test "a response with a target needs a model with margins" {
  no_margins = "gloss has no margins: its model has as many terms as tiles"
  unfitted = "shrinkage can't be fitted: there are fewer distinct blends than ingredients"
  expect quest_for(bare, "1..", "") fails Mistake { message: no_margins }
  expect quest_for(bare, "", "1..") fails Mistake { message: unfitted }
  expect quest_for(bare, "1..", "1..") fails Mistake { message: "{no_margins}; {unfitted}" }
}

test "a batch with no candidate is refused" {
  expect quest_for(line_blend, "74..", "", 125) fails Mistake {
    message: "there's no recipe for 125 g: no whole number of grams makes bentonite 2%",
  }
}

test "a refusal names the step, and gives its weights in grams" {
  start = "there's no recipe for 100 g in steps of"
  expect quest_for(line_blend, "74..", "", 100, 5) fails Mistake {
    message: "{start} 5 g: no whole number of steps makes bentonite 2%",
  }

  expect quest_for(
    celadon().replace("min,35,20,10", "min,45,25,15"),
    "74..",
    "",
    100,
    10,
  ) fails Mistake {
    message: "{start} 10 g: "
      + "the ingredients come to at least 110 g within their limits and tested ranges",
  }

  expect quest_for(celadon(), "90..", "11..", 100, 5).recipes(5) fails Mistake {
    message: "no recipe for 100 g in steps of 5 g is on target: "
      + "gloss is predicted from 45.7 to 103.7, and shrinkage is predicted from 9.00 to 12.55",
  }
}

test "if none is on target, the refusal says what's within reach" {
  set_time_limit(120s)
  weight = each(100, 1_000_000_000)
  expect quest_for(celadon(), "90..", "11..", weight).recipes(5) fails Mistake {
    message: "no recipe for {weight} g is on target: gloss is predicted from 45.7 to 103.7, "
      + "and shrinkage is predicted from 9.00 to 12.55",
  }
}

test "up to a million candidates are all tried" {
  set_time_limit(120s)

  // There's a candidate for each weight of a, from none to the whole batch.
  tiles = "a,b,c,gloss,shrinkage\n100,0,0,1,\n0,100,0,2,\n0,100,0,2.1,\n"
  expect quest_for(tiles, "1..", "", 999_999).is_exhaustive()
  expect not quest_for(tiles, "1..", "", 1_000_000).is_exhaustive()

  // Only those in steps count.
  expect quest_for(tiles, "1..", "", 999_999_000, 1000).is_exhaustive()
  expect not quest_for(tiles, "1..", "", 1_000_000_000, 1000).is_exhaustive()
}

test "weights that each round into their ranges are refused if no row has them all there" {
  expect quest_for(three_colorants, "-99..", "", 300) fails Mistake {
    message: "there's no recipe for 300 g: "
      + "none can be written to total 100% within the holds and tested ranges",
  }
}

test "the search lists only recipes that have a row inside the tested ranges" {
  set_time_limit(120s)
  quest = quest_for(three_colorants, "-99..", "", 1_000_000_000)
  grams = copy quest.recipes(1)[0]
  row = row_for_find(quest.candidates, grams).shares.map(share => Int(share))
  expect not quest.is_exhaustive() and row[..3] == [6666, 6666, 6666]
  expect every_rounding(grams.map(each => Int(each))).has(row)
}
