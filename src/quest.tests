import ./examples { celadon, line_blend }
import ./study { read_study }

fn quest_for(tiles: Str, gloss: Str, shrinkage: Str, weight: BatchWeight = 100) -> Quest {
  var targets: Targets = Map()
  if Target.read(gloss) is some(target) { targets[:gloss] = target }
  if Target.read(shrinkage) is some(target) { targets[:shrinkage] = target }
  Quest(read_study(tiles), targets, Map(), weight)
}

// There are as many tiles as terms, and just one shrinkage.
const bare = "a,b,c,gloss,shrinkage\n100,0,0,1,1\n0,100,0,2,\n0,0,100,3,\n"

test "a response with a target needs a model with margins" {
  no_margins = "gloss has no margins: its model has as many terms as tiles"
  unfitted = "shrinkage can't be fitted: there are fewer distinct blends than ingredients"
  expect quest_for(bare, "1..", "") fails Mistake { message: no_margins }
  expect quest_for(bare, "", "1..") fails Mistake { message: unfitted }
  expect quest_for(bare, "1..", "1..") fails Mistake { message: "{no_margins}; {unfitted}" }
}

test "a batch with no candidate is refused" {
  expect quest_for(line_blend, "74..", "", 125) fails Mistake {
    message: "there's no recipe for 125 g: no whole number of grams makes bentonite 2%",
  }
}

test "if none is on target, the refusal says what's within reach" {
  set_time_limit(120s)
  weight = each(100, 1_000_000_000)
  expect quest_for(celadon(), "90..", "11..", weight).recipes(5) fails Mistake {
    message: "no recipe for {weight} g is on target: gloss is predicted from 45.7 to 103.7, "
      + "and shrinkage is predicted from 9.00 to 12.55",
  }
}

test "up to a million candidates are all tried" {
  set_time_limit(120s)

  // There's a candidate for each weight of a, from none to the whole batch.
  tiles = "a,b,c,gloss,shrinkage\n100,0,0,1,\n0,100,0,2,\n0,100,0,2.1,\n"
  expect quest_for(tiles, "1..", "", 999_999).is_exhaustive()
  expect not quest_for(tiles, "1..", "", 1_000_000).is_exhaustive()
}
