import random
import ./examples {
  IngredientCount, blend_from, fired, gloss_model, plain_squares, random_blend, yarn,
}
import ./study { Study, Tile, read_study }

test "the fit matches the textbook's" {
  model = Model(Sample(read_study(yarn), :gloss))
  for at, expected in [11.7, 9.4, 16.4, 19.0, 11.4, -9.6] {
    expect model.coefficients[at].is_near(expected, 1e-9)
  }

  noise = model.noise else panic("there are repeats")
  expect noise.freedom == 9 and noise.variance().is_near(0.729, 0.001)

  // The book's standard errors are 0.60 and 2.61, and t is 2.262.
  expect model.coefficient_margin(0) is some(linear) and linear.is_near(2.262 * 0.604, 0.01)
  expect model.coefficient_margin(3) is some(pair) and pair.is_near(2.262 * 2.608, 0.01)

  // Here the fit is the mean of three tiles, and a new tile adds its own variance.
  prediction = model.predict(blend_from([500_000, 500_000, 0]))
  expect prediction.value.is_near(15.3, 1e-9)
  expect prediction.margin is some(margin) and margin.is_near(2.262 * (0.729 * 4 / 3).sqrt(), 0.01)
}

test "with no tile to spare there's a prediction, but no margin" {
  model = gloss_model("100,0,0,10,\n0,100,0,20,\n0,0,100,40,")
  prediction = model.predict(blend_from([500_000, 250_000, 250_000]))
  expect prediction.value.is_near(20, 1e-9) and prediction.margin is none
}

test "tiles that can't be fitted say why" {
  expect gloss_model("100,0,0,,1") fails :no_readings
  expect gloss_model("50,30,20,1,\n50,30,20,2,") fails :too_few_blends
  expect gloss_model("100,0,0,1,\n100,0,0,2,\n0,50,50,3,\n0,50,50,4,") fails :too_few_blends
  expect gloss_model("100,0,0,1,\n50,25,25,2,\n0,50,50,3,") fails :too_alike
}

fn term_names(rows: Str) -> List<Text> {
  gloss_model(rows).terms().map(term => term.name(["a", "b", "c"]))
}

test "an ingredient has no term if the tiles with the reading have exactly the same amount" {
  expect term_names("100,0,0,1,\n100,0,0,2,\n0,0,100,3,\n0,0,100,4,") == ["a", "c"]
  expect term_names("100,0,0,1,\n50,50,0,2,\n0,100,0,3,\n0,0,100,,4") == ["a", "b"]
  expect term_names("100,0,0,1,\n50,49.9999,0.0001,2,\n0,100,0,3,") == ["a", "b", "c"]
}

test "the mark begins just past the end of a tested range" {
  model = gloss_model("60,20,20,1,\n20,60,20,2,\n30,30,40,3,")
  expect not model.predict(blend_from([400_000, 200_000, 400_000])).is_outside
  expect model.outside_ingredients(blend_from([399_999, 200_000, 400_001])) == [2]
  expect model.outside_ingredients(blend_from([600_001, 199_999, 200_000])) == [0, 1]
}

test "the order of the tiles doesn't change a prediction" (seed: u64, count: IngredientCount) {
  var rng = random.new(seed)
  blends = List.filled_by(1 + rng.below(25), _ => random_blend(edit rng, count))
  var study = fired(edit rng, blends, x => 40 * x[0] + 90 * x[1] * x[2])
  before = Model(Sample(study, :gloss)) catch _ { return }
  rng.shuffle(edit study.tiles)
  after = Model(Sample(study, :gloss))

  blend = random_blend(edit rng, count)
  expect after.predict(blend).value.is_near(before.predict(blend).value, 1e-6)
  expect blends.all(tested => not after.predict(tested).is_outside)
}

// The margins take the chosen terms as given, so a little under 950 is to be expected.
test "about 95% of new tiles fall within the margin" {
  var rng = random.new(2), hits = 0
  for _ in 0..1000 {
    blends = List.filled_by(21, _ => random_blend(edit rng, 3))
    var study = fired(edit rng, blends, x => 40 * x[0] + 90 * x[1] * x[2])
    new = study.tiles.pop() else panic("there are 21")
    prediction = Model(Sample(study, :gloss)).predict(new.blend)
    (some(reading), some(margin)) = (new.gloss, prediction.margin) else panic("both are known")
    if prediction.value.is_near(reading, margin) { hits += 1 }
  }

  expect 920 <= hits <= 970
}

// How many of these blends are independent, by Bareiss's elimination, whose divisions are exact.
fn exact_rank(blends: [Blend]) -> Int {
  var rows = blends.map(blend => blend.shares.map(share => Int(share) / 100_000))
  var rank = 0, divisor = 1
  for column in 0..rows[0].size {
    pivot = copy rows.first_where(row => row[column] != 0) else continue
    rank += 1
    rows = rows.map(row => {
      List.filled_by(row.size, at => (row[at] * pivot[column] - pivot[at] * row[column]) / divisor)
    })

    divisor = pivot[column]
  }

  rank
}

test "a study is refused exactly when its blends can't tell the ingredients apart" {
  count = each(3, 4, 5)
  var rng = random.new(4), too_alike = 0, fitted = 0
  for _ in 0..500 {
    blends = List.filled_by(count + rng.below(2), _ => random_blend(edit rng, count))
    sample = Sample(fired(edit rng, blends + blends, x => 40 * x[0]), :gloss)
    varying = List
      .filled_by(count, at => Set.of(blends.map(blend => blend.shares[at])))
      .count(shares => shares.size > 1)
    if varying == 0 or Set.of(blends).size < varying {
      expect Model(sample) fails :too_few_blends
    } else if exact_rank(blends) < varying {
      expect Model(sample) fails :too_alike
      too_alike += 1
    } else {
      expect Model(sample) succeeds
      fitted += 1
    }
  }

  expect too_alike > 0 and fitted > 0
}

fn is_close(found: F64, expected: F64) -> Bool {
  found.is_near(expected, 1e-6 * (1 + expected.abs()))
}

fn with_tile(take study: Study, blend: Blend, gloss: F64) -> Study {
  study.tiles.push(Tile { blend, gloss, shrinkage: none })
  study
}

test "the fit and its margins agree with plain least squares" (seed: u64, count: IngredientCount) {
  var rng = random.new(seed)
  blends = List.filled_by(15 + rng.below(10), _ => random_blend(edit rng, count))
  study = fired(edit rng, blends + blends[..4] + blends[..2], x => 40 * x[0] + 90 * x[1] * x[2])
  model = Model(Sample(study, :gloss))
  terms = model.terms()
  least = plain_squares(study, terms)
  misses = study.tiles.map(
    tile => model.predict(tile.blend).value - (tile.gloss else panic("each was read"))
  )
  expect is_close(math.dot(misses, misses), least)

  freedom = study.tiles.size - terms.size
  expect model.noise is some(noise) and noise.freedom == freedom and is_close(noise.squares, least)

  // Dropping a term costs its squared coefficient, divided by that coefficient's relative variance.
  scale = critical_t(0.05, freedom) * (least / F64(freedom)).sqrt()
  for at, coefficient in model.coefficients {
    margin = model.coefficient_margin(at) else panic("there are repeats")
    cost = plain_squares(study, terms[..at] + terms[at + 1..]) - least
    expect is_close((coefficient * scale / margin).powi(2), cost)
  }

  // So does adding a tile that misses its prediction, here by 10.
  blend = random_blend(edit rng, count)
  prediction = model.predict(blend)
  margin = prediction.margin else panic("there are repeats")
  cost = plain_squares(with_tile(study, blend, prediction.value + 10), terms) - least
  expect is_close((10 * scale / margin).powi(2), cost)
}
