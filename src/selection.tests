import random
import ./distribution { f_tail }
import ./examples { IngredientCount, fired, plain_squares, random_blend, yarn }
import ./sample { Sample }
import ./study { Study, read_study }

fn blending_terms(study: Study) -> List<Text> {
  evidence = Evidence(Sample(study, :gloss))
  choice = choose_terms(evidence) else panic("these blends tell the ingredients apart")
  choice[study.ingredients.size..].map(at => evidence.terms[at].name(study.names()))
}

test "the textbook's three terms are found" {
  expect blending_terms(read_study(yarn)) == ["a x b", "a x c", "b x c"]
}

test "readings that fit exactly, or are all alike, support no term" {
  top = "a,b,c,gloss,shrinkage\n"
  plane = "100,0,0,10,\n0,100,0,20,\n0,0,100,40,\n50,50,0,15,\n50,0,50,25,\n0,50,50,30,\n"
  expect blending_terms(read_study(top + plane + plane)).is_empty()
  flat = "100,0,0,7,\n0,100,0,7,\n0,0,100,7,\n50,50,0,7,\n50,0,50,7,\n"
  expect blending_terms(read_study(top + flat)).is_empty()
}

test "repeats that read alike don't turn a rounding into a term" {
  tiles = "100,0,0,10,\n0,100,0,21,\n0,0,100,40,\n50,50,0,15,\n"
  expect blending_terms(read_study("a,b,c,gloss,shrinkage\n" + tiles + tiles)).is_empty()
}

// Counts how many of 100 studies get exactly the expected terms.
fn times_found(
  count: IngredientCount,
  tiles: Size,
  expected: [Text],
  truth: fn([F64]) -> F64,
) -> Int {
  var rng = random.new(1), found = 0
  for _ in 0..100 {
    blends = List.filled_by(tiles, _ => random_blend(edit rng, count))
    if blending_terms(fired(edit rng, blends, truth)) == expected { found += 1 }
  }

  found
}

// About 95 are expected, and 88 is three standard deviations below that.
test "noise alone seldom gets a term in" {
  set_time_limit(120s)
  expect times_found(each(3, 4, 5), each(12, 30), [], x => 80 * x[0] + 20 * x[1]) >= 88
}

test "true terms are found, and no others" {
  set_time_limit(120s)
  expect times_found(3, 20, ["a x b x c"], x => 80 * x[0] + 600 * x[0] * x[1] * x[2]) >= 88
  expect times_found(4, 25, ["a x b", "a x d", "b x c"], x => {
    50 * x[2] + 150 * x[0] * x[1] - 150 * x[0] * x[3] + 150 * x[1] * x[2]
  }) >= 88
}

// The textbook's partial F test, of a choice against the same without one term.
fn chance_of_gain(evidence: Evidence, smaller: [Size], larger: [Size]) -> F64 {
  freedom = evidence.tile_count - larger.size
  noise = evidence.noise_squares(larger)
  f_tail((evidence.noise_squares(smaller) - noise) / (noise / F64(freedom)), 1, freedom)
}

test "each term that's in passes its F test, and each that's out fails it" (
  seed: u64,
  count: IngredientCount,
) {
  var rng = random.new(seed)
  blends = List.filled_by(1 + rng.below(25), _ => random_blend(edit rng, count))
  strength = 100 * rng.float()
  study = fired(edit rng, blends, x => strength * (x[0] * x[1] - x[1] * x[2] + x[2].powi(3)))
  evidence = Evidence(Sample(study, :gloss))
  if Set.of(blends).size == 1 { return }  // A model refuses it before it chooses terms.
  choice = choose_terms(evidence) else return
  expect choice.size <= Set.of(blends).size

  level = 0.05 / [1.0, 4.0, 10.0, 20.0][evidence.varying.size - 2]
  for at in evidence.varying.size..evidence.terms.size {
    if choice.has(at) {
      expect chance_of_gain(evidence, choice.filter(other => other != at), choice) < level
    } else if evidence.can_test(choice + [at]) {
      expect chance_of_gain(evidence, choice, choice + [at]) > level
    }
  }
}

// The proofs stop at `is_supported` and `is_missed`, so this ties those to the F test.
test "a term is worth its price exactly when a plain F test says so" {
  count = each(3, 4, 5)
  level = 0.05 / [4.0, 10.0, 20.0][count - 3]
  var rng = random.new(5), near_passes = 0, near_failures = 0
  for _ in 0..200 {
    blends = List.filled_by(12 + rng.below(10), _ => random_blend(edit rng, count))
    strength = 60 * rng.float()
    study = fired(edit rng, blends + blends[..3], x => strength * x[0] * x[1])
    evidence = Evidence(Sample(study, :gloss))
    others = List.filled_by(evidence.terms.size, at => Size(at))[count + 1..]
    smaller = evidence.linear_terms() + others.filter(_ => rng.chance(0.15))
    larger = (smaller + [count]).sorted()  // Term `count` is a x b.
    if not evidence.can_test(larger) { continue }

    without = plain_squares(study, smaller.map(at => evidence.terms[at]))
    within = plain_squares(study, larger.map(at => evidence.terms[at]))
    freedom = study.tiles.size - larger.size
    chance = f_tail((without - within) / (within / F64(freedom)), 1, freedom)
    expect is_supported(evidence, larger, count) == (chance < level)
    expect is_missed(evidence, smaller, count) == (chance < level)
    if level / 2 < chance < level { near_passes += 1 }
    if level < chance < 2 * level { near_failures += 1 }
  }

  expect near_passes > 0 and near_failures > 0
}

test "strong terms that hide each other are found" {
  set_time_limit(120s)
  expect times_found(4, 16, ["a x b", "a x c", "a x d", "b x c", "b x d", "c x d"], x => {
    400 * (x[0] * x[1] - x[0] * x[2] + x[0] * x[3] + x[1] * x[2] - x[1] * x[3] + x[2] * x[3])
  }) >= 88

  expect times_found(4, 22, ["a x b x c", "a x b x d", "a x c x d", "b x c x d"], x => {
    3000 * (x[0] * x[1] * (x[2] - x[3]) + x[2] * x[3] * (x[0] - x[1]))
  }) >= 88
}
