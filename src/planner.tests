import random
import ./blend { Share }
import ./diagnosis { compare_with_scatter }
import ./examples {
  IngredientCount, blend_from, drawn_rounding, fired, labeled_study, random_blend,
}
import ./model { Model }
import ./rounding { plain_rounding }
import ./sample { Sample }
import ./study { Ingredient, Tile, read_study }
import ./term { all_terms }

fn recipes_in(plan: [Proposal]) -> List<List<Grams>> { plan.map(proposal => proposal.recipe.grams) }

test "a new study gets the simplex lattice, and then what the misfit test needs" {
  plan = propose(labeled_study(""), 300, 12)
  grams = recipes_in(plan)
  expect grams[..3].sorted() == [[0, 0, 300], [0, 300, 0], [300, 0, 0]]
  expect grams[3..6].sorted() == [[0, 150, 150], [150, 0, 150], [150, 150, 0]]
  expect grams[6] == [100, 100, 100]
  expect plan[6..].map(proposal => proposal.purpose)
    == [:fill_gap, :repeat, :fill_gap, :repeat, :fill_gap, :repeat]
}

const all_but_one_pair = ",100,0,0,1,1\n,0,100,0,1,1\n,0,0,100,1,1\n,50,50,0,1,1\n,50,0,50,1,1\n"

test "the pair that was never mixed comes first, unless it's waiting to be fired" {
  expect propose(labeled_study(all_but_one_pair), 100, 1)[0].recipe.grams == [0, 50, 50]
  expect propose(labeled_study(all_but_one_pair + ",0,50,50,,"), 100, 1)[0].purpose == :fill_gap
  expect propose(labeled_study(all_but_one_pair + ",0,50,50,1,"), 100, 1)[0].recipe.grams
    == [0, 50, 50]
}

test "limits that leave one recipe get just that one" {
  plan = propose(labeled_study("min,20,30,50,,"), 10, 3)
  expect recipes_in(plan) == [[2, 3, 5], [2, 3, 5], [2, 3, 5]]
}

// Lists every way to weigh out three ingredients within their limits, the slow way.
fn every_recipe(weight: Int, limits: [Range]) -> List<List<Grams>> {
  var recipes = List<List<Grams>>()
  for a in 0..=weight {
    for b in 0..=weight - a {
      grams: List<Grams> = [a, b, weight - a - b]
      is_kept = [0, 1, 2].all(at => {
        limits[at].low * weight <= grams[at] * 1_000_000 <= limits[at].high * weight
      })

      if is_kept { recipes.push(grams) }
    }
  }

  recipes
}

fn with_random_limits(edit rng: random.Rng, count: IngredientCount) -> Study {
  ingredients = List.filled_by(count, at => {
    low = rng.below(1_000_000 / count)
    Ingredient { name: "{at}", limits: Range { low, high: low + rng.below(1_000_001 - low) } }
  })

  Study { ingredients, tiles: [] }
}

test "a plan has only allowed recipes, and is refused only if there are none" (seed: u64) {
  var rng = random.new(seed)
  var study = with_random_limits(edit rng, 3)
  for _ in 0..rng.below(8) {
    study.tiles.push(Tile { blend: random_blend(edit rng, 3), gloss: 1, shrinkage: 1 })
  }

  weight = 1 + rng.below(40)
  allowed = every_recipe(weight, study.ingredients.map(ingredient => ingredient.limits))
  plan = propose(study, weight, 4) catch _ {
    expect allowed.is_empty()
    return
  }

  expect recipes_in(plan).all(grams => allowed.has(grams))
  expect propose(study, weight, 2) == plan[..2]
}

test "the search comes within 1% of the least certain recipe of all" {
  var rng = random.new(3), compared = 0
  for _ in 0..100 {
    study = with_random_limits(edit rng, 3)
    limits = study.ingredients.map(ingredient => ingredient.limits)
    any_recipe = Recipe(50, limits) catch _ { continue }
    blends = every_recipe(50, limits).map(grams => blend_from(grams.map(each => each * 20_000)))
    var knowledge = knowledge_from([], any_recipe, reach_in_shares(any_recipe))
    for proposal in propose(study, 50, 14) {
      blend = plain_rounding(proposal.recipe)
      if proposal.purpose is :explore | :sharpen {
        found = knowledge.uncertainty(blend)
        expect blends.all(other => knowledge.uncertainty(other) <= 1.01 * found)
        compared += 1
      }

      knowledge.add(blend)
    }
  }

  expect compared > 300
}

test "once its plan is fired, a study can test every pair and judge its misfit" {
  count = each(3, 4, 5)
  var rng = random.new(each(0..3))
  ingredients = List.filled_by(count, at => {
    Ingredient { name: "{at}", limits: Range { low: 10_000 * at, high: 800_000 / (1 + at * at) } }
  })

  pair_terms = count * (count + 1) / 2
  plan = propose(Study { ingredients, tiles: [] }, 1000, pair_terms + 6)
  study = fired(edit rng, plan.map(proposal => plain_rounding(proposal.recipe)), x => 50 * x[0])

  model = Model(Sample(study, :gloss))
  expect model.evidence.can_test(List.filled_by(pair_terms, at => at))
  expect compare_with_scatter(model) is :tested(found) and found.scatter.freedom == 3
}

test "a study that never reads shrinkage still counts its tiles" {
  gloss_only = all_but_one_pair.replace(",1,1\n", ",1,\n")
  expect propose(labeled_study(gloss_only), 100, 4)
    == propose(labeled_study(all_but_one_pair), 100, 4)
}

test "gloss from one tile and shrinkage from another measure their blend" {
  apart = all_but_one_pair.replace(",1,1\n", ",1,\n") + all_but_one_pair.replace(",1,1\n", ",,1\n")
  expect propose(labeled_study(apart), 100, 1)[0].recipe.grams == [0, 50, 50]
}

test "a plan goes by what was read of each blend, however the rows share it out" (seed: u64) {
  var rng = random.new(seed), together = labeled_study(""), apart = labeled_study("")
  blends = List.filled_by(1 + rng.below(8), _ => random_blend(edit rng, 3))
  for _ in 0..1 + rng.below(12) {
    blend = blends[rng.below(blends.size)]
    tile = Tile { blend, gloss: 1, shrinkage: 1 }
    together.tiles.push(tile)
    halves: List<Tile> = [Tile { ..tile, gloss: none }, Tile { ..tile, shrinkage: none }]
    var rows = List<Tile>()
    if rng.chance(0.5) { rows += halves } else { rows.push(tile) }

    // A further reading with no partner adds nothing. Each blend's are all of one response.
    if rng.chance(0.3) { rows.push(halves[blend.shares[0] / 100_000 % 2]) }
    rng.shuffle(edit rows)
    apart.tiles += rows
  }

  expect propose(apart, 50, 3) == propose(together, 50, 3)
}

test "an ingredient that's fixed costs no extra tiles" {
  fixed = read_study("tile,a,b,c,d,gloss,shrinkage\nmin,,,,25,,\nmax,,,,25,,")
  expect propose(fixed, 400, 12).map(proposal => proposal.purpose)
    == propose(labeled_study(""), 300, 12).map(proposal => proposal.purpose)
}

test "a repeat is of the least certain known blend, and is chosen if a new one is barely better" {
  var rng = random.new(6), purposes = Set<Purpose>()
  for _ in 0..20 {
    study = with_random_limits(edit rng, 3)
    any_recipe = Recipe(50, study.ingredients.map(ingredient => ingredient.limits)) catch _ {
      continue
    }

    blends =
      every_recipe(50, any_recipe.limits).map(grams => blend_from(grams.map(each => each * 20_000)))
    var knowledge = knowledge_from([], any_recipe, reach_in_shares(any_recipe))
    for proposal in propose(study, 50, 20) {
      blend = plain_rounding(proposal.recipe)
      found = knowledge.uncertainty(blend)
      known = knowledge.tiles_of.keys().map(other => knowledge.uncertainty(other))
      if proposal.purpose is :repeat | :confirm {
        expect knowledge.tiles_of.has(blend) and known.all(other => other <= found)
      }

      // The search may itself be 1% short of the best.
      if proposal.purpose is :confirm {
        expect blends.all(other => 0.98 * knowledge.uncertainty(other) <= 1.01 * found)
      }

      if proposal.purpose is :sharpen { expect known.all(other => other < 0.98 * found) }
      purposes.add(proposal.purpose)
      knowledge.add(blend)
    }
  }

  expect purposes.size == Purpose.all.size
}

// Counts the ingredients, pairs and trios that these recipes tell apart. It works on their grams,
// modulo a large prime, so nothing is rounded.
fn measured_by(recipes: [List<Int>]) -> Int {
  prime = 2_147_483_647
  var kept = List<(Size, List<Int>)>()
  for grams in recipes {
    var row = all_terms(List.filled_by(grams.size, at => at)).map(term => {
      var product = 1
      for at in term.ingredients { product = product * grams[at] % prime }
      product
    })

    for (pivot, above) in kept {
      row = List.filled_by(
        row.size,
        at => (row[at] * above[pivot] - above[at] * row[pivot]).floor_mod(prime),
      )
    }

    if row.find_where(cell => cell != 0) is some(pivot) { kept.push((pivot, row)) }
  }

  kept.size
}

// Returns a study with colorants in any columns, which are each allowed one to three weights.
fn with_colorants(edit rng: random.Rng, count: IngredientCount, weight: Int) -> Study {
  colorants = 1 + rng.below(count - 2)
  var limits = List.filled_by(count, at => {
    if at >= colorants { return Range { low: 100_000, high: whole } }
    least = rng.below(3)
    most = least + [0, 0, 1, 2][rng.below(4)]
    Range { low: least * whole / weight, high: (most * whole).ceil_div(weight) }
  })

  rng.shuffle(edit limits)
  Study { ingredients: limits.map(each => Ingredient { name: "", limits: each }), tiles: [] }
}

test "no tile is spent on how a colorant is rounded" (seed: u64, count: IngredientCount) {
  set_time_limit(120s)
  var rng = random.new(seed)
  weight = 300 + rng.below([700, 7000, 70_000][rng.below(3)])
  var study = with_colorants(edit rng, count, weight), recipes = List<List<Int>>()
  bases = List.filled_by(count, at => at).filter(at => study.ingredients[at].limits.high == whole)

  // Any earlier tiles have the same weights of the colorants, but are outside another limit.
  if rng.chance(0.3) {
    for proposal in propose(study, weight, 1 + rng.below(8)) {
      var grams = proposal.recipe.grams.map(each => Int(each))
      least = bases.min_by(at => grams[at]) else panic("there are bases")
      most = bases.filter(at => at != least).max_by(at => grams[at]) else panic("there are two")
      grams[most] += replace(edit grams[least], 0)
      shares = drawn_rounding(edit rng, grams).map(share => Share(share))
      study.tiles.push(Tile { blend: blend_from(shares), gloss: 1, shrinkage: 1 })
      recipes.push(grams)
    }
  }

  for proposal in propose(study, weight, count * (count + 1) / 2 + 10) {
    grams = proposal.recipe.grams.map(each => Int(each))
    if proposal.purpose is :explore { expect measured_by(recipes + [grams]) > measured_by(recipes) }

    // It's no near copy, which is one with the same colorants and its bases within 0.1%.
    for other in recipes {
      expect other == grams or any at, each in grams {
        (each - other[at]).abs() > if bases.has(at) { weight / 1000 } else { 0 }
      }
    }

    recipes.push(grams)
  }
}

test "a colorant of 0 or 1 g gets repeats, and not recipes that only round it the other way" {
  plan = propose(labeled_study("min,50,0,30,,\nmax,70,0.5,50,,"), 300, 20)
  recipes = Set.of(recipes_in(plan)).keys()
  for one in recipes {
    expect recipes.count(other => one[1] == other[1] and (one[0] - other[0]).abs() <= 2) == 1
  }
}
