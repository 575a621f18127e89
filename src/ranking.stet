// Which of the recipes that were tried `find` lists, and in what order.
import ./blend { Blend }
import ./candidates { Candidates }
import ./recipe { BatchWeight, Grams, RecipeCount }
import ./target { Goal }
import ./writing { row_for_find }

// Returns the chance that one new tile meets every target, or none if the blend isn't on target.
pub fn chance_of(goals: [Goal], blend: Blend) -> F64? {
  proved require every goal in goals { goal.is_tested(blend) }
  claim (result is not none) == every goal in goals { goal.is_met(goal.predict(blend)) }

  var chance = 1.0
  for goal in goals {
    prediction = goal.predict(blend)
    if not goal.is_met(prediction) { return none }
    chance *= goal.chance(prediction)
  }

  chance
}

// Chances tie if they're equal to six decimals.
pub fn score_of(chance: F64) -> F64 { chance.round_to(6) }

pub data Trial { grams: List<Grams>, score: F64 }

// A tie goes to more of the first ingredient, then the second, and so on.
pub fn Trial.beats(self, other: Trial) -> Bool {
  @score > other.score or (@score == other.score and @grams > other.grams)
}

// Whether two recipes differ by at least 5% of the batch in some ingredient.
pub fn are_apart(one: [Grams], other: [Grams], weight: BatchWeight) -> Bool {
  any at, grams in one { 20 * (grams - other[at]).abs() >= weight }
}

// Returns the likeliest of these recipes that are on target, each apart from those before it.
pub fn likeliest(
  candidates: Candidates,
  goals: [Goal],
  tried: [List<Grams>],
  count: RecipeCount,
) -> List<List<Grams>> {
  proved require every goal in goals { goal.covers(candidates.shares) }
  proved require every grams in tried { candidates.grams.has(grams) }
  claim result.size <= count
  claim every grams in result {
    tried.has(grams) and chance_of(goals, row_for_find(candidates, grams)) is not none
  }

  claim if result.is_empty() {
    every grams in tried { chance_of(goals, row_for_find(candidates, grams)) is none }
  }

  var ranked = List<Trial>()
  for at, grams in tried {
    invariant every trial in ranked {
      tried.has(trial.grams) and chance_of(goals, row_for_find(candidates, trial.grams)) is not none
    }

    invariant if ranked.is_empty() {
      every done in tried[..at] { chance_of(goals, row_for_find(candidates, done)) is none }
    }

    if chance_of(goals, row_for_find(candidates, grams)) is some(chance) {
      ranked.push(Trial { grams, score: score_of(chance) })
    }
  }

  ranked.sort_with((one, other) => one.beats(other))
  var listed = List<List<Grams>>()
  for trial in ranked {
    if listed.size == count { break }
    if listed.all(grams => are_apart(grams, trial.grams, candidates.grams.total)) {
      listed.push(trial.grams)
    }
  }

  listed
}
