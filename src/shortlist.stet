// The recipes that `find` tries when there are too many candidates to try them all.
import math
import ./blend { Blend }
import ./candidates { Candidates }
import ./evolution { highest }
import ./ranking { are_apart, chance_of, score_of }
import ./recipe { Grams, RecipeCount }
import ./target { Goal }
import ./writing { row_for_find }

const first_runs = 150
const later_runs = 12

// A blend that's off target scores below 0, and less the further off it is.
fn promise(goals: [Goal], blend: Blend) -> F64 {
  proved require every goal in goals { goal.is_tested(blend) }

  if chance_of(goals, blend) is some(chance) { return score_of(chance) }
  -1 - math.sum_of(goals, goal => goal.miss(goal.predict(blend)).powi(2))
}

// Returns the likeliest recipes that it finds, each apart from the others. If it finds none that's
// on target, it returns those with the least and the greatest predictions.
pub fn shortlist(candidates: Candidates, goals: [Goal], count: RecipeCount) -> List<List<Grams>> {
  proved require every goal in goals { goal.covers(candidates.shares) }
  claim every grams in result { candidates.grams.has(grams) }

  splits = candidates.nearest_weights()
  var found = List<List<Grams>>()
  while found.size < count {
    best = highest(splits, if found.is_empty() { first_runs } else { later_runs }, grams => {
      if not found.all(other => are_apart(grams, other, splits.total)) { return -F64.infinity() }
      if not candidates.admits(grams) { return -F64.infinity() }
      promise(goals, row_for_find(candidates, grams))
    })

    if best.score < 0 { break }
    found.push(best.grams)
  }

  if found.is_empty() {
    for goal in goals {
      for sign in [-1.0, 1.0] {
        extreme = highest(splits, later_runs, grams => {
          if not candidates.admits(grams) { return -F64.infinity() }
          sign * goal.predict(row_for_find(candidates, grams)).value
        })

        found.push(extreme.grams)
      }
    }
  }

  if not found.all(grams => candidates.grams.allows(grams) and candidates.admits(grams)) {
    panic("the search keeps to candidates")
  }

  found
}
