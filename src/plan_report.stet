// The output of `glaze next`.
import unicode
import ./planner { Proposal, TileCount, propose }
import ./recipe { BatchWeight, Impossible }
import ./study { Mistake, Study }

fn explain(study: Study, reason: Impossible) -> Text {
  match reason {
    :no_whole_grams(at) => {
      ingredient = study.ingredients[at]
      "no whole number of grams makes {ingredient.name} {ingredient.limits}"
    }
    :too_heavy(least) => "in whole grams, the minimums come to {least} g"
    :too_light(most) => "in whole grams, the maximums come to only {most} g"
  }
}

pub fn plan_for(study: Study, weight: BatchWeight, count: TileCount) -> List<Proposal> {
  propose(study, weight, count) catch reason {
    fail Mistake { message: "no recipe for {weight} g keeps the limits: {explain(study, reason)}" }
  }
}

pub fn as_table(study: Study, plan: [Proposal]) -> Text {
  heading: List<Text> = ["#"]
  var rows: List<List<Text>> = [heading + study.names() + ["why"]]
  for at, proposal in plan {
    var row: List<Text> = ["{at + 1}"]
    for grams in proposal.recipe.grams { row.push("{grams}") }
    row.push(proposal.purpose.description)
    rows.push(row)
  }

  "Grams for a batch of {plan[0].recipe.weight} g. For fewer tiles, take them from the top.\n\n"
    + unicode.format_table(rows, List.filled(study.ingredients.size + 1, unicode.Align.right))
}

pub fn as_rows(study: Study, plan: [Proposal]) -> Text {
  study.rows_to_append(plan.map(proposal => proposal.recipe.blend()))
}
