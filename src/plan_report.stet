// The output of `glaze next`.
import unicode
import ./blend { Blend, whole }
import ./planner { Proposal, TileCount, propose }
import ./recipe { BatchWeight, Grams, Impossible, Recipe, is_allowed }
import ./search { extreme }
import ./study { Mistake, Study }

const advice = "For fewer tiles, take them from the top."

fn explain(study: Study, reason: Impossible) -> Text {
  match reason {
    :no_whole_grams(at) => {
      ingredient = study.ingredients[at]
      "no whole number of grams makes {ingredient.name} {ingredient.limits}"
    }
    :too_heavy(least) => "in whole grams, the minimums come to {least} g"
    :too_light(most) => "in whole grams, the maximums come to only {most} g"
  }
}

fn plan_for(study: Study, weight: BatchWeight, count: TileCount) -> List<Proposal> {
  propose(study, weight, count) catch reason {
    fail Mistake { message: "no recipe for {weight} g keeps the limits: {explain(study, reason)}" }
  }
}

// A line for each ingredient that's the same in every recipe for this batch. It's no reason to
// refuse, since it may be meant to be fixed.
pub fn cautions(study: Study, weight: BatchWeight) -> List<Text> {
  limits = study.ingredients.map(ingredient => ingredient.limits)
  batch = Recipe(weight, limits) catch _ { return [] }  // The plan's refusal says why there's none.
  var lines = List<Text>()
  for at, name in study.names() {
    least = extreme(copy batch, at, false).grams[at]
    if least < extreme(copy batch, at, true).grams[at] { continue }
    lines.push(
      "the limits allow only {least} g of {name} in {weight} g, so these tiles won't vary it"
    )
  }

  lines
}

// Between its number and its purpose, the row has the grams of a recipe that's allowed.
spec fn is_allowed_in_grams(row: [Text], study: Study, weight: Int) -> Bool {
  any grams: List<Grams> {
    is_allowed(grams, weight, study.limits())
      and row.size == grams.size + 2
      and every at, each in grams { row[at + 1] == "{each}" }
  }
}

// The row has a blend that keeps the limits, and is within 0.0001% of a recipe that's allowed.
spec fn is_allowed_in_percent(row: [Text], study: Study, weight: Int) -> Bool {
  any recipe: Recipe {
    is_allowed(recipe.grams, weight, study.limits()) and any blend: Blend {
      study.is_row_of(row, blend)
        and blend.shares.size == recipe.grams.size
        and every at, share in blend.shares {
          study.ingredients[at].limits.has(share)
            and (share - 1) * weight < recipe.grams[at] * whole < (share + 1) * weight
        }
    }
  }
}

pub fn as_table(study: Study, weight: BatchWeight, count: TileCount) -> Text {
  claim if succeeds {
    any unicode.format_table(rows, _) returned table {
      result == "Grams for a batch of {weight} g. {advice}\n\n{table}"
        and rows.size == count + 1
        and rows[0][1..study.ingredients.size + 1] == study.names()
        and every row in rows[1..] { is_allowed_in_grams(row, study, weight) }
    }
  }

  claim if fails {
    every grams: List<Grams> { not is_allowed(grams, weight, study.limits()) }
  }

  heading: List<Text> = ["#"]
  var rows: List<List<Text>> = [heading + study.names() + ["why"]]
  plan = plan_for(study, weight, count)
  for at, proposal in plan {
    invariant every row in rows[1..] { is_allowed_in_grams(row, study, weight) }

    rows.push(row_for(at + 1, proposal))
  }

  table = unicode.format_table(rows, List.filled(study.ingredients.size + 1, unicode.Align.right))
  "Grams for a batch of {weight} g. {advice}\n\n{table}"
}

fn row_for(number: Int, proposal: Proposal) -> List<Text> {
  claim result.size == proposal.recipe.grams.size + 2
  claim every at, grams in proposal.recipe.grams { result[at + 1] == "{grams}" }

  var row: List<Text> = ["{number}"]
  for grams in proposal.recipe.grams { row.push("{grams}") }
  row.push(proposal.purpose.description)
  row
}

pub fn as_rows(study: Study, weight: BatchWeight, count: TileCount) -> Text {
  claim if succeeds {
    any Study.rows_to_append(_, rows) returned text {
      result == text
        and rows.size == count
        and every row in rows { is_allowed_in_percent(row, study, weight) }
    }
  }

  claim if fails {
    every grams: List<Grams> { not is_allowed(grams, weight, study.limits()) }
  }

  var rows = List<List<Text>>()
  plan = plan_for(study, weight, count)
  for at, proposal in plan {
    invariant rows.size == at and every row in rows { is_allowed_in_percent(row, study, weight) }

    rows.push(study.cells_for(proposal.recipe.written_blend()))
  }

  study.rows_to_append(rows)
}
