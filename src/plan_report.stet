// The output of `glaze next`.
import unicode
import ./batch { Batch, can_scale_down, can_scale_up }
import ./blend { Blend, whole }
import ./planner { Proposal, propose }
import ./recipe { Grams, Recipe, RecipeCount, is_allowed, is_near }
import ./splits { NoSplit }
import ./study { Mistake, Study }
import ./writing { row_for_next }

const advice = "For fewer tiles, take them from the top."

fn explain(study: Study, batch: Batch, reason: NoSplit) -> Text {
  match reason {
    :empty(at) => {
      ingredient = study.ingredients[at]
      "no whole number of {batch.units()} makes {ingredient.name} {ingredient.limits}"
    }
    :too_much(least) => "in whole {batch.units()}, the minimums come to {batch.scaled_up(least)} g"
    :too_little(most) =>
      "in whole {batch.units()}, the maximums come to only {batch.scaled_up(most)} g"
  }
}

fn plan_for(study: Study, batch: Batch, count: RecipeCount) -> List<Proposal> {
  claim if fails {
    every grams: List<Grams> { not batch.allows(grams, study.limits()) }
  }

  propose(study, batch.scaled_down, count) catch reason {
    prove every grams: List<Grams> { not batch.allows(grams, study.limits()) } by {
      if batch.allows(grams, study.limits()) { can_scale_down(batch, grams, study.limits()) }
    }

    fail Mistake {
      message: "no recipe for {batch} keeps the limits: {explain(study, batch, reason)}",
    }
  }
}

// A line for each ingredient that's the same in every recipe for this batch. It's no reason to
// refuse, since it may be meant to be fixed.
pub fn cautions(study: Study, batch: Batch) -> List<Text> {
  limits = study.ingredients.map(ingredient => ingredient.limits)

  // If there's none, the plan's refusal says why.
  any_recipe = Recipe(batch.scaled_down, limits) catch _ { return [] }
  var lines = List<Text>()
  for at, name in study.names() {
    reach = any_recipe.reach(at)
    if not reach.is_one_weight() { continue }
    grams = batch.scaled_up(reach.least)
    lines.push("the limits allow only {grams} g of {name} in {batch}, so these tiles won't vary it")
  }

  lines
}

// Between its number and its purpose, the row has the grams of a recipe that's allowed.
spec fn is_allowed_in_grams(row: [Text], study: Study, batch: Batch) -> Bool {
  any grams: List<Grams> {
    batch.allows(grams, study.limits())
      and row.size == grams.size + 2
      and every at, each in grams { row[at + 1] == "{each}" }
  }
}

// The row has a blend that keeps the limits, and is within 0.0001% of a recipe that's allowed.
spec fn is_allowed_in_percent(row: [Text], study: Study, batch: Batch) -> Bool {
  any grams: List<Grams> {
    batch.allows(grams, study.limits()) and any blend: Blend {
      study.is_row_of(row, blend)
        and blend.shares.size == grams.size
        and every at, share in blend.shares {
          study.ingredients[at].limits.has(share)
            and (share - 1) * batch.weight < grams[at] * whole < (share + 1) * batch.weight
        }
    }
  }
}

proof fn grams_are_allowed(row: [Text], study: Study, batch: Batch, grams: [Grams]) {
  require is_allowed(grams, batch.scaled_down, study.limits()) and row.size == grams.size + 2
  require every at, each in grams { row[at + 1] == "{each * batch.step}" }
  claim is_allowed_in_grams(row, study, batch)

  can_scale_up(batch, grams, study.limits())
}

proof fn percentages_are_allowed(
  row: [Text],
  study: Study,
  batch: Batch,
  grams: [Grams],
  blend: Blend,
) {
  require is_allowed(grams, batch.scaled_down, study.limits())
  require study.is_row_of(row, blend) and blend.shares.size == grams.size
  require every at, share in blend.shares {
    study.ingredients[at].limits.has(share) and is_near(share, grams[at], batch.scaled_down)
  }

  claim is_allowed_in_percent(row, study, batch)

  can_scale_up(batch, grams, study.limits())
}

pub fn as_table(study: Study, batch: Batch, count: RecipeCount) -> Text {
  claim if succeeds {
    any unicode.format_table(rows, _) returned table {
      result == "{batch.title()}. {advice}\n\n{table}"
        and rows.size == count + 1
        and rows[0][1..study.ingredients.size + 1] == study.names()
        and every row in rows[1..] { is_allowed_in_grams(row, study, batch) }
    }
  }

  claim if fails {
    every grams: List<Grams> { not batch.allows(grams, study.limits()) }
  }

  heading: List<Text> = ["#"]
  var rows: List<List<Text>> = [heading + study.names() + ["why"]]
  plan = plan_for(study, batch, count)
  for at, proposal in plan {
    invariant every row in rows[1..] { is_allowed_in_grams(row, study, batch) }

    row = row_for(batch, at + 1, proposal)
    proof grams_are_allowed(row, study, batch, proposal.recipe.grams)
    rows.push(row)
  }

  table = unicode.format_table(rows, List.filled(study.ingredients.size + 1, unicode.Align.right))
  "{batch.title()}. {advice}\n\n{table}"
}

fn row_for(batch: Batch, number: Int, proposal: Proposal) -> List<Text> {
  claim result.size == proposal.recipe.grams.size + 2
  claim every at, grams in proposal.recipe.grams { result[at + 1] == "{batch.scaled_up(grams)}" }

  var row: List<Text> = ["{number}"]
  for grams in proposal.recipe.grams { row.push("{batch.scaled_up(grams)}") }
  row.push(proposal.purpose.description)
  row
}

pub fn as_rows(study: Study, batch: Batch, count: RecipeCount) -> Text {
  claim if succeeds {
    any Study.rows_to_append(_, rows) returned text {
      result == text
        and rows.size == count
        and (every row in rows { is_allowed_in_percent(row, study, batch) })
        and propose(study, batch.scaled_down, count) returns plan
        and every at, proposal in plan {
          study.is_row_of(rows[at], row_for_next(proposal.recipe, study.tiles))
        }
    }
  }

  claim if fails {
    every grams: List<Grams> { not batch.allows(grams, study.limits()) }
  }

  var rows = List<List<Text>>()
  plan = plan_for(study, batch, count)
  for proposal in plan {
    blend = row_for_next(proposal.recipe, study.tiles)
    row = study.cells_for(blend)
    proof percentages_are_allowed(row, study, batch, proposal.recipe.grams, blend)
    rows.push(row)
  }

  study.rows_to_append(rows)
}
