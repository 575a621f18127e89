// One request to `find`: its goals, its candidates, and the recipes that answer it.
import ./batch { Batch, can_scale_down, can_scale_up, divided, is_near_alike }
import ./blend { Blend }
import ./candidates { Candidates }
import ./fits { Fits, fit_each }
import ./holds { Holds }
import ./matching { is_match }
import ./no_candidate { NoCandidate }
import ./ranking { chance_of, likeliest }
import ./recipe { Grams, RecipeCount, is_near }
import ./scope { Scope, is_wanted_alike }
import ./shortlist { shortlist }
import ./splits { Splits }
import ./study { Mistake, Response, Study, Tile }
import ./target { Goal, Target, covered_is_tested, goal_for }
import ./wording { amount, refusal }
import ./writing { row_for_find }

// With up to this many candidates, every one is tried.
const most_tried = 1_000_000

pub type Targets = Map<Response, Target>

pub type Quest {
  pub readonly batch: Batch,
  pub readonly fits: Fits,
  targeted: List<Response>,  // one for each goal
  pub readonly goals: List<Goal>,
  pub readonly candidates: Candidates,
  all: List<List<Grams>>?,  // It's none if there are too many candidates.
}
  claim every goal in @goals { goal.covers(@candidates.shares) }
  claim if @all is some(all) {
    (every grams in all { @candidates.grams.has(grams) }) and every grams: List<Grams> {
      if @candidates.has(grams) { all.has(grams) }
    }
  }

// The goal has this target, and the model that `predict` uses for its response.
spec fn is_goal_for(goal: Goal, response: Response, target: Target, fits: Fits) -> Bool {
  identical(goal.target, target) and any fit in fits.fitted {
    fit.response == response and identical(fit.model, goal.model)
  }
}

fn goal_among(fits: Fits, response: Response, target: Target) -> Goal {
  claim if succeeds { is_goal_for(result, response, target, fits) }

  if fits.unfitted.first_where(each => each.response == response) is some(unfitted) {
    fail Mistake { message: "{unfitted}" }
  }

  fit = fits.fitted.first_where(each => each.response == response)
    else panic("every response is fitted or unfitted")
  goal_for(target, fit.model)
    else fail Mistake { message: "{response} has no margins: its model has as many terms as tiles" }
}

fn goals_for(fits: Fits, targets: Targets) -> List<Goal> {
  claim if succeeds {
    every response, target in targets {
      any goal in result { is_goal_for(goal, response, target, fits) }
    }
  }

  claim if succeeds {
    every goal in result {
      any response, target in targets { is_goal_for(goal, response, target, fits) }
    }
  }

  var goals = List<Goal>(), problems = List<Text>()
  for response, target in targets {
    goal = goal_among(fits, response, target) catch e {
      problems.push(e.message)
      continue
    }

    goals.push(goal)
  }

  if not problems.is_empty() { fail refusal(problems) }
  goals
}

spec fn is_wanted_row(row: Blend, study: Study, targets: Targets, holds: Holds) -> Bool {
  (every at, each in row.shares {
    if holds.get(at) is some(share) { each == share }
  }) and every response, _ in targets { not study.is_untested(response, row) }
}

// So by the claims of `Quest.new`, a recipe that was fired is never taken as untested.
pub proof fn fired_is_wanted(tile: Tile, study: Study, targets: Targets, holds: Holds) {
  require any each in study.tiles { identical(each, tile) }
  require every response, _ in targets { tile.reading(response) is not none }
  require every at, share in holds { tile.blend.share(at) == share }
  claim is_wanted_row(tile.blend, study, targets, holds)
}

// As it's shown, the recipe totals the batch in its steps, and keeps the limits and holds.
spec fn is_allowed_as_shown(grams: [Grams], batch: Batch, study: Study, holds: Holds) -> Bool {
  any shown: List<Grams> {
    batch.is_shown_as(grams, shown)
      and batch.allows(shown, study.limits())
      and every at, each in shown {
        if holds.get(at) is some(share) { is_near(share, each, batch.weight) }
      }
  }
}

spec fn is_shown_candidate(shown: [Grams], candidates: Candidates, batch: Batch) -> Bool {
  any grams: List<Grams> { batch.is_shown_as(grams, shown) and candidates.has(grams) }
}

pub fn Quest.new(study: Study, targets: Targets, holds: Holds, batch: Batch) -> Quest {
  claim if succeeds {
    result.batch == batch and identical(result.fits, fit_each(study, Response.all))
  }

  // There's a goal for each target, and no other.
  claim if succeeds {
    (every response, target in targets {
      any goal in result.goals { is_goal_for(goal, response, target, result.fits) }
    })
      and every goal in result.goals {
        any response, target in targets { is_goal_for(goal, response, target, result.fits) }
      }
  }

  claim if succeeds {
    result.candidates.grams.total == batch.scaled_down and every grams: List<Grams> {
      if result.candidates.grams.has(grams) { is_allowed_as_shown(grams, batch, study, holds) }
    }
  }

  // A candidate's row has just the held percentages, and is inside what was tested for each target.
  claim if succeeds {
    every blend: Blend {
      if result.candidates.shares.has(blend.shares) { is_wanted_row(blend, study, targets, holds) }
    }
  }

  // No recipe that the user could want is left out.
  claim if succeeds {
    every shown: List<Grams> {
      if batch.allows(shown, study.limits())
          and (Scope {
            holds,
            fits: result.fits.fitted,
            targeted: targets.keys(),
          }).wants_as_weighed(shown, batch.weight) {
        is_shown_candidate(shown, result.candidates, batch)
      }
    }
  }

  // Nor is one that has a matching row which keeps the holds, and which `predict` wouldn't mark.
  claim if succeeds {
    every shown: List<Grams> {
      every row: Blend {
        if batch.allows(shown, study.limits())
            and is_match(row.shares, shown, batch.weight)
            and is_wanted_row(row, study, targets, holds) {
          is_shown_candidate(shown, result.candidates, batch)
        }
      }
    }
  }

  fits = fit_each(study, Response.all)
  goals = goals_for(fits, targets)
  scope = Scope { holds, fits: fits.fitted, targeted: targets.keys() }
  candidates = Candidates(study, batch.scaled_down, scope) catch e {
    fail e.refusal(study.names(), batch, holds)
  }

  proof goals_cover(candidates, scope, goals)
  proof covered_are_tested(goals, candidates.shares)
  proof shown_are_allowed(candidates, batch, study, holds)
  proof wanted_weights_are_shown(candidates, batch, study, scope)
  proof unmarked_rows_are_wanted(scope, study, targets)
  proof wanted_rows_are_shown(candidates, batch, study, scope)

  all = candidates.all(most_tried)
  if all is some(found) and found.is_empty() {
    fail NoCandidate.no_row.refusal(study.names(), batch, holds)
  }

  Quest { all, batch, fits, targeted: targets.keys(), goals, candidates }
}

pub fn Quest.is_exhaustive(self) -> Bool { @all is not none }

// Returns the recipes to list, scaled down. If none is on target, its refusal says what's within
// reach.
pub fn Quest.recipes(self, count: RecipeCount) -> List<List<Grams>> {
  claim if succeeds {
    1 <= result.size <= count and every grams in result {
      @candidates.grams.has(grams)
        and chance_of(@goals, row_for_find(@candidates, grams)) is not none
    }
  }

  claim if fails and @is_exhaustive() {
    every grams: List<Grams> {
      if @candidates.has(grams) { chance_of(@goals, row_for_find(@candidates, grams)) is none }
    }
  }

  if @all is some(all) { return @best_of(all, count) }
  @best_of(shortlist(@candidates, @goals, count), count)
}

fn Quest.best_of(self, tried: [List<Grams>], count: RecipeCount) -> List<List<Grams>> {
  proved require every grams in tried { @candidates.grams.has(grams) }

  listed = likeliest(@candidates, @goals, tried, count)
  if not listed.is_empty() { return listed }

  var reaches = List<Text>()
  for at, goal in @goals { reaches.push("{@targeted[at]} {@reach(goal, tried)}") }
  fail Mistake { message: "no recipe for {@batch} is on target: {reaches.join(", and ")}" }
}

fn Quest.reach(self, goal: Goal, tried: [List<Grams>]) -> Text {
  proved require goal.covers(@candidates.shares)
  proved require every grams in tried { @candidates.grams.has(grams) }

  values = tried.map(grams => goal.predict(row_for_find(@candidates, grams)).value)
  (some(least), some(greatest)) = (values.min(), values.max()) else panic("some were tried")
  "is predicted from {amount(goal.model, least)} to {amount(goal.model, greatest)}"
}

// The rest are the lemmas behind the claims of `Quest.new`.

proof fn goals_cover(candidates: Candidates, scope: Scope, goals: [Goal]) {
  require candidates.are_written_inside(scope)
  require every fit in scope.fits { fit.model.tested.size == candidates.limits.size }
  require every goal in goals {
    any fit in scope.fits {
      scope.targeted.has(fit.response) and identical(fit.model, goal.model)
    }
  }

  claim every goal in goals { goal.covers(candidates.shares) }
}

proof fn covered_are_tested(goals: [Goal], shares: Splits) {
  require every goal in goals { goal.covers(shares) }
  claim every goal in goals {
    every blend: Blend {
      if shares.has(blend.shares) { not goal.model.sample.is_untested(blend) }
    }
  } by {
    // A model's tested ranges are those of its sample.
    covered_is_tested(goal, shares)
  }
}

// A row that keeps the holds, and that `predict` wouldn't mark, is one that the scope wants.
proof fn unmarked_rows_are_wanted(scope: Scope, study: Study, targets: Targets) {
  require scope.targeted == targets.keys()
  require every fit in scope.fits {
    fit.marks_by(study) and fit.model.tested.size == study.ingredients.size
  }

  claim every row: Blend {
    if row.shares.size == study.ingredients.size
        and is_wanted_row(row, study, targets, scope.holds) {
      scope.wants_row(row)
    }
  }
}

// The candidates are for the scaled-down batch. This lemma and the next two carry what's known of
// them over to the weights that are shown.
proof fn shown_are_allowed(candidates: Candidates, batch: Batch, study: Study, holds: Holds) {
  require candidates.grams.total == batch.scaled_down and candidates.limits == study.limits()
  require candidates.keep_holds(holds)
  claim every grams: List<Grams> {
    if candidates.grams.has(grams) { is_allowed_as_shown(grams, batch, study, holds) }
  } by {
    can_scale_up(batch, grams, study.limits())
    prove every at, each in grams {
      if holds.get(at) is some(share) { is_near(share, each * batch.step, batch.weight) }
    } by {
      is_near_alike(batch, each, holds.get(at) else 0)
    }
  }
}

proof fn wanted_weights_are_shown(
  candidates: Candidates,
  batch: Batch,
  study: Study,
  scope: Scope,
) {
  require candidates.grams.total == batch.scaled_down and candidates.limits == study.limits()
  require candidates.have_wanted_weights(scope)
  claim every shown: List<Grams> {
    if batch.allows(shown, study.limits()) and scope.wants_as_weighed(shown, batch.weight) {
      is_shown_candidate(shown, candidates, batch)
    }
  } by {
    can_scale_down(batch, shown, study.limits())
    prove every at, each in divided(shown, batch.step) {
      scope.wants_weight(at, each, batch.scaled_down)
    } by {
      is_wanted_alike(scope, batch, at, each)
    }
  }
}

proof fn wanted_rows_are_shown(candidates: Candidates, batch: Batch, study: Study, scope: Scope) {
  require candidates.grams.total == batch.scaled_down and candidates.limits == study.limits()
  require candidates.have_wanted_rows(scope)
  claim every shown: List<Grams> {
    every row: Blend {
      if batch.allows(shown, study.limits())
          and is_match(row.shares, shown, batch.weight)
          and scope.wants_row(row) {
        is_shown_candidate(shown, candidates, batch)
      }
    }
  } by {
    can_scale_down(batch, shown, study.limits())
    prove every at, each in divided(shown, batch.step) {
      is_near(row.shares[at], each, batch.scaled_down)
    }
  }
}
