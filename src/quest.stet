// One request to `find`: its goals, its candidates, and the recipes that answer it.
import ./candidates { Candidates }
import ./planner { TileCount }
import ./ranking { likeliest }
import ./recipe { BatchWeight, Grams }
import ./section { Holds }
import ./shortlist { shortlist }
import ./study { Mistake, Response, Study }
import ./target { Goal, Target, goal_for }
import ./wording { Fit, Fits, amount, fit_each, refusal }

// With up to this many candidates, every one is tried.
const most_tried = 1_000_000

pub type Targets = Map<Response, Target>

pub type Quest {
  pub readonly fits: Fits,
  pub readonly targeted: List<Response>,
  pub readonly goals: List<Goal>,
  pub readonly candidates: Candidates,
  all: List<List<Grams>>?,  // It's none if there are too many candidates.
}

fn goals_for(fits: Fits, targets: Targets) -> List<Goal> {
  var goals = List<Goal>(), problems = List<Text>()
  for response, target in targets {
    fit = fits.fitted.first_where(each => each.response == response) else {
      problems += fits.problems.filter(problem => problem.starts_with(response.name))
      continue
    }

    goal = goal_for(target, fit.model) else {
      problems.push("{response} has no margins: its model has as many terms as tiles")
      continue
    }

    goals.push(goal)
  }

  if goals.size < targets.size { fail refusal(problems) }
  goals
}

pub fn Quest.new(study: Study, targets: Targets, holds: Holds, weight: BatchWeight) -> Quest {
  fits = fit_each(study, Response.all)
  goals = goals_for(fits, targets)
  targeted = targets.keys()
  candidates = Candidates(study, weight, holds, fits.fitted, targeted) catch e {
    fail Mistake { message: "there's no recipe for {weight} g: {e.message}" }
  }

  Quest { all: candidates.grams.all(most_tried), fits, targeted, goals, candidates }
}

pub fn Quest.is_exhaustive(self) -> Bool { @all is not none }

// Returns the recipes to list. If none is on target, its refusal says what's within reach.
pub fn Quest.recipes(self, count: TileCount) -> List<List<Grams>> {
  if @all is some(all) { return @best_of(all, count) }
  @best_of(shortlist(@candidates, @goals, count), count)
}

fn Quest.best_of(self, tried: [List<Grams>], count: TileCount) -> List<List<Grams>> {
  listed = likeliest(@candidates, @goals, tried, count)
  if not listed.is_empty() { return listed }

  var reaches = List<Text>()
  for at, goal in @goals { reaches.push("{@targeted[at]} {@reach(goal, tried)}") }
  fail Mistake {
    message: "no recipe for {@candidates.grams.total} g is on target: {reaches.join(", and ")}",
  }
}

fn Quest.reach(self, goal: Goal, tried: [List<Grams>]) -> Text {
  values = tried.map(grams => goal.model.predict(@candidates.blend_of(grams)).value)
  (some(least), some(greatest)) = (values.min(), values.max()) else panic("some were tried")
  "is predicted from {amount(goal.model, least)} to {amount(goal.model, greatest)}"
}
