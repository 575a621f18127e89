// What confines the recipes that `find` may list, apart from the limits.
import ./batch { Batch }
import ./blend { Blend, Range }
import ./fits { Fit }
import ./holds { Holds }
import ./recipe { Grams, is_near, is_within }
import ./study { Response }

pub data Scope {
  holds: Holds,
  fits: [Fit],
  targeted: List<Response>,  // Only their fits confine a recipe to their tested ranges.
}

// What's asked of one weight. It has to count as the held percentage. With no hold it's inside the
// tested ranges, or counts as one that's a single point.
pub spec fn Scope.wants_weight(self, at: Int, grams: Int, weight: Int) -> Bool {
  if @holds.get(at) is some(share) { return is_near(share, grams, weight) }
  (every fit in @fits {
    if @targeted.has(fit.response) {
      fit.model.tested.get(at) is some(range) and is_within(range, grams, weight)
    }
  })
    or any fit in @fits {
      @targeted.has(fit.response)
        and fit.model.tested.get(at) is some(range)
        and range.low == range.high
        and is_near(range.low, grams, weight)
    }
}

pub spec fn Scope.wants_as_weighed(self, grams: [Grams], weight: Int) -> Bool {
  every at, each in grams { @wants_weight(at, each, weight) }
}

// Each share of an ingredient from `low` to `high` keeps its hold, and is inside the tested ranges.
pub spec fn Scope.wants_shares(self, at: Int, low: Int, high: Int) -> Bool {
  (if @holds.get(at) is some(share) { low == share == high }) and every fit in @fits {
    if @targeted.has(fit.response) {
      fit.model.tested.get(at) is some(range) and range.low <= low and high <= range.high
    }
  }
}

pub spec fn Scope.wants_row(self, row: Blend) -> Bool {
  every at, share in row.shares { @wants_shares(at, share, share) }
}

// Scaling a weight along with its batch doesn't change whether it's wanted.
pub proof fn is_wanted_alike(scope: Scope, batch: Batch, at: Int, grams: Grams) {
  claim scope.wants_weight(at, grams * batch.step, batch.weight)
    == scope.wants_weight(at, grams, batch.scaled_down)

  prove every range: Range {
    is_within(range, grams * batch.step, batch.weight) == is_within(range, grams, batch.scaled_down)
  }
}
