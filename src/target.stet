// What the user wants of a response, and how a blend's prediction measures up to it.
import ./blend { Blend }
import ./distribution { Freedom, critical_t, t_below }
import ./model { Model, Prediction }
import ./splits { Splits }
import ./study { Reading, read_number }
import ./wording { amount_places }

// The readings from `low` to `high`, including both. An end that's none is open.
pub data Target { low: Reading?, high: Reading? }

pub Target is Shown {
  fn text(self) -> Text {
    "{@low.map(low => "{low}") else ""}..{@high.map(high => "{high}") else ""}"
  }
}

pub Target is FromText {
  misfit = "has to be LOW..HIGH, LOW.. or ..HIGH, with LOW below HIGH"

  fn read(text: Str) -> Target? {
    // A number can begin or end with a point, so 0...5 could be cut in two places.
    var targets = List<Target>()
    for at in 0..text.size {
      if not text.bytes[at..].starts_with("..") { continue }
      if with_ends(text[..at], text[at + 2..]) is some(target) { targets.push(target) }
    }

    [target] = targets else return none
    if target.low is some(low) and target.high is some(high) and low >= high { return none }
    target
  }
}

fn with_ends(low: Str, high: Str) -> Target? {
  if low.is_blank() and high.is_blank() { return none }
  Target {
    low: if low.is_blank() { none } else { try read_number(low) },
    high: if high.is_blank() { none } else { try read_number(high) },
  }
}

pub fn Target.has(self, value: F64) -> Bool {
  (@low is not some(low) or low <= value) and (@high is not some(high) or value <= high)
}

// A target, with the model of its response.
pub type Goal {
  pub readonly target: Target,
  pub readonly model: Model,
  places: Int,  // of a printed prediction
  freedom: Freedom,
  margin_t: F64,  // Student's t at the end of a margin
}
  claim @places == amount_places(@model)

// Returns none if the model has no margins.
pub fn goal_for(target: Target, take model: Model) -> Goal? {
  claim (result is none) == ((old model).noise is none)
  claim if result is some(goal) {
    identical(goal.target, target) and identical(goal.model, old model)
  }

  freedom = try model.noise?.freedom
  Goal { target, places: amount_places(model), freedom, margin_t: critical_t(0.05, freedom), model }
}

// Every one of these blends is inside the tested ranges.
pub spec fn Goal.covers(self, shares: Splits) -> Bool {
  @model.tested.size == shares.least.size and every at, range in @model.tested {
    range.low <= shares.least[at] and shares.most[at] <= range.high
  }
}

pub spec fn Goal.is_tested(self, blend: Blend) -> Bool {
  blend.shares.size == @model.tested.size
    and every at, range in @model.tested { range.has(blend.shares[at]) }
}

pub proof fn covered_is_tested(goal: Goal, shares: Splits) {
  require goal.covers(shares)
  claim every blend: Blend {
    if shares.has(blend.shares) { not goal.model.sample.is_untested(blend) }
  }
}

pub fn Goal.predict(self, blend: Blend) -> Prediction {
  proved require @is_tested(blend)
  claim not @model.sample.is_untested(blend) and not @model.sample.changes_fixed(blend)
  claim identical(result, @model.predict(blend))

  @model.predict(blend)
}

// Whether the prediction meets the target, once it's rounded as it's printed.
pub fn Goal.is_met(self, prediction: Prediction) -> Bool {
  spec printed = prediction.value.round_to(amount_places(@model))
  claim result
    == ((@target.low is not some(low) or low <= printed)
      and (@target.high is not some(high) or printed <= high))

  @target.has(prediction.value.round_to(@places))
}

// Returns how far an end of the target is above the prediction, in units of t.
fn Goal.t_of(self, end: F64, prediction: Prediction) -> F64 {
  margin = prediction.margin else panic("a goal's model has margins")
  (end - prediction.value) / margin * @margin_t
}

// Returns the chance that one new tile meets the target.
pub fn Goal.chance(self, prediction: Prediction) -> F64 {
  below_high = @target.high.map(high => t_below(@t_of(high, prediction), @freedom)) else 1.0
  below_low = @target.low.map(low => t_below(@t_of(low, prediction), @freedom)) else 0.0
  below_high - below_low
}

// Returns how far the prediction is outside the target, in units of t.
pub fn Goal.miss(self, prediction: Prediction) -> F64 {
  under = @target.low.map(low => @t_of(low, prediction)) else 0.0
  over = @target.high.map(high => -@t_of(high, prediction)) else 0.0
  max(max(under, over), 0.0)
}
