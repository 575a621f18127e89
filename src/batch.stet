// A batch, and the step of the scale that weighs it. A recipe in steps of 50 g has the percentages
// of one in whole grams that's 50 times lighter. So recipes are chosen for the batch scaled down by
// its step, and their weights are scaled up again wherever they're shown.
import ./blend { Range }
import ./recipe { BatchWeight, Grams, is_allowed, is_near }
import ./study { Mistake }

pub type Step = Int where 1 <= it <= 1_000_000_000

pub type Batch {
  pub readonly weight: BatchWeight,
  pub readonly step: Step,
  pub readonly scaled_down: BatchWeight,
}
  claim @scaled_down * @step == @weight

pub spec fn is_in_steps(grams: [Grams], step: Step) -> Bool {
  every each in grams { each % step == 0 }
}

pub spec fn divided(grams: [Grams], step: Step) -> [Grams] { grams.map(each => each / step) }

proof fn sum_in_steps(grams: [Grams], step: Step) {
  require is_in_steps(grams, step)
  claim grams.sum() == divided(grams, step).sum() * step

  sum_scaled(grams, step, each => each / step, each => each)
}

pub fn Batch.new(weight: BatchWeight, step: Step = 1) -> Batch {
  claim if succeeds { result.weight == weight and result.step == step }
  claim if fails {
    every grams: List<Grams> { not (is_in_steps(grams, step) and grams.sum() == weight) }
  }

  prove every grams: List<Grams> {
    if is_in_steps(grams, step) { grams.sum() % step == 0 }
  } by {
    sum_in_steps(grams, step)
  }

  if weight % step != 0 {
    fail Mistake {
      message: "there's no recipe for {weight} g: it isn't a multiple of the step, {step} g",
    }
  }

  Batch { weight, step, scaled_down: weight / step }
}

// The rule from the spec, for the weights that are shown.
pub spec fn Batch.allows(self, grams: [Grams], limits: [Range]) -> Bool {
  is_allowed(grams, @weight, limits) and is_in_steps(grams, @step)
}

pub spec fn Batch.is_shown_as(self, scaled_down: [Grams], shown: [Grams]) -> Bool {
  shown.size == scaled_down.size and every at, each in shown { each == scaled_down[at] * @step }
}

pub fn Batch.scaled_up(self, grams: Int) -> Int { grams * @step }

// What a refusal says that weights are counted in.
pub fn Batch.units(self) -> Str {
  if @step == 1 { "grams" } else { "steps" }
}

// How a table's first line begins.
pub fn Batch.title(self) -> Text {
  "Grams for a batch of {@weight} g" + if @step == 1 { "" } else { ", in steps of {@step} g" }
}

pub Batch is Shown {
  fn text(self) -> Text {
    if @step == 1 { "{@weight} g" } else { "{@weight} g in steps of {@step} g" }
  }
}

// Scaling a recipe changes none of its percentages, so it keeps just the same limits.
proof fn keeps_same_limits(batch: Batch, grams: [Grams], shown: [Grams], limits: [Range]) {
  require batch.is_shown_as(grams, shown)
  claim batch.allows(shown, limits) == is_allowed(grams, batch.scaled_down, limits)

  prove divided(shown, batch.step) == grams

  sum_in_steps(shown, batch.step)
  prove (shown.sum() == batch.weight) == (grams.sum() == batch.scaled_down)
}

// Each recipe for the scaled-down batch stands for one in steps.
pub proof fn can_scale_up(batch: Batch, grams: [Grams], limits: [Range]) {
  require is_allowed(grams, batch.scaled_down, limits) and grams.size <= Size.max_items()
  claim any shown: List<Grams> {
    batch.is_shown_as(grams, shown) and batch.allows(shown, limits)
  }

  shown = grams.map(each => Grams(each * batch.step))
  keeps_same_limits(batch, grams, shown, limits)
}

// No recipe in steps is lost by choosing among those for the scaled-down batch.
pub proof fn can_scale_down(batch: Batch, shown: [Grams], limits: [Range]) {
  require batch.allows(shown, limits)
  claim batch.is_shown_as(divided(shown, batch.step), shown)
  claim is_allowed(divided(shown, batch.step), batch.scaled_down, limits)

  keeps_same_limits(batch, divided(shown, batch.step), shown, limits)
}

pub proof fn is_near_alike(batch: Batch, grams: Grams, share: Int) {
  claim is_near(share, grams * batch.step, batch.weight) == is_near(share, grams, batch.scaled_down)
}
