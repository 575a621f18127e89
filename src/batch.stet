// A batch, and the step of the scale that weighs it. A recipe in steps of 50 g has the percentages
// of one in whole grams that's 50 times lighter. So recipes are chosen for the batch scaled down by
// its step, and their weights are scaled up again wherever they're shown.
import ./blend { Range }
import ./recipe { BatchWeight, Grams, is_allowed }
import ./study { Mistake }

pub type Step = Int where 1 <= it <= 1_000_000_000

pub type Batch {
  pub readonly weight: BatchWeight,
  pub readonly step: Step,
  pub readonly scaled_down: BatchWeight,
}
  claim @scaled_down * @step == @weight

pub spec fn is_in_steps(grams: [Grams], step: Step) -> Bool {
  every each in grams { each % step == 0 }
}

pub fn Batch.new(weight: BatchWeight, step: Step = 1) -> Batch {
  claim if succeeds { result.weight == weight and result.step == step }
  claim if fails {
    every grams: List<Grams> { not (is_in_steps(grams, step) and grams.sum() == weight) }
  }

  if weight % step != 0 {
    fail Mistake {
      message: "there's no recipe for {weight} g: it isn't a multiple of the step, {step} g",
    }
  }

  Batch { weight, step, scaled_down: weight / step }
}

// The rule from the spec, for the weights that are shown.
pub spec fn Batch.allows(self, grams: [Grams], limits: [Range]) -> Bool {
  is_allowed(grams, @weight, limits) and is_in_steps(grams, @step)
}

pub spec fn Batch.is_shown_as(self, scaled_down: [Grams], shown: [Grams]) -> Bool {
  shown.size == scaled_down.size and every at, each in shown { each == scaled_down[at] * @step }
}

pub fn Batch.scaled_up(self, grams: Int) -> Int { grams * @step }

// What a refusal says that weights are counted in.
pub fn Batch.units(self) -> Str {
  if @step == 1 { "grams" } else { "steps" }
}

// How a table's first line begins.
pub fn Batch.title(self) -> Text {
  "Grams for a batch of {@weight} g" + if @step == 1 { "" } else { ", in steps of {@step} g" }
}

pub Batch is Shown {
  fn text(self) -> Text {
    if @step == 1 { "{@weight} g" } else { "{@weight} g in steps of {@step} g" }
  }
}
