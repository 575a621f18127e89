// A study's models, one for each response that can be fitted, and the reasons to doubt them.
import ./blend { Blend }
import ./diagnosis { compare_with_scatter, pair_coverage, rivals, verdict }
import ./model { Model, Unfit }
import ./sample { Sample }
import ./study { Response, Study }
import ./wording { refusal }

table explain(reason: Unfit) -> Str {
  :no_readings    => "no tile has a reading"
  :too_few_blends => "there are fewer distinct blends than ingredients"
  :too_alike      => "an ingredient varies only in step with others"
}

pub data Fit { response: Response, model: Model }

// For this response, the model and the study agree on which blends are untested, and on which of
// them change a fixed ingredient.
pub spec fn Fit.marks_by(self, study: Study) -> Bool {
  every blend: Blend {
    @model.sample.is_untested(blend) == study.is_untested(@response, blend)
      and @model.sample.changes_fixed(blend) == study.changes_fixed(@response, blend)
  }
}

pub data Unfitted { response: Response, reason: Unfit }

pub Unfitted is Shown {
  fn text(self) -> Text { "{@response} can't be fitted: {explain(@reason)}" }
}

pub data Fits { fitted: List<Fit>, unfitted: List<Unfitted> }

// Returns a line about each response that couldn't be fitted.
pub fn Fits.problems(self) -> List<Text> { @unfitted.map(each => "{each}") }

// Fails only if there's no model at all, since some studies measure just one response.
pub fn fit_each(study: Study, responses: [Response]) -> Fits {
  // Each model is fitted to its own response's readings, and none that can be fitted is left out.
  claim if succeeds {
    result.fitted.size > 0 and every fit in result.fitted {
      responses.has(fit.response) and identical(fit.model.sample, Sample(study, fit.response))
    }
  }

  claim if succeeds {
    every fit in result.fitted {
      fit.marks_by(study) and fit.model.tested.size == study.ingredients.size
    }
  }

  claim every response in responses {
    if Model(Sample(study, response)) succeeds {
      succeeds and any fit in result.fitted { fit.response == response }
    }
  }

  var fitted = List<Fit>(), unfitted = List<Unfitted>()
  for response in responses {
    model = Model(Sample(study, response)) catch reason {
      unfitted.push(Unfitted { response, reason })
      continue
    }

    fitted.push(Fit { response, model })
  }

  fits = Fits { fitted, unfitted }
  if fits.fitted.is_empty() { fail refusal(fits.problems()) }
  fits
}

// The reasons to doubt a model's predictions even inside the tested ranges, a line for each.
pub fn cautions(fit: Fit) -> Text {
  var text = ""
  if compare_with_scatter(fit.model) is :tested(found) and verdict(fit.model, found) is :poor {
    text += "Caution: the {fit.response} model misses its tiles by more than their scatter.\n"
  }

  // Few studies can test every trio, so a warning about those would soon be ignored.
  if pair_coverage(fit.model) is not :all_together {
    text += "Caution: the {fit.response} model assumes no blending where the tiles can't test it.\n"
  }

  if fit.model.blending_terms().any(chosen => not rivals(fit.model, chosen).is_empty()) {
    text += "Caution: the {fit.response} model has a blending term that could just as well be "
    text += "another.\n"
  }

  text
}
