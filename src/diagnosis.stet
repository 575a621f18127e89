// How far a fitted model can be trusted.
import ./distribution { Freedom, f_tail }
import ./model { Model, Variation }

pub data MisfitTest { misfit: Variation, scatter: Variation }

pub fn MisfitTest.ratio(self) -> F64 { @misfit.variance() / @scatter.variance() }

pub fn MisfitTest.chance(self) -> F64 { f_tail(@ratio(), @misfit.freedom, @scatter.freedom) }

pub fn MisfitTest.is_significant(self) -> Bool { @chance() < 0.05 }

pub type Comparison = tested(MisfitTest) | no_repeats | no_spare_blends

// The lack-of-fit test: do the blends' means miss the model by more than repeats miss each other?
pub fn compare_with_scatter(model: Model) -> Comparison {
  sample = model.sample
  repeats = Freedom.of(sample.tile_count() - sample.blend_count()) else return :no_repeats
  spare = Freedom.of(sample.blend_count() - model.choice.size) else return :no_spare_blends
  scatter = max(sample.scatter_squares(), sample.rounding_variance() * F64(repeats))
  :tested(MisfitTest {
    misfit: Variation { squares: model.evidence.misfit_squares(model.choice), freedom: spare },
    scatter: Variation { squares: scatter, freedom: repeats },
  })
}

pub type Verdict = within_scatter | within_last_digit | poor

pub fn verdict(model: Model, found: MisfitTest) -> Verdict {
  if not found.is_significant() { return :within_scatter }

  // Rounding first keeps a miss of exactly one unit from falling to either side by chance.
  units = (model.largest_miss() * 10.0.powi(model.sample.places())).round_to(6)
  if units < 1 { :within_last_digit } else { :poor }
}

// R squared, about the mean as a mixture model needs. It's none if the readings are all alike.
pub fn explained_fraction(model: Model) -> F64? {
  total = model.sample.total_squares()
  if total < model.sample.rounding_variance() { return none }
  1 - (model.evidence.misfit_squares(model.choice) + model.sample.scatter_squares()) / total
}

fn left_out(model: Model) -> List<Size> {
  List.filled_by(model.evidence.terms.size, at => Size(at)).filter(at => not model.choice.has(at))
}

// The blending terms that are missing because these tiles couldn't test them.
pub fn untested_terms(model: Model) -> List<Size> {
  left_out(model).filter(at => not model.evidence.can_test((copy model.choice) + [at]))
}

fn pairs_among(model: Model, terms: [Size]) -> List<Size> {
  terms.filter(at => model.evidence.terms[at].degree() == 2)
}

// Pairs that can each be tested alone may still cancel each other at every tile.
pub type PairCoverage = all_together | one_at_a_time | some_untested

pub fn pair_coverage(model: Model) -> PairCoverage {
  if not pairs_among(model, untested_terms(model)).is_empty() { return :some_untested }
  with_every_pair = (copy model.choice) + pairs_among(model, left_out(model))
  if model.evidence.can_measure(with_every_pair) { :all_together } else { :one_at_a_time }
}

// The terms that could replace a chosen blending term, and fit these blends just as well.
pub fn rivals(model: Model, chosen: Size) -> List<Size> {
  others = model.choice.filter(at => at != chosen)
  left_out(model).filter(at => {
    model.evidence.can_measure((copy others) + [at])
      and not model.evidence.can_measure((copy model.choice) + [at])
  })
}
