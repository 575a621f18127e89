// A Scheffé polynomial that's been fitted to one response, and its predictions.
import math
import ./blend { Blend, Range, Share }
import ./distribution { Freedom, critical_t }
import ./evidence { Evidence }
import ./least_squares { Triangle }
import ./sample { Sample, mean }
import ./selection { choose_terms, is_missed, is_supported }
import ./term { Term, is_scheffe }

// A sum of squares, with its degrees of freedom.
pub data Variation { squares: F64, freedom: Freedom }

pub fn Variation.variance(self) -> F64 { @squares / F64(@freedom) }

pub type Model {
  pub readonly sample: Sample,
  pub readonly evidence: Evidence,
  pub readonly choice: List<Size>,       // positions in evidence.terms
  pub readonly coefficients: List<F64>,  // one for each chosen term
  pub readonly noise: Variation?,        // It's none if the terms have used up every tile.
  pub readonly tested: List<Range>,      // one for each ingredient
  design: Triangle,
  margin_scale: F64?,  // the 95% margin of something that's as uncertain as one tile
}
  claim @choice.size <= @sample.groups.size
  claim @evidence.is_choice(@choice)
    and every at in @evidence.varying { at < @sample.ingredient_count }
  claim every at in 0..@sample.ingredient_count {
    @evidence.varying.has(at) == not @sample.is_fixed(at)
  }
  // Each tested range runs from the least that was fired to the most.
  claim @tested.size == @sample.ingredient_count
  claim every at, range in @tested {
    (every fired, _ in @sample.groups { range.low <= fired.share(at) <= range.high })
      and (any fired, _ in @sample.groups { fired.share(at) == range.low })
      and (any fired, _ in @sample.groups { fired.share(at) == range.high })
  }

pub type Unfit = no_readings | too_few_blends | too_alike

pub fn Model.new(take sample: Sample) -> Model {
  // It's refused only for the reason that it gives.
  claim if (old sample).groups.size == 0 {
    fails Unfit.no_readings
  } else if (old sample).groups.size < max((old sample).varying().size, 2) {
    fails Unfit.too_few_blends
  } else if Evidence(old sample).can_measure(Evidence(old sample).linear_terms()) {
    succeeds
  } else {
    fails Unfit.too_alike
  }

  claim if succeeds { identical(result.sample, old sample) }
  claim if succeeds {
    result.tested.size == (old sample).ingredient_count
      and every at, range in result.tested { range == (old sample).tested_range(at) }
  }

  // It has the blending terms that this sample supports.
  claim if succeeds { identical(result.evidence, Evidence(old sample)) }
  claim if succeeds {
    every place in result.evidence.varying.size..result.choice.size {
      is_supported(result.evidence, result.choice, place)
    }
  }

  claim if succeeds {
    every term in 0..result.evidence.terms.size {
      not is_missed(result.evidence, result.choice, term)
    }
  }

  if sample.blend_count() == 0 { fail Unfit.no_readings }
  evidence = Evidence(sample)

  // Nothing varies in a single blend, so it would have no terms at all.
  if sample.blend_count() < max(evidence.varying.size, 2) { fail Unfit.too_few_blends }
  choice = choose_terms(evidence) else fail Unfit.too_alike
  noise = Freedom.of(evidence.tile_count - choice.size).map(freedom => {
    Variation { squares: evidence.noise_squares(choice), freedom }
  })

  regression = evidence.regression(choice)
  Model {
    coefficients: regression.coefficients(),
    design: regression.select(List.filled_by(choice.size, at => at)),
    margin_scale: noise.map(each => critical_t(0.05, each.freedom) * each.variance().sqrt()),
    tested: List.filled_by(sample.ingredient_count, at => sample.tested_range(at)),
    noise,
    choice,
    evidence,
    sample,
  }
}

pub fn Model.terms(self) -> List<Term> {
  claim is_scheffe(result, @evidence.varying)
  claim every term in result {
    every at in term.ingredients { not @sample.is_fixed(at) }
  }

  claim result.size <= @sample.groups.size

  @choice.map(at => @evidence.terms[at])
}

// The chosen pairs and trios, as positions in `evidence.terms`.
pub fn Model.blending_terms(self) -> [Size] { @choice[@evidence.varying.size..] }

// Returns the share that every tile had of an ingredient, or none if it varied.
pub fn Model.fixed_share(self, ingredient: Size) -> Share? {
  range = @tested[ingredient]
  if range.width() == 0 { range.low } else { none }
}

// Half the width of a coefficient's 95% confidence interval.
pub fn Model.coefficient_margin(self, at: Size) -> F64? {
  @margin_scale.map(scale => scale * @design.coefficient_variance(at).sqrt())
}

// The value of each chosen term in this blend.
fn Model.row(self, blend: Blend) -> List<F64> {
  fractions = blend.fractions()
  @choice.map(at => @evidence.terms[at].product(fractions))
}

// Returns the most by which the model misses any blend's mean reading.
pub fn Model.largest_miss(self) -> F64 {
  var largest = 0.0
  for blend, readings in @sample.groups {
    largest = max(largest, (math.dot(@row(blend), @coefficients) - mean(readings)).abs())
  }

  largest
}

fn Model.margin_at(self, row: [F64]) -> F64? {
  @margin_scale.map(scale => scale * (1 + @design.variance_at(copy row)).sqrt())
}

pub fn Model.widest_tile_margin(self) -> F64? {
  @sample.groups.filter_map((blend, _) => @margin_at(@row(blend))).max()
}

pub data Prediction {
  value: F64,
  margin: F64?,      // half the width of the 95% interval for one new tile
  is_outside: Bool,  // of the tested ranges
}

// The tiles say nothing about another amount of a fixed ingredient.
pub fn Model.can_predict(self, blend: Blend) -> Bool {
  require blend.shares.size == @tested.size
  claim result == not @sample.changes_fixed(blend)
  claim result or @sample.is_untested(blend)

  @outside_ingredients(blend).all(at => @fixed_share(at) is none)
}

pub fn Model.predict(self, blend: Blend) -> Prediction {
  require blend.shares.size == @tested.size
  proved require not @sample.changes_fixed(blend)
  claim result.is_outside == any at, range in @tested { not range.has(blend.shares[at]) }
  claim result.is_outside == @sample.is_untested(blend)

  row = @row(blend)
  Prediction {
    value: math.dot(row, @coefficients),
    margin: @margin_at(row),
    is_outside: not @outside_ingredients(blend).is_empty(),
  }
}

// Returns the ingredients of which this blend has more or less than any tested one.
pub fn Model.outside_ingredients(self, blend: Blend) -> List<Size> {
  claim every at, range in @tested { result.has(at) == not range.has(blend.shares[at]) }
  claim every at in result { at < @tested.size }

  var outside = List<Size>()
  for at, range in @tested {
    if not range.has(blend.shares[at]) { outside.push(at) }
  }

  outside
}
