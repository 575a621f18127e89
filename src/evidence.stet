// What one response's tiles can say about any choice of terms. A choice is a list of positions in
// `Evidence.terms`, which begins with the linear terms.
import ./blend { fraction }
import ./least_squares { Triangle }
import ./sample { Sample, mean }
import ./term { Term, all_terms, is_rising, is_scheffe }

// A term has to vary, apart from the other terms, by this much of what its ingredients' ranges
// allow. Otherwise two blends that differ only in how a third was rounded could carry a term.
const least_variation = 1e-3

pub type Evidence {
  pub readonly terms: List<Term>,
  pub readonly varying: List<Size>,  // the ingredients that have terms
  pub readonly blend_count: Size,
  pub readonly tile_count: Size,
  widths: List<F64>,   // of each ingredient's tested range
  by_blend: Triangle,  // Each blend counts once. It has a column for each term.
  by_tile: Triangle,   // Each blend counts once for each tile. The mean reading is an extra column.
  scatter_squares: F64,
  rounding_variance: F64,
}
  claim is_scheffe(@terms, @varying)

// A choice has every linear term, has no term twice, and has no more than there are blends. If it
// has a blending term, it leaves a tile to spare.
pub spec fn Evidence.is_choice(self, choice: [Size]) -> Bool {
  @varying.size <= choice.size <= @blend_count
    and (choice.size == @varying.size or choice.size < @tile_count)
    and is_rising(choice)
    and (every at in choice { at < @terms.size })
    and every at in 0..@varying.size { choice[at] == at }
}

pub fn Evidence.new(sample: Sample) -> Evidence {
  require sample.blend_count() > 0
  claim result.blend_count == sample.groups.size
  claim result.varying == sample.varying()

  varying = sample.varying()
  terms = all_terms(varying)
  var by_blend = Triangle(terms.size), by_tile = Triangle(terms.size + 1)
  for blend, readings in sample.groups {
    fractions = blend.fractions()
    row = terms.map(term => term.product(fractions))
    by_blend.add_row(row)
    weight = F64(readings.size).sqrt()
    by_tile.add_row((row + [mean(readings)]).map(cell => weight * cell))
  }

  Evidence {
    terms,
    varying,
    blend_count: sample.blend_count(),
    tile_count: sample.tile_count(),
    widths: List.filled_by(
      sample.ingredient_count,
      at => fraction(sample.tested_range(at).width()),
    ),
    by_blend,
    by_tile,
    scatter_squares: sample.scatter_squares(),
    rounding_variance: sample.rounding_variance(),
  }
}

pub fn Evidence.linear_terms(self) -> List<Size> { List.filled_by(@varying.size, at => at) }

// Whether the distinct blends tell these terms apart. Repeats and readings play no part in this.
pub fn Evidence.can_measure(self, choice: [Size]) -> Bool {
  claim if result { choice.size <= @blend_count }

  if choice.size > @blend_count { return false }
  triangle = @by_blend.select(choice)
  if not triangle.has_full_rank() { return false }

  // Beside blending terms, a linear coefficient describes a pure ingredient, which may be far from
  // every tile. It can be poorly known then without harming predictions, so it isn't judged.
  first_judged = if choice.size > @varying.size { @varying.size } else { 0 }
  for at in first_judged..choice.size {
    variation = 1 / triangle.coefficient_variance(at).sqrt()
    if variation < least_variation * @terms[choice[at]].product(@widths) { return false }
  }

  true
}

// Whether these terms can be measured with a tile to spare, without which there's no F test.
pub fn Evidence.can_test(self, choice: [Size]) -> Bool {
  choice.size < @tile_count and @can_measure(choice)
}

// The chosen terms' columns, followed by the readings.
pub fn Evidence.regression(self, choice: [Size]) -> Triangle {
  @by_tile.select(choice + [@terms.size])
}

// The sum of squares of the blends' means about the fit.
pub fn Evidence.misfit_squares(self, choice: [Size]) -> F64 {
  @regression(choice).residual_squares()
}

// The sum of squares of the readings about the fit, or what rounding alone would give, if more.
pub fn Evidence.noise_squares(self, choice: [Size]) -> F64 {
  from_rounding = @rounding_variance * F64(@tile_count - choice.size)
  max(@misfit_squares(choice) + @scatter_squares, from_rounding)
}
