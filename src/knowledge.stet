// What a set of tiles leaves unknown. It depends on their blends and not on their readings, so it
// also counts tiles that are yet to be fired.
import ./blend { Blend, Range, fraction }
import ./least_squares { Triangle }
import ./term { Term, all_terms }

// How much each term is taken to be known before any tile, as a fraction of one tile's worth. This
// lets a study start from nothing, and has it learn the ingredients first, and the trios last.
table prior_weight(degree: Int) -> F64 {
  0..=1 => 1e-8
  2     => 1e-3
  else  => 0.05
}

pub type Knowledge {
  ranges: List<Range>,
  terms: List<Term>,
  information: Triangle,
  pub readonly tiles_of: Map<Blend, Size> = Map(),
}

// `ranges` has to cover every blend that will be added or asked about.
pub fn Knowledge.new(ranges: [Range]) -> Knowledge {
  // With a constant, products of coded amounts span the same models as Scheffé's terms do.
  terms = all_terms(ranges.size) + [Term { ingredients: [] }]
  var information = Triangle(terms.size)
  for at, term in terms {
    var row = List.filled(terms.size, 0.0)
    row[at] = prior_weight(term.degree()).sqrt()
    information.add_row(row)
  }

  Knowledge { ranges, terms, information }
}

// Puts each ingredient on a scale from -1 to 1, so that a colorant counts for as much as a flux.
fn Knowledge.coded(self, blend: Blend) -> List<F64> {
  List.filled_by(@ranges.size, at => {
    range = @ranges[at]
    if range.width() == 0 { return 0.0 }
    2 * fraction(blend.shares[at] - range.low) / fraction(range.width()) - 1
  })
}

fn Knowledge.row(self, blend: Blend) -> List<F64> {
  amounts = @coded(blend)
  @terms.map(term => term.product(amounts))
}

pub fn Knowledge.add(edit self, blend: Blend) {
  @information.add_row(@row(blend))
  @tiles_of.get_or_insert(blend, 0) += 1
}

// The variance of a prediction here, as a multiple of one tile's. A tile fired where this is
// highest shrinks the coefficients' joint uncertainty the most, which is called D-optimal.
pub fn Knowledge.uncertainty(self, blend: Blend) -> F64 { @information.variance_at(@row(blend)) }

// The square of the coded distance to the nearest tile.
pub fn Knowledge.gap(self, blend: Blend) -> F64 {
  here = @coded(blend)
  var nearest = F64.infinity()
  for other, _ in @tiles_of {
    var squares = 0.0
    for at, amount in @coded(other) { squares += (amount - here[at]).powi(2) }
    nearest = min(nearest, squares)
  }

  nearest
}

pub fn Knowledge.repeat_count(self) -> Int { @tiles_of.map((_, tiles) => tiles - 1).sum() }
