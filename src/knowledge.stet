// What a set of tiles leaves unknown. It depends on their blends and not on their readings, so it
// also counts tiles that are yet to be fired.
import ./blend { Blend, Range, fraction, whole }
import ./least_squares { Triangle }
import ./stand_ins { StandIns }
import ./term { Term, all_terms }

// How much each term is taken to be known before any tile, as a fraction of one tile's worth. This
// lets a study start from nothing, and has it learn the ingredients first, and the trios last.
table prior_weight(degree: Int) -> F64 {
  0..=1 => 1e-12
  2     => 1e-6
  else  => 0.05
}

pub type Knowledge {
  ranges: List<Range>,
  stand_ins: StandIns,
  terms: List<Term>,
  information: Triangle,
  pub readonly tiles_of: Map<Blend, Size> = Map(),
}

// `ranges` has to cover every blend that will be added or asked about.
pub fn Knowledge.new(ranges: [Range], take stand_ins: StandIns) -> Knowledge {
  // With a constant, products of coded amounts span the same models as Scheffé's terms do.
  // The squares add nothing to that span, but without them the prior would take the curve of an
  // ingredient with a narrow range as known, and no tile would try the middle of that range.
  squares = List.filled_by(ranges.size, at => Term { ingredients: [at, at] })
  terms = all_terms(List.filled_by(ranges.size, at => at)) + squares + [Term { ingredients: [] }]
  var information = Triangle(terms.size)
  for at, term in terms {
    var row = List.filled(terms.size, 0.0)
    row[at] = prior_weight(term.degree()).sqrt()
    information.add_row(row)
  }

  Knowledge { ranges, stand_ins, terms, information }
}

// Puts each ingredient on a scale from -1 to 1, so that a colorant counts for as much as a flux.
fn Knowledge.coded(self, blend: Blend) -> List<F64> {
  shares = @stand_ins.shares_of(blend)
  List.filled_by(@ranges.size, at => {
    range = @ranges[at]
    if range.width() == 0 { return 0.0 }
    2 * (F64(shares[at] - range.low) / F64(whole)) / fraction(range.width()) - 1
  })
}

fn Knowledge.row(self, blend: Blend) -> List<F64> {
  amounts = @coded(blend)
  @terms.map(term => term.product(amounts))
}

pub fn Knowledge.add(edit self, blend: Blend) {
  @information.add_row(@row(blend))
  @tiles_of.get_or_insert(blend, 0) += 1
}

// The variance of a prediction here, as a multiple of one tile's. A tile fired where this is
// highest shrinks the coefficients' joint uncertainty the most, which is called D-optimal.
pub fn Knowledge.uncertainty(self, blend: Blend) -> F64 { @information.variance_at(@row(blend)) }

// About the square of the coded distance to the nearest tile, and 0 at a tile. Other tiles that are
// almost as near count too, because a search would stall on the creases of a true minimum.
pub fn Knowledge.gap(self, blend: Blend) -> F64 {
  if @tiles_of.has(blend) { return 0 }
  here = @coded(blend)
  var crowding = 0.0
  for other, _ in @tiles_of {
    var squares = 0.0
    for at, amount in @coded(other) { squares += (amount - here[at]).powi(2) }
    crowding += 1 / squares.powi(8)
  }

  crowding.pow(-1.0 / 8)
}

pub fn Knowledge.repeat_count(self) -> Int { @tiles_of.map((_, tiles) => tiles - 1).sum() }
