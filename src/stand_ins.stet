// One weight is rounded up in some rows and down in others. A plan stretches each ingredient's
// range over the same scale, so in a narrow range that would look like something to measure. There,
// one share stands in for both.
import ./blend { Blend, Range, whole }
import ./recipe { Recipe, Weights }
import ./rounding { plain_rounding }

pub type StandIns {
  shares: Map<(Size, Int), Int>,  // by ingredient and rounded share
  filler: Size,                   // the ingredient that keeps the total at 100%
}

// Whether rounding can move a prediction's uncertainty by a percent or two, in an ingredient whose
// weights span this many grams.
fn is_narrow(span: Int, weight: Int) -> Bool {
  // Two weights can't show a curve, but a third share would seem to, unless they're 3% apart.
  if span <= 1 { return 100 * span < 3 * weight }

  // Otherwise it takes a range under 0.1%. In a larger batch, a share doesn't tell its weight.
  1000 * span < weight and 2 * weight <= whole
}

// `ranges` covers the batch's recipes and the tiles.
pub fn StandIns.new(any_recipe: Recipe, ranges: [Range]) -> StandIns {
  weight = any_recipe.weight
  var shares = Map<(Size, Int), Int>(), room = List<(Int, Int)>()
  for at, range in ranges {
    Weights { least, most } = any_recipe.reach(at)
    room.push((most - least, range.width()))
    if not is_narrow(most - least, weight) { continue }

    // An ingredient that's always rounded the same way, as the first and the last are, stays so.
    ends = [any_recipe.with_grams(at, least), any_recipe.with_grams(at, most)]
    is_up = ends.any(end => plain_rounding(end).shares[at] * weight > end.grams[at] * whole)
    for grams in least..=most {
      (down, up) = (grams * whole / weight, (grams * whole).ceil_div(weight))
      for share in [down, up] {
        shares[(at, share)] = if is_up { up } else { down }
      }
    }
  }

  StandIns { shares, filler: room.find_max_by(each => each) else panic("there are ingredients") }
}

// Returns the shares to plan by. The filler's can be a little below 0.
pub fn StandIns.shares_of(self, blend: Blend) -> List<Int> {
  var shares = List.filled_by(blend.shares.size, at => {
    @shares.get((at, blend.shares[at])) else Int(blend.shares[at])
  })

  shares[@filler] += whole - shares.sum()
  shares
}
