// Recipes in whole grams. Only this module can make or change one, so a search that goes through
// it can't leave the limits or lose a gram.
import ./blend { Range, whole }
import ./splits { Splits }

// A thousand tonnes is the most, so that a weight in millionths of a gram fits in an Int.
pub type BatchWeight = Int where 1 <= it <= 1_000_000_000

pub type Grams = Int where 0 <= it <= 1_000_000_000

// How many recipes `next` or `find` is asked for.
pub type RecipeCount = Int where it >= 1

// The weights of one ingredient from `least` to `most`, including both. There may be none.
pub data Weights { least: Int, most: Int }

pub fn Weights.has(self, grams: Int) -> Bool { @least <= grams <= @most }

pub fn Weights.is_one_weight(self) -> Bool { @least == @most }

// The rule from the spec, in exact arithmetic.
pub spec fn is_allowed(grams: [Grams], weight: Int, limits: [Range]) -> Bool {
  grams.size == limits.size and grams.sum() == weight and every at, range in limits {
    range.low * weight <= grams[at] * whole <= range.high * weight
  }
}

pub type Recipe {
  pub readonly weight: BatchWeight,
  pub readonly limits: List<Range>,
  pub readonly grams: List<Grams>,
}
  claim is_allowed(@grams, @weight, @limits)

pub spec fn Recipe.is_same_batch(self, other: Recipe) -> Bool {
  @weight == other.weight and @limits == other.limits
}

pub spec fn is_within(range: Range, grams: Int, weight: Int) -> Bool {
  range.low * weight <= grams * whole <= range.high * weight
}

pub fn least_grams(range: Range, weight: BatchWeight) -> Grams {
  (range.low * weight).ceil_div(whole)
}

pub fn most_grams(range: Range, weight: BatchWeight) -> Grams { range.high * weight / whole }

// Returns the ways to weigh out a batch within its limits.
fn splits_within(weight: BatchWeight, limits: [Range]) -> Splits {
  least = limits.map(range => least_grams(range, weight))
  most = limits.map(range => most_grams(range, weight))
  Splits(weight, least, most)
}

// Returns the recipe with as much of the first ingredients as the limits allow.
pub fn Recipe.new(weight: BatchWeight, limits: [Range]) -> Recipe {
  claim if succeeds { result.weight == weight and result.limits == limits }
  claim if fails {
    every grams: List<Grams> { not is_allowed(grams, weight, limits) }
  }

  grams = splits_within(weight, limits).nearest(List.filled(limits.size, weight))
  Recipe { weight, limits, grams }
}

pub fn recipe_of(grams: [Grams], weight: BatchWeight, limits: [Range]) -> Recipe {
  proved require is_allowed(grams, weight, limits)

  Recipe { weight, limits, grams }
}

// Returns the weights that an ingredient has among all the recipes for this batch. They allow for
// the others' limits as well as its own.
pub fn Recipe.reach(self, ingredient: Size) -> Weights {
  splits = splits_within(@weight, @limits) catch _ { panic("this recipe is one") }
  (least, most) = splits.range_of(ingredient)
  Weights { least, most }
}

// Replaces up to this many grams of one ingredient with another, as far as the limits allow.
pub fn Recipe.shift(edit self, from: Size, to: Size, wanted: Grams) {
  require from != to
  claim @is_same_batch(old self)

  available = @grams[from] - least_grams(@limits[from], @weight)
  room = most_grams(@limits[to], @weight) - @grams[to]
  moved = min(wanted, min(available, room))
  @grams[from] -= moved
  @grams[to] += moved
}

// Returns this recipe with another weight of one ingredient, or the nearest within its reach. The
// others make up the difference, the first ones first.
pub fn Recipe.with_grams(self, ingredient: Size, wanted: Grams) -> Recipe {
  var recipe = copy self
  for other in 0..@grams.size {
    if other == ingredient { continue }
    missing = wanted - recipe.grams[ingredient]
    (from, to) = if missing > 0 { (other, ingredient) } else { (ingredient, other) }
    recipe.shift(from, to, missing.abs())
  }

  recipe
}

// The share is within a part per million of these grams.
pub spec fn is_near(share: Int, grams: Int, weight: Int) -> Bool {
  (share - 1) * weight < grams * whole < (share + 1) * weight
}
