// Recipes in whole grams. Only this module can make or change one, so a search that goes through
// it can't leave the limits or lose a gram.
import ./blend { Blend, Range, Share, whole }

// A thousand tonnes is the most, so that a weight in millionths of a gram fits in an Int.
pub type BatchWeight = Int where 1 <= it <= 1_000_000_000

pub type Grams = Int where 0 <= it <= 1_000_000_000

// The weights of one ingredient from `least` to `most`, including both. There may be none.
pub data Weights { least: Int, most: Int }

pub fn Weights.has(self, grams: Int) -> Bool { @least <= grams <= @most }

// The rule from the spec, in exact arithmetic.
pub spec fn is_allowed(grams: [Grams], weight: Int, limits: [Range]) -> Bool {
  grams.size == limits.size and grams.sum() == weight and every at, range in limits {
    range.low * weight <= grams[at] * whole <= range.high * weight
  }
}

pub type Recipe {
  pub readonly weight: BatchWeight,
  pub readonly limits: List<Range>,
  pub readonly grams: List<Grams>,
}
  claim is_allowed(@grams, @weight, @limits)

pub spec fn Recipe.is_same_batch(self, other: Recipe) -> Bool {
  @weight == other.weight and @limits == other.limits
}

pub spec fn is_within(range: Range, grams: Int, weight: Int) -> Bool {
  range.low * weight <= grams * whole <= range.high * weight
}

pub fn least_grams(range: Range, weight: BatchWeight) -> Grams {
  (range.low * weight).ceil_div(whole)
}

pub fn most_grams(range: Range, weight: BatchWeight) -> Grams { range.high * weight / whole }

pub type Impossible =
  | no_whole_grams(ingredient: Size)
  | too_heavy(least: Int)
  | too_light(most: Int)

// Returns some recipe that keeps the limits.
pub fn Recipe.new(weight: BatchWeight, limits: [Range]) -> Recipe {
  claim if succeeds { result.weight == weight and result.limits == limits }
  claim if fails {
    every grams: List<Grams> { not is_allowed(grams, weight, limits) }
  }

  least = limits.map(range => least_grams(range, weight))
  most = limits.map(range => most_grams(range, weight))
  for at in 0..limits.size {
    if least[at] > most[at] { fail Impossible.no_whole_grams(at) }
  }

  least_total: Int = least.sum()
  most_total: Int = most.sum()
  if least_total > weight { fail Impossible.too_heavy(least_total) }
  if most_total < weight { fail Impossible.too_light(most_total) }

  var grams = List<Grams>(), spare = weight - least_total
  for at in 0..limits.size {
    invariant grams.size == at and spare >= 0
    invariant every done, each in grams { least[done] <= each <= most[done] }
    invariant grams.sum() + spare + least[at..].sum() == weight
    invariant spare + least[at..].sum() <= most[at..].sum()

    extra = min(spare, most[at] - least[at])
    grams.push(least[at] + extra)
    spare -= extra
  }

  Recipe { weight, limits, grams }
}

pub fn recipe_of(grams: [Grams], weight: BatchWeight, limits: [Range]) -> Recipe {
  proved require is_allowed(grams, weight, limits)

  Recipe { weight, limits, grams }
}

// Replaces up to this many grams of one ingredient with another, as far as the limits allow.
pub fn Recipe.shift(edit self, from: Size, to: Size, wanted: Grams) {
  require from != to
  claim @is_same_batch(old self)

  available = @grams[from] - least_grams(@limits[from], @weight)
  room = most_grams(@limits[to], @weight) - @grams[to]
  moved = min(wanted, min(available, room))
  @grams[from] -= moved
  @grams[to] += moved
}

// The share is within a part per million of these grams.
pub spec fn is_near(share: Int, grams: Int, weight: Int) -> Bool {
  (share - 1) * weight < grams * whole < (share + 1) * weight
}
