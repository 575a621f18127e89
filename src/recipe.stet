// Recipes in whole grams. Only this module can make or change one, so a search that goes through
// it can't leave the limits or lose a gram.
import ./blend { Blend, Range, Share, whole }

// A thousand tonnes is the most, so that a weight in millionths of a gram fits in an Int.
pub type BatchWeight = Int where 1 <= it <= 1_000_000_000

pub type Grams = Int where 0 <= it <= 1_000_000_000

// The rule from the spec, in exact arithmetic.
pub spec fn is_allowed(grams: [Grams], weight: Int, limits: [Range]) -> Bool {
  grams.size == limits.size and grams.sum() == weight and every at, range in limits {
    range.low * weight <= grams[at] * whole <= range.high * weight
  }
}

pub type Recipe {
  pub readonly weight: BatchWeight,
  pub readonly limits: List<Range>,
  pub readonly grams: List<Grams>,
}
  claim is_allowed(@grams, @weight, @limits)

pub spec fn Recipe.is_same_batch(self, other: Recipe) -> Bool {
  @weight == other.weight and @limits == other.limits
}

pub fn least_grams(range: Range, weight: BatchWeight) -> Grams {
  (range.low * weight).ceil_div(whole)
}

pub fn most_grams(range: Range, weight: BatchWeight) -> Grams { range.high * weight / whole }

pub type Impossible =
  | no_whole_grams(ingredient: Size)
  | too_heavy(least: Int)
  | too_light(most: Int)

// Returns some recipe that keeps the limits.
pub fn Recipe.new(weight: BatchWeight, limits: [Range]) -> Recipe {
  claim if succeeds { result.weight == weight and result.limits == limits }
  claim if fails {
    every grams: List<Grams> { not is_allowed(grams, weight, limits) }
  }

  least = limits.map(range => least_grams(range, weight))
  most = limits.map(range => most_grams(range, weight))
  for at in 0..limits.size {
    if least[at] > most[at] { fail Impossible.no_whole_grams(at) }
  }

  least_total: Int = least.sum()
  most_total: Int = most.sum()
  if least_total > weight { fail Impossible.too_heavy(least_total) }
  if most_total < weight { fail Impossible.too_light(most_total) }

  var grams = List<Grams>(), spare = weight - least_total
  for at in 0..limits.size {
    invariant grams.size == at and spare >= 0
    invariant every done, each in grams { least[done] <= each <= most[done] }
    invariant grams.sum() + spare + least[at..].sum() == weight
    invariant spare + least[at..].sum() <= most[at..].sum()

    extra = min(spare, most[at] - least[at])
    grams.push(least[at] + extra)
    spare -= extra
  }

  Recipe { weight, limits, grams }
}

pub fn recipe_of(grams: [Grams], weight: BatchWeight, limits: [Range]) -> Recipe {
  proved require is_allowed(grams, weight, limits)

  Recipe { weight, limits, grams }
}

// Replaces up to this many grams of one ingredient with another, as far as the limits allow.
pub fn Recipe.shift(edit self, from: Size, to: Size, wanted: Grams) {
  require from != to
  claim @is_same_batch(old self)

  available = @grams[from] - least_grams(@limits[from], @weight)
  room = most_grams(@limits[to], @weight) - @grams[to]
  moved = min(wanted, min(available, room))
  @grams[from] -= moved
  @grams[to] += moved
}

// The share is within a part per million of these grams.
pub spec fn is_near(share: Int, grams: Int, weight: Int) -> Bool {
  (share - 1) * weight < grams * whole < (share + 1) * weight
}

// What rounding takes from one share is carried to the next, so none of it is lost.
fn rounded(parts: [Grams], weight: BatchWeight, edit carry: Int) -> List<Share> {
  proved require 0 <= carry < weight and every grams in parts { grams <= weight }
  claim never panics
  claim 0 <= carry < weight and result.sum() * weight + carry == parts.sum() * whole + old carry
  claim result.size == parts.size
  claim every at, share in result { is_near(share, parts[at], weight) }

  var shares = List<Share>()
  for grams in parts {
    due = grams * whole + carry
    shares.push(due / weight)
    carry = due % weight
  }

  shares
}

// Returns the percentages, each within a part per million. It's the running total that's rounded,
// so that they still total 100%.
pub fn Recipe.blend(self) -> Blend {
  claim never panics
  claim result.shares.size == @grams.size
  claim every at, share in result.shares { is_near(share, @grams[at], @weight) }
  claim every at, share in result.shares { @limits[at].has(share) }

  var carry = 0
  shares = rounded(@grams, @weight, edit carry)

  // The carry is less than the weight and a multiple of it, so it's 0.
  prove (whole - shares.sum()) * @weight == carry
  Blend(shares) catch _ {
    panic("the grams total the weight, so nothing is carried at the end")
  }
}

fn is_free(range: Range, weight: BatchWeight) -> Bool {
  least_grams(range, weight) < most_grams(range, weight)
}

// An ingredient that's allowed just one weight is rounded before those that are free. After the
// last free one it needn't be, since the total before it is the same in every recipe.
fn Recipe.is_rounded_first(self, ingredient: Size) -> Bool {
  not is_free(@limits[ingredient], @weight)
    and @limits[ingredient..].any(range => is_free(range, @weight))
}

// Returns the percentages to write in the file, where an ingredient that the limits allow just one
// weight always has the same share. In `blend`, which plans are worked out on, that share can move
// with the carry from the ingredients before it.
pub fn Recipe.written_blend(self) -> Blend {
  claim never panics
  claim result.shares.size == @grams.size
  claim every at, share in result.shares { is_near(share, @grams[at], @weight) }
  claim every at, share in result.shares { @limits[at].has(share) }

  var first_grams = List<Grams>(), other_grams = List<Grams>()
  for at, grams in @grams {
    invariant first_grams.size == other_grams.size == at
    invariant first_grams.sum() + other_grams.sum() == @grams[..at].sum()
    invariant every done in 0..at {
      (first_grams[done] == @grams[done] and other_grams[done] == 0)
        or (first_grams[done] == 0 and other_grams[done] == @grams[done])
    }

    part = if @is_rounded_first(at) { grams } else { 0 }
    first_grams.push(part)
    other_grams.push(grams - part)
  }

  var carry = 0
  first = rounded(first_grams, @weight, edit carry)
  others = rounded(other_grams, @weight, edit carry)

  // Files may hold rows in `blend`'s rounding, so it's kept where it can be, for exact repeats.
  plain = @blend()
  if every at, share in first { not @is_rounded_first(at) or plain.shares[at] == share } {
    return plain
  }

  var shares = List<Share>()
  for at, share in first {
    invariant shares.size == at and shares.sum() == first[..at].sum() + others[..at].sum()
    invariant every done, each in shares { is_near(each, @grams[done], @weight) }

    prove share == 0 or others[at] == 0
    shares.push(share + others[at])
  }

  prove (whole - shares.sum()) * @weight == carry
  Blend(shares) catch _ {
    panic("the grams total the weight, so nothing is carried at the end")
  }
}
