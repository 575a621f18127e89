// Rounds a recipe's grams to percentages, going by the recipe alone. What's written in the file
// depends on the tiles too, and writing.stet decides that.
import ./blend { Blend, Range, Share, whole }
import ./matching { is_match }
import ./recipe { BatchWeight, Grams, Recipe, is_near, least_grams, most_grams }

// What rounding takes from one share is carried to the next, so none of it is lost.
fn rounded(parts: [Grams], weight: BatchWeight, edit carry: Int) -> List<Share> {
  proved require 0 <= carry < weight and every grams in parts { grams <= weight }
  claim never panics
  claim 0 <= carry < weight and result.sum() * weight + carry == parts.sum() * whole + old carry
  claim result.size == parts.size
  claim every at, share in result { is_near(share, parts[at], weight) }

  var shares = List<Share>()
  for grams in parts {
    due = grams * whole + carry
    shares.push(due / weight)
    carry = due % weight
  }

  shares
}

// Rounds in the order of the columns. Plans are worked out on these percentages.
pub fn plain_rounding(recipe: Recipe) -> Blend {
  claim never panics
  claim is_match(result.shares, recipe.grams, recipe.weight)
  claim every at, share in result.shares { recipe.limits[at].has(share) }

  var carry = 0
  shares = rounded(recipe.grams, recipe.weight, edit carry)

  // The carry is less than the weight and a multiple of it, so it's 0.
  prove (whole - shares.sum()) * recipe.weight == carry
  Blend(shares) catch _ {
    panic("the grams total the weight, so nothing is carried at the end")
  }
}

// Returns the rounding that `next` and `find` start from. An ingredient whose limits allow just one
// weight has the same share in it for every recipe, where the plain rounding would let that share
// move with the carry from the ingredients before it.
pub fn usual_rounding(recipe: Recipe) -> Blend {
  claim never panics
  claim is_match(result.shares, recipe.grams, recipe.weight)
  claim every at, share in result.shares { recipe.limits[at].has(share) }

  first_grams: List<Grams> = List.filled_by(recipe.grams.size, at => {
    if is_rounded_first(recipe, at) { recipe.grams[at] } else { 0 }
  })

  // Files may hold rows in the plain rounding, so it's kept where it can be, for exact repeats.
  var carry = 0
  first = rounded(first_grams, recipe.weight, edit carry)
  plain = plain_rounding(recipe)
  if every at, share in first {
    not is_rounded_first(recipe, at) or plain.shares[at] == share
  } {
    return plain
  }

  other_grams: List<Grams> =
    List.filled_by(recipe.grams.size, at => recipe.grams[at] - first_grams[at])
  others = rounded(other_grams, recipe.weight, edit carry)
  var shares = List<Share>()
  for at, share in first {
    invariant shares.size == at and shares.sum() == first[..at].sum() + others[..at].sum()
    invariant first_grams[..at].sum() + other_grams[..at].sum() == recipe.grams[..at].sum()
    invariant every done, each in shares { is_near(each, recipe.grams[done], recipe.weight) }

    prove share == 0 or others[at] == 0
    shares.push(share + others[at])
  }

  prove (whole - shares.sum()) * recipe.weight == carry
  Blend(shares) catch _ {
    panic("the grams total the weight, so nothing is carried at the end")
  }
}

// An ingredient with no room is rounded before those that have some. After the last of those it
// needn't be, since the total before it is the same in every recipe.
fn is_rounded_first(recipe: Recipe, ingredient: Size) -> Bool {
  not own_limits_leave_room(recipe.limits[ingredient], recipe.weight)
    and recipe.limits[ingredient..].any(limits => own_limits_leave_room(limits, recipe.weight))
}

// Unlike `Recipe.reach`, this ignores the others' limits. They take away all of the room only in a
// batch with a single recipe, whose shares have no others to agree with.
fn own_limits_leave_room(limits: Range, weight: BatchWeight) -> Bool {
  least_grams(limits, weight) < most_grams(limits, weight)
}
