// The recipes that `find` may list, and the percentages that each is predicted from. Their
// grams are for the batch scaled down by its step.
import ./batch { Batch }
import ./blend { Blend, Range, Share, percent_text, whole }
import ./matching { counts_as, grams_near, is_match, matching_rows }
import ./recipe {
  BatchWeight, Grams, is_allowed, is_near, is_within, least_grams, most_grams, recipe_of,
}
import ./scope { Scope }
import ./section { Holds }
import ./splits { NoSplit, Part, Splits }
import ./study { Mistake, Response, Study }
import ./tile_index { TileIndex }

// What one ingredient may be.
data Allowance {
  range: Range,    // within its limits, its hold and the tested ranges
  pinned: Share?,  // a held or fixed percentage in that range
  least: Grams,
  most: Grams,
  as_weighed: (Int, Int),  // the grams that are in that range exactly, or count as the pinned share
}

pub type Candidates {
  pub readonly grams: Splits,   // A few at its edges may not be candidates: see `admits`.
  pub readonly shares: Splits,  // the blends that they may be written as
  pub readonly limits: List<Range>,
  pins: List<Share?>,
  as_weighed: List<(Int, Int)>,
  pub readonly tiles: TileIndex,
}
  claim @grams.total >= 1 and @shares.total == whole
  claim @limits.size == @pins.size == @as_weighed.size == @grams.least.size == @shares.least.size
  claim every at, range in @limits {
    is_within(range, @grams.least[at], @grams.total)
      and is_within(range, @grams.most[at], @grams.total)
  }
  claim every at, pin in @pins {
    if pin is some(share) { @shares.least[at] <= share <= @shares.most[at] }
  }

pub spec fn Candidates.has(self, grams: [Grams]) -> Bool {
  @grams.has(grams)
    and ((every at, each in grams { @as_weighed[at].0 <= each <= @as_weighed[at].1 })
      or any row: List<Part> { @shares.has(row) and is_match(row, grams, @grams.total) })
}

fn range_text(range: Range) -> Text {
  if range.width() == 0 { "{percent_text(range.low)}%" } else { "{range}" }
}

// A range that an ingredient has to be in, with the words that lead up to it in a refusal.
data Demand { reason: Text, range: Range }

Demand is Shown {
  fn text(self) -> Text { "{@reason} {range_text(@range)}" }
}

fn demands_on(at: Size, limits: Range, scope: Scope) -> List<Demand> {
  claim any demand in result { demand.range == limits }
  claim if scope.holds.get(at) is some(share) {
    any demand in result { demand.range.low == share == demand.range.high }
  }

  claim every fit in scope.fits {
    if scope.targeted.has(fit.response) {
      at < fit.model.tested.size and any demand in result { demand.range == fit.model.tested[at] }
    }
  }

  claim every demand in result {
    demand.range == limits
      or (scope.holds.get(at) is some(share) and demand.range.low == share == demand.range.high)
      or any fit in scope.fits {
        scope.targeted.has(fit.response) and fit.model.tested.get(at) == demand.range
      }
  }

  var demands: List<Demand> = [Demand { reason: "limited to", range: limits }]
  if scope.holds.get(at) is some(share) {
    demands.push(Demand { reason: "held at", range: Range { low: share, high: share } })
  }

  for fit in scope.fits {
    if not scope.targeted.has(fit.response) { continue }
    demands.push(Demand { reason: "tested for {fit.response} at", range: fit.model.tested[at] })
  }

  demands
}

fn common_range(name: Str, demands: [Demand]) -> Range {
  claim if succeeds {
    every demand in demands {
      demand.range.low <= result.low and result.high <= demand.range.high
    }
  }

  claim if succeeds {
    (any demand in demands { demand.range.low == result.low })
      and any demand in demands { demand.range.high == result.high }
  }

  (some(floor), some(ceiling)) = (
    demands.max_by(demand => demand.range.low),
    demands.min_by(demand => demand.range.high),
  ) else panic("there are always the limits")
  if floor.range.low > ceiling.range.high {
    fail Mistake { message: "{name} is {floor}, but {ceiling}" }
  }

  Range { low: floor.range.low, high: ceiling.range.high }
}

// It has every weight that's wanted, either as it is or as a share that it counts as.
spec fn Allowance.has_wanted(self, at: Int, limits: Range, weight: Int, scope: Scope) -> Bool {
  opaque
  every grams: Grams {
    if is_within(limits, grams, weight) {
      (if scope.wants_weight(at, grams, weight) {
        @least <= grams <= @most and @as_weighed.0 <= grams <= @as_weighed.1
      })
        and every share: Share {
          if is_near(share, grams, weight) and scope.wants_shares(at, share, share) {
            @least <= grams <= @most and @range.has(share)
          }
        }
    }
  }
}

fn allowance_for(study: Study, at: Size, batch: Batch, scope: Scope) -> Allowance {
  spec weight = batch.scaled_down
  claim if succeeds {
    is_within(study.ingredients[at].limits, result.least, weight)
      and is_within(study.ingredients[at].limits, result.most, weight)
      and (result.range.low - 1) * weight < result.least * whole
      and result.most * whole < (result.range.high + 1) * weight
  }

  claim if succeeds and result.pinned is some(share) { result.range.has(share) }
  claim if succeeds and scope.holds.get(at) is some(share) {
    is_near(share, result.least, weight) and is_near(share, result.most, weight)
  }

  claim if succeeds { scope.wants_shares(at, result.range.low, result.range.high) }
  claim if succeeds {
    result.has_wanted(at, study.ingredients[at].limits, weight, scope)
  }

  (name, limits) = (study.ingredients[at].name, study.ingredients[at].limits)
  range = common_range(name, demands_on(at, limits, scope))
  pinned = scope.holds.get(at)
    else scope.fits
      .filter_map(fit => fit.model.fixed_share(at))
      .first_where(share => range.has(share))
  (near_low, near_high) =
    (grams_near(range.low, batch.scaled_down).0, grams_near(range.high, batch.scaled_down).1)
  as_weighed: (Int, Int) = (
    if pinned == range.low { near_low } else { least_grams(range, batch.scaled_down) },
    if pinned == range.high { near_high } else { most_grams(range, batch.scaled_down) },
  )

  // The limits are kept exactly, even by a weight that counts as a percentage within them.
  least = max(near_low, least_grams(limits, batch.scaled_down))
  most = min(near_high, most_grams(limits, batch.scaled_down))
  if least <= most { return Allowance { range, pinned, least, most, as_weighed } }
  if as_weighed.0 > as_weighed.1 {
    fail Mistake { message: "no whole number of {batch.units()} makes {name} {range_text(range)}" }
  }

  fail Mistake {
    message: "the grams that make {name} {range_text(range)} are just outside its limits",
  }
}

// Says why the ingredients can't reach a total together, though each could be weighed alone.
fn wrong_total(reason: NoSplit, study: Study, holds: Holds, amount: fn(Int) -> Text) -> Mistake {
  held = holds.map((at, share) => "{study.ingredients[at].name} held at {percent_text(share)}%, ")
  start = if held.is_empty() { "" } else { "with {held.join("")}" }
  total = match reason {
    :too_much(least) => "at least {amount(least)}"
    :too_little(most) => "at most {amount(most)}"
    :empty(_) => panic("each ingredient has an allowance")
  }

  Mistake {
    message: "{start}the ingredients come to {total} within their limits and tested ranges",
  }
}

pub fn Candidates.new(study: Study, batch: Batch, scope: Scope) -> Candidates {
  spec weight = batch.scaled_down
  claim if succeeds {
    result.grams.total == weight and result.limits == study.limits()
  }

  claim if succeeds {
    every at in 0..study.ingredients.size {
      if scope.holds.get(at) is some(share) {
        is_near(share, result.grams.least[at], weight)
          and is_near(share, result.grams.most[at], weight)
      }
    }
  }

  claim if succeeds {
    every at in 0..study.ingredients.size {
      scope.wants_shares(at, result.shares.least[at], result.shares.most[at])
    }
  }

  // No recipe that the user could want is left out.
  claim if succeeds {
    every grams: List<Grams> {
      if is_allowed(grams, weight, study.limits()) and scope.wants_as_weighed(grams, weight) {
        result.has(grams)
      }
    }
  }

  claim if succeeds {
    every grams: List<Grams> {
      every row: Blend {
        if is_allowed(grams, weight, study.limits())
            and is_match(row.shares, grams, weight)
            and scope.wants_row(row) {
          result.shares.has(row.shares) and result.has(grams)
        }
      }
    }
  }

  var allowances = List<Allowance>()
  for at in 0..study.ingredients.size {
    invariant allowances.size == at and every done, each in allowances {
      each.has_wanted(done, study.ingredients[done].limits, weight, scope)
    }

    invariant every done, each in allowances {
      if scope.holds.get(done) is some(share) {
        is_near(share, each.least, weight) and is_near(share, each.most, weight)
      }
    }

    allowances.push(allowance_for(study, at, batch, scope))
  }

  least: List<Part> = allowances.map(each => each.least)
  most: List<Part> = allowances.map(each => each.most)
  grams = Splits(batch.scaled_down, least, most) catch reason {
    fail wrong_total(reason, study, scope.holds, total => "{batch.scaled_up(total)} g")
  }

  lows: List<Part> = allowances.map(each => Part(each.range.low))
  highs: List<Part> = allowances.map(each => Part(each.range.high))
  shares = Splits(whole, lows, highs) catch reason {
    fail wrong_total(reason, study, scope.holds, total => "{percent_text(total)}%")
  }

  prove every recipe: List<Grams> {
    if is_allowed(recipe, weight, study.limits()) and scope.wants_as_weighed(recipe, weight) {
      grams.has(recipe) and every at, each in recipe {
        allowances[at].as_weighed.0 <= each <= allowances[at].as_weighed.1
      }
    }
  } by {
    prove every at, each in allowances {
      each.least <= recipe[at] <= each.most and each.as_weighed.0 <= recipe[at] <= each.as_weighed.1
    } by {
      prove is_within(study.ingredients[at].limits, recipe[at], weight)
      unfold each.has_wanted(at, study.ingredients[at].limits, weight, scope)
    }
  }

  prove every recipe: List<Grams> {
    every row: Blend {
      if is_allowed(recipe, weight, study.limits())
          and is_match(row.shares, recipe, weight)
          and scope.wants_row(row) {
        grams.has(recipe) and shares.has(row.shares)
      }
    }
  } by {
    prove every at, each in allowances {
      each.least <= recipe[at] <= each.most and each.range.has(row.shares[at])
    } by {
      prove is_within(study.ingredients[at].limits, recipe[at], weight)
      prove is_near(row.shares[at], recipe[at], weight)
      unfold each.has_wanted(at, study.ingredients[at].limits, weight, scope)
    }
  }

  Candidates {
    grams,
    shares,
    limits: study.ingredients.map(ingredient => ingredient.limits),
    pins: allowances.map(each => each.pinned),
    as_weighed: allowances.map(each => each.as_weighed),
    tiles: TileIndex(study.tiles),
  }
}

pub fn Candidates.is_inside_as_weighed(self, grams: [Grams]) -> Bool {
  every at, each in grams { @as_weighed[at].0 <= each <= @as_weighed[at].1 }
}

// Whether these grams are a candidate. Each weight may round into its range, and yet no row that
// totals 100% have them all there.
pub fn Candidates.admits(self, grams: [Grams]) -> Bool {
  require grams.size == @limits.size
  claim if @has(grams) { result }

  @is_inside_as_weighed(grams) or matching_rows(@shares, grams, @grams.total) is not none
}

// Returns every candidate, or none if there are more than `limit`.
pub fn Candidates.all(self, limit: Size) -> List<List<Grams>>? {
  claim if result is some(found) {
    (every grams in found { @grams.has(grams) }) and every grams: List<Grams> {
      if @has(grams) { found.has(grams) }
    }
  }

  // In a very large batch, the first billions of splits may hold no candidate. Those around a row
  // are candidates, so the walk works outward from one.
  row = @shares.nearest(List.filled(@limits.size, 0))
  center = row.map(share => Grams(share * @grams.total / whole))
  @grams.all_where(center, limit, grams => @admits(grams))
}

// Returns the candidates that have each held or fixed ingredient at its nearest weight. In a batch
// of over 500 kg, several weights can count as one percentage.
pub fn Candidates.nearest_weights(self) -> Splits {
  claim result.is_among(@grams)

  var grams = copy @grams
  for at, low in @shares.least {
    if @pins[at] == low and low == @shares.most[at] {
      grams.narrow(at, (low * grams.total + whole / 2) / whole)
    }
  }

  grams
}

// Returns the held or fixed share that these grams of an ingredient count as, if there is one.
pub fn Candidates.pin_for(self, at: Size, grams: Grams) -> Share? {
  share = try @pins[at]
  if counts_as(share, grams, @grams.total) { share } else { none }
}
