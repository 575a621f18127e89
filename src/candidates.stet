// The recipes that `find` may list. Their grams are for the batch scaled down by its step.
import ./allowance { Allowance }
import ./blend { Blend, Range, Share, whole }
import ./holds { Holds }
import ./matching { counts_as, is_match, matching_rows }
import ./no_candidate { NoCandidate }
import ./recipe { BatchWeight, Grams, is_allowed, is_near, is_within }
import ./scope { Scope }
import ./splits { Part, Splits }
import ./study { Study }
import ./tile_index { TileIndex }

pub type Candidates {
  pub readonly grams: Splits,   // A few at its edges may not be candidates: see `admits`.
  pub readonly shares: Splits,  // the blends that they may be written as
  pub readonly limits: List<Range>,
  allowances: List<Allowance>,
  pub readonly tiles: TileIndex,
}
  claim @grams.total >= 1 and @shares.total == whole
  claim @limits.size == @allowances.size == @grams.least.size == @shares.least.size
  claim every at, range in @limits {
    is_within(range, @grams.least[at], @grams.total)
      and is_within(range, @grams.most[at], @grams.total)
  }
  claim every at, each in @allowances {
    if each.pinned is some(share) { @shares.least[at] <= share <= @shares.most[at] }
  }

pub spec fn Candidates.has(self, grams: [Grams]) -> Bool {
  @grams.has(grams)
    and ((every at, each in grams { @allowances[at].as_weighed.has(each) })
      or any row: List<Part> { @shares.has(row) and is_match(row, grams, @grams.total) })
}

// Each weight of a held ingredient counts as the held percentage.
pub spec fn Candidates.keep_holds(self, holds: Holds) -> Bool {
  every at in 0..@limits.size {
    if holds.get(at) is some(share) {
      is_near(share, @grams.least[at], @grams.total)
        and is_near(share, @grams.most[at], @grams.total)
    }
  }
}

// Each row that they may be written as keeps the holds, and is inside the tested ranges.
pub spec fn Candidates.are_written_inside(self, scope: Scope) -> Bool {
  every at in 0..@limits.size { scope.wants_shares(at, @shares.least[at], @shares.most[at]) }
}

// No recipe that's wanted as it's weighed is left out.
pub spec fn Candidates.have_wanted_weights(self, scope: Scope) -> Bool {
  every grams: List<Grams> {
    if is_allowed(grams, @grams.total, @limits) and scope.wants_as_weighed(grams, @grams.total) {
      @has(grams)
    }
  }
}

// Nor is one with a matching row that's wanted, and it may be written as that row.
pub spec fn Candidates.have_wanted_rows(self, scope: Scope) -> Bool {
  every grams: List<Grams> {
    every row: Blend {
      if is_allowed(grams, @grams.total, @limits)
          and is_match(row.shares, grams, @grams.total)
          and scope.wants_row(row) {
        @shares.has(row.shares) and @has(grams)
      }
    }
  }
}

pub fn Candidates.new(study: Study, weight: BatchWeight, scope: Scope) -> Candidates {
  claim if succeeds {
    result.grams.total == weight and result.limits == study.limits()
  }

  claim if succeeds {
    result.keep_holds(scope.holds) and result.are_written_inside(scope)
  }

  claim if succeeds {
    result.have_wanted_weights(scope) and result.have_wanted_rows(scope)
  }

  limits = study.ingredients.map(ingredient => ingredient.limits)
  var allowances = List<Allowance>()
  for at, range in limits {
    invariant allowances.size == at and every done, each in allowances {
      each.keeps_demands(done, limits[done], weight, scope)
        and each.has_wanted(done, limits[done], weight, scope)
    }

    allowances.push(Allowance(at, range, weight, scope))
  }

  least: List<Part> = allowances.map(each => each.least)
  most: List<Part> = allowances.map(each => each.most)
  grams = Splits(weight, least, most) catch reason { fail NoCandidate.wrong_weight(reason) }

  lows: List<Part> = allowances.map(each => Part(each.range.low))
  highs: List<Part> = allowances.map(each => Part(each.range.high))
  shares = Splits(whole, lows, highs) catch reason { fail NoCandidate.wrong_percentage(reason) }

  candidates = Candidates { grams, shares, limits, allowances, tiles: TileIndex(study.tiles) }
  proof wanted_weights_are_kept(candidates, scope)
  proof wanted_rows_are_kept(candidates, scope)
  candidates
}

pub fn Candidates.is_inside_as_weighed(self, grams: [Grams]) -> Bool {
  every at, each in grams { @allowances[at].as_weighed.has(each) }
}

// Whether these grams are a candidate. Each weight may round into its range, and yet no row that
// totals 100% have them all there.
pub fn Candidates.admits(self, grams: [Grams]) -> Bool {
  require grams.size == @limits.size
  claim if @has(grams) { result }

  @is_inside_as_weighed(grams) or matching_rows(@shares, grams, @grams.total) is not none
}

// Returns every candidate, or none if there are more than `limit`.
pub fn Candidates.all(self, limit: Size) -> List<List<Grams>>? {
  claim if result is some(found) {
    (every grams in found { @grams.has(grams) }) and every grams: List<Grams> {
      if @has(grams) { found.has(grams) }
    }
  }

  // In a very large batch, the first billions of splits may hold no candidate. Those around a row
  // are candidates, so the walk works outward from one.
  row = @shares.nearest(List.filled(@limits.size, 0))
  center = row.map(share => Grams(share * @grams.total / whole))
  @grams.all_where(center, limit, grams => @admits(grams))
}

// Returns the candidates that have each held or fixed ingredient at its nearest weight. In a batch
// of over 500 kg, several weights can count as one percentage.
pub fn Candidates.nearest_weights(self) -> Splits {
  claim result.is_among(@grams)

  var grams = copy @grams
  for at, low in @shares.least {
    if @allowances[at].pinned == low and low == @shares.most[at] {
      grams.narrow(at, (low * grams.total + whole / 2) / whole)
    }
  }

  grams
}

// Returns the held or fixed share that these grams of an ingredient count as, if there is one.
pub fn Candidates.pin_for(self, at: Size, grams: Grams) -> Share? {
  share = try @allowances[at].pinned
  if counts_as(share, grams, @grams.total) { share } else { none }
}

// The splits take their bounds from the allowances, and each of those has all that's wanted.
spec fn Candidates.allow_wanted(self, scope: Scope) -> Bool {
  every at, each in @allowances {
    each.has_wanted(at, @limits[at], @grams.total, scope)
      and @grams.least[at] == each.least
      and @grams.most[at] == each.most
      and @shares.least[at] == each.range.low
      and @shares.most[at] == each.range.high
  }
}

proof fn wanted_weights_are_kept(candidates: Candidates, scope: Scope) {
  require candidates.allow_wanted(scope)
  claim candidates.have_wanted_weights(scope)
}

proof fn wanted_rows_are_kept(candidates: Candidates, scope: Scope) {
  require candidates.allow_wanted(scope)
  claim candidates.have_wanted_rows(scope)

  weight = candidates.grams.total
  prove every grams: List<Grams> {
    every row: Blend {
      if is_allowed(grams, weight, candidates.limits)
          and is_match(row.shares, grams, weight)
          and scope.wants_row(row) {
        candidates.grams.has(grams) and candidates.shares.has(row.shares)
      }
    }
  } by {
    prove every at, each in candidates.allowances {
      each.least <= grams[at] <= each.most and each.range.has(row.shares[at])
    }
  }
}
