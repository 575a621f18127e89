// What one ingredient may be in the recipes that `find` lists.
import ./blend { Range, Share, whole }
import ./matching { grams_near }
import ./no_candidate { Demand, NoCandidate }
import ./recipe { BatchWeight, Grams, Weights, is_near, is_within, least_grams, most_grams }
import ./scope { Scope }

pub data Allowance {
  range: Range,    // within its limits, its hold and the tested ranges
  pinned: Share?,  // a held or fixed percentage in that range
  least: Grams,    // of the weights that keep its limits, and can be rounded into that range
  most: Grams,
  as_weighed: Weights,  // those that are in that range exactly, or count as the pinned share
}

fn demands_on(at: Size, limits: Range, scope: Scope) -> List<Demand> {
  claim any demand in result { demand.range == limits }
  claim if scope.holds.get(at) is some(share) {
    any demand in result { demand.range.low == share == demand.range.high }
  }

  claim every fit in scope.fits {
    if scope.targeted.has(fit.response) {
      at < fit.model.tested.size and any demand in result { demand.range == fit.model.tested[at] }
    }
  }

  claim every demand in result {
    demand.range == limits
      or (scope.holds.get(at) is some(share) and demand.range.low == share == demand.range.high)
      or any fit in scope.fits {
        scope.targeted.has(fit.response) and fit.model.tested.get(at) == demand.range
      }
  }

  var demands: List<Demand> = [Demand { source: :limits, range: limits }]
  if scope.holds.get(at) is some(share) {
    demands.push(Demand { source: :hold, range: Range { low: share, high: share } })
  }

  for fit in scope.fits {
    if not scope.targeted.has(fit.response) { continue }
    demands.push(Demand { source: :tested(fit.response), range: fit.model.tested[at] })
  }

  demands
}

fn common_range(at: Size, demands: [Demand]) -> Range {
  claim if succeeds {
    every demand in demands {
      demand.range.low <= result.low and result.high <= demand.range.high
    }
  }

  claim if succeeds {
    (any demand in demands { demand.range.low == result.low })
      and any demand in demands { demand.range.high == result.high }
  }

  (some(floor), some(ceiling)) = (
    demands.max_by(demand => demand.range.low),
    demands.min_by(demand => demand.range.high),
  ) else panic("there are always the limits")
  if floor.range.low > ceiling.range.high { fail NoCandidate.clash(at, floor, ceiling) }

  Range { low: floor.range.low, high: ceiling.range.high }
}

// It has every weight that's wanted, either as it is or as a share that it counts as.
pub spec fn Allowance.has_wanted(self, at: Int, limits: Range, weight: Int, scope: Scope) -> Bool {
  opaque
  every grams: Grams {
    if is_within(limits, grams, weight) {
      (if scope.wants_weight(at, grams, weight) {
        @least <= grams <= @most and @as_weighed.has(grams)
      })
        and every share: Share {
          if is_near(share, grams, weight) and scope.wants_shares(at, share, share) {
            @least <= grams <= @most and @range.has(share)
          }
        }
    }
  }
}

// Its weights keep the limits and any hold, and its shares are all wanted.
pub spec fn Allowance.keeps_demands(
  self,
  at: Int,
  limits: Range,
  weight: Int,
  scope: Scope,
) -> Bool {
  is_within(limits, @least, weight)
    and is_within(limits, @most, weight)
    and (@range.low - 1) * weight < @least * whole
    and @most * whole < (@range.high + 1) * weight
    and scope.wants_shares(at, @range.low, @range.high)
    and (if @pinned is some(share) { @range.has(share) })
    and if scope.holds.get(at) is some(share) {
      is_near(share, @least, weight) and is_near(share, @most, weight)
    }
}

pub fn Allowance.new(at: Size, limits: Range, weight: BatchWeight, scope: Scope) -> Allowance {
  claim if succeeds { result.keeps_demands(at, limits, weight, scope) }
  claim if succeeds { result.has_wanted(at, limits, weight, scope) }

  range = common_range(at, demands_on(at, limits, scope))
  fixed_shares = scope.fits.filter_map(fit => fit.model.fixed_share(at))
  pinned = scope.holds.get(at) else fixed_shares.first_where(share => range.has(share))
  near = Weights {
    least: grams_near(range.low, weight).least,
    most: grams_near(range.high, weight).most,
  }

  as_weighed = Weights {
    least: if pinned == range.low { near.least } else { least_grams(range, weight) },
    most: if pinned == range.high { near.most } else { most_grams(range, weight) },
  }

  // The limits are kept exactly, even by a weight that counts as a percentage within them.
  least = max(near.least, least_grams(limits, weight))
  most = min(near.most, most_grams(limits, weight))
  if least <= most { return Allowance { range, pinned, least, most, as_weighed } }
  if as_weighed.least > as_weighed.most { fail NoCandidate.no_whole_weight(at, range) }
  fail NoCandidate.just_outside_limits(at, range)
}
