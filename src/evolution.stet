// Looks for the split with the highest score, by differential evolution. The best recipes for a
// target lie along thin ridges, which trading two ingredients at a time can't follow. A step that's
// the difference between two good recipes can.
import random
import ./ranking { Trial }
import ./splits { Part, Splits }

const population = 24
const generations = 250

// Returns a split at random. Some parts are at their bounds, as the best ones often are.
fn drawn(edit rng: random.Rng, splits: Splits) -> List<Part> {
  var order = List.filled_by(splits.least.size, at => at), left = copy splits
  rng.shuffle(edit order)
  for at in order {
    (low, high) = left.range_of(at)
    left.narrow(
      at,
      if rng.chance(0.3) { [low, high][rng.below(2)] } else { rng.between(low, high) },
    )
  }

  left.least
}

// Returns a split that's near `base + scale * (to - from)`.
fn stepped(
  edit rng: random.Rng,
  splits: Splits,
  base: [Part],
  from: [Part],
  to: [Part],
  scale: F64,
) -> List<Part> {
  claim splits.has(result)

  var wanted = List.filled_by(base.size, at => {
    step = (scale * F64(to[at] - from[at]) + rng.float()).floor()
    (F64(base[at]) + step).to_int_clamped(splits.least[at], splits.most[at])
  })

  // What rounding and the bounds took is made up by any part, so that none is favored.
  first = rng.below(wanted.size)
  for turn in 0..wanted.size {
    at = (first + turn) % wanted.size
    wanted[at] = (wanted[at] + splits.total - wanted.sum()).clamp(splits.least[at], splits.most[at])
  }

  splits.nearest(wanted)
}

// One run. It starts from splits around a random one, which a `spread` of 1 scatters everywhere.
fn evolved(edit rng: random.Rng, splits: Splits, spread: F64, score: fn([Part]) -> F64) -> Trial {
  center = drawn(edit rng, splits)
  var members = List<Trial>(), best = 0
  for at in 0..population {
    grams = stepped(edit rng, splits, center, center, drawn(edit rng, splits), spread)
    members.push(Trial { score: score(grams), grams })
    if members[at].beats(members[best]) { best = at }
  }

  for _ in 0..generations {
    for at in 0..population {
      base = if rng.chance(0.3) { best } else { rng.below(population) }
      (from, to) = (rng.below(population), rng.below(population))
      scale = if rng.chance(0.2) { 1.0 } else { 1.5 * rng.float() }
      grams = stepped(
        edit rng,
        splits,
        members[base].grams,
        members[from].grams,
        members[to].grams,
        scale,
      )

      trial = Trial { score: score(grams), grams }
      if trial.beats(members[at]) and not members.any(member => member.grams == trial.grams) {
        members[at] = trial
        if members[at].beats(members[best]) { best = at }
      }
    }
  }

  members[best]
}

// Returns the best of several runs. Those that start close together can climb a lesser hill that
// has a higher peak.
pub fn highest(splits: Splits, runs: Size, score: fn([Part]) -> F64) -> Trial {
  var rng = random.new(1)  // The seed is fixed, so that the same file gives the same recipes.
  var best = evolved(edit rng, splits, 1, score)
  for run in 1..runs {
    found = evolved(edit rng, splits, [1.0, 0.3, 0.1][run % 3], score)
    if found.beats(best) { best = found }
  }

  best
}
