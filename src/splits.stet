// The ways to split a total into whole parts, each between its own least and most. The parts may be
// the grams of a batch, or the shares of a blend.
import ./recipe { Grams }

// No share is too large to be a weight.
pub type Part = Grams

// There's always at least one way.
pub type Splits {
  pub readonly total: Part,
  pub readonly least: List<Part>,
  pub readonly most: List<Part>,
}
  claim @least.size == @most.size and every at, low in @least { low <= @most[at] }
  claim @least.sum() <= @total <= @most.sum()

pub spec fn is_split(parts: [Part], total: Int, least: [Part], most: [Part]) -> Bool {
  parts.size == least.size == most.size
    and parts.sum() == total
    and every at, part in parts { least[at] <= part <= most[at] }
}

pub spec fn Splits.has(self, parts: [Part]) -> Bool { is_split(parts, @total, @least, @most) }

pub fn Splits.allows(self, parts: [Part]) -> Bool {
  claim result == @has(parts)

  parts.size == @least.size
    and parts.sum(part => Int(part)) == @total
    and every at, part in parts { @least[at] <= part <= @most[at] }
}

pub spec fn Splits.is_among(self, other: Splits) -> Bool {
  @total == other.total and @least.size == other.least.size and every at in 0..@least.size {
    other.least[at] <= @least[at] and @most[at] <= other.most[at]
  }
}

pub type NoSplit = empty(at: Size) | too_much(least: Int) | too_little(most: Int)

pub fn Splits.new(total: Part, take least: List<Part>, take most: List<Part>) -> Splits {
  require least.size == most.size
  claim if succeeds {
    result.total == total and result.least == old least and result.most == old most
  }

  claim if fails {
    every parts: List<Part> { not is_split(parts, total, old least, old most) }
  }

  for at, low in least {
    if low > most[at] { fail NoSplit.empty(at) }
  }

  least_total: Int = least.sum()
  most_total: Int = most.sum()
  if least_total > total { fail NoSplit.too_much(least_total) }
  if most_total < total { fail NoSplit.too_little(most_total) }
  Splits { total, least, most }
}

// Returns the least and the most that one part is in any split.
pub fn Splits.range_of(self, at: Size) -> (Part, Part) {
  claim @least[at] <= result.0 <= result.1 <= @most[at]

  others_least: Int = @least.sum() - @least[at]
  others_most: Int = @most.sum() - @most[at]
  (max(@least[at], @total - others_most), min(@most[at], @total - others_least))
}

// Keeps just the splits in which one part is as near as it can be to what's wanted.
pub fn Splits.narrow(edit self, at: Size, wanted: Int) {
  claim @is_among(old self)

  (low, high) = @range_of(at)
  @least[at] = wanted.clamp(low, high)
  @most[at] = wanted.clamp(low, high)
}

// These first parts can be followed by others that complete a split.
spec fn Splits.can_start(self, start: [Part]) -> Bool {
  start.size <= @least.size
    and (every at, part in start { @least[at] <= part <= @most[at] })
    and @least[start.size..].sum() <= @total - start.sum() <= @most[start.size..].sum()
}

proof fn starts_itself(splits: Splits, parts: [Part], size: Int) {
  require splits.has(parts) and 0 <= size <= parts.size
  claim splits.can_start(parts[..size])
}

// Returns the least and the most that can come next.
fn Splits.next_range(self, start: [Part]) -> (Part, Part) {
  proved require start.size < @least.size and @can_start(start)
  claim result.0 <= result.1
  claim every part: Part { @can_start(start + [part]) == (result.0 <= part <= result.1) }

  at = start.size
  left: Int = @total - start.sum()
  (max(@least[at], left - @most[at + 1..].sum()), min(@most[at], left - @least[at + 1..].sum()))
}

// Returns the wanted parts if they're a split. Otherwise the earlier ones change as little as they
// can, and the later ones take up the difference.
pub fn Splits.nearest(self, wanted: [Int]) -> List<Part> {
  require wanted.size == @least.size
  claim @has(result)

  var parts = List<Part>()
  for part in wanted {
    (low, high) = @next_range(parts)
    parts.push(part.clamp(low, high))
  }

  parts
}

// Returns every split that `keep` accepts, or none if there are more than `limit`. Each part is
// tried upward from the center's, and then downward, so the limit is soon reached if the accepted
// ones lie around the center.
pub fn Splits.all_where(
  self,
  center: [Part],
  limit: Size,
  keep: fn([Part]) -> Bool,
) -> List<List<Part>>? {
  claim if result is some(found) {
    (every parts in found { @has(parts) }) and every parts: List<Part> {
      if @has(parts) { is_decided(parts, found, keep) }
    }
  }

  var start = List<Part>(), found = List<List<Part>>()
  @walk(edit start, center, limit, keep, edit found)
  if found.size > limit { none } else { found }
}

// A claim can say that a function returned, which it can't say of a closure.
fn is_kept(parts: [Part], keep: fn([Part]) -> Bool) -> Bool { keep(parts) }

// The split was found, or else `keep` was asked about it, and said no.
spec fn is_decided(parts: List<Part>, found: [List<Part>], keep: fn([Part]) -> Bool) -> Bool {
  found.has(parts) or (is_kept(parts, keep) returns _ and not is_kept(parts, keep))
}

// Adds the splits to keep that begin with `start`, until more than `limit` have been found.
fn Splits.walk(
  self,
  edit start: List<Part>,
  center: [Part],
  limit: Size,
  keep: fn([Part]) -> Bool,
  edit found: List<List<Part>>,
) {
  proved require @can_start(start) and every parts in found { @has(parts) }
  claim start == old start and every parts in found { @has(parts) }
  claim every parts in old found { found.has(parts) }
  claim found.size > limit or every parts: List<Part> {
    if @has(parts) and parts[..start.size] == start { is_decided(parts, found, keep) }
  }

  if start.size == @least.size {
    if is_kept(start, keep) { found.push(start) }
    return
  }

  (low, high) = @next_range(start)
  first = center[start.size].clamp(low, high)
  prove every parts: List<Part> {
    if @has(parts) and parts[..start.size] == start {
      parts[..start.size + 1] == start + [parts[start.size]] and low <= parts[start.size] <= high
    }
  } by {
    starts_itself(self, parts, start.size + 1)
  }

  for turn in 0..high - low + 1 {
    invariant start == old start and every parts in found { @has(parts) }
    invariant every parts: List<Part> {
      if @has(parts)
          and parts[..start.size] == start
          and (if parts[start.size] >= first {
            parts[start.size] - first
          } else {
            high - parts[start.size]
          }) < turn {
        is_decided(parts, found, keep)
      }
    }

    start.push(if first + turn <= high { first + turn } else { high - turn })
    @walk(edit start, center, limit, keep, edit found)
    _ = start.pop()
    if found.size > limit { return }
  }
}
