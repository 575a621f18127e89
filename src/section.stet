// The triangle of blends that a map shows: three ingredients vary, and any others are held.
import ./blend { Blend, Share, whole }
import ./holds { Holds }
import ./model { Model }
import ./study { Mistake }

// How many steps a side of the triangle has.
pub const steps = 20

// A point of the triangle. Row 0 is the top corner, and column 0 is the left edge.
pub data Cell { row: Int, column: Int } where 0 <= column <= row <= steps

pub type Section {
  pub readonly axes: [Size; 3],    // the ingredients of the top, left and right corners
  pub readonly base: List<Share>,  // the least of each ingredient anywhere in the triangle
  pub readonly span: Share,        // what's left for the axes to share
}
  claim @axes[0] < @axes[1] < @axes[2] < @base.size
  claim @span > 0 and @base.sum() + @span == whole

pub spec fn Section.keeps(self, holds: Holds) -> Bool {
  every at, share in holds { at < @base.size and not @axes.has(at) and @base[at] == share }
}

// An ingredient's average over the tested blends, as a round number.
fn typical_share(model: Model, ingredient: Size) -> Share {
  blends = model.sample.groups.keys()
  average = blends.sum(blend => Int(blend.shares[ingredient])) / blends.size
  range = model.tested[ingredient]
  for unit in [10_000, 1000, 100] {
    rounded = (average + unit / 2) / unit * unit
    if 10 * unit <= range.width() and range.has(rounded) { return rounded }
  }

  average
}

// Holds the ingredients that varied least, until only three are free. So fixed ones come first, and
// are held at their own amounts.
fn completed(model: Model, take holds: Holds) -> Holds {
  claim if succeeds {
    every at, share in old holds { result.get(at) == share }
  }

  claim if old holds.size == model.tested.size - 3 { succeeds and identical(result, old holds) }

  count = model.tested.size
  if holds.size > count - 3 {
    fail Mistake { message: "a map needs three ingredients that aren't held" }
  }

  for at in List.filled_by(count, at => Size(at)).sorted_by(at => (model.tested[at].width(), -at)) {
    if holds.size < count - 3 and not holds.has(at) { holds[at] = typical_share(model, at) }
  }

  holds
}

// Unless `is_whole`, the triangle starts from the least that was tested of each axis, since a
// glaze study usually covers a small part of all the blends there are.
pub fn Section.new(model: Model, holds: Holds, is_whole: Bool) -> Section {
  require every at, _ in holds { at < model.tested.size }
  claim if succeeds {
    result.base.size == model.tested.size and result.keeps(holds)
  }

  // With three ingredients free, it's refused only if nothing is left for them.
  spec held_total = range_list(0, model.tested.size).sum(at => holds.get(at) else 0)
  claim if holds.size == model.tested.size - 3 and held_total < whole { succeeds }

  held = completed(model, holds)
  count = model.tested.size
  [top, left, right] = List.filled_by(count, at => Size(at)).filter(at => not held.has(at))
    else panic("all but three are held")

  unzoomed: List<Share> = List.filled_by(count, at => held.get(at) else 0)
  prove if holds.size == count - 3 { unzoomed.sum() == held_total }
  zoomed: List<Share> = List.filled_by(count, at => held.get(at) else model.tested[at].low)
  base = if is_whole or zoomed.sum(share => Int(share)) >= whole { unzoomed } else { zoomed }
  span = whole - base.sum(share => Int(share))
  if span <= 0 {
    fail Mistake { message: "the held ingredients leave nothing for the other three" }
  }

  Section { axes: [top, left, right], base, span }
}

// Whether every blend in the triangle has just this share of an ingredient.
pub fn Section.holds_at(self, ingredient: Size, share: Share) -> Bool {
  not @axes.has(ingredient) and @base.get(ingredient) == share
}

pub spec fn Section.keeps_fixed(self, model: Model) -> Bool {
  @base.size == model.tested.size
    and every at, range in model.tested { range.low < range.high or @holds_at(at, range.low) }
}

pub fn Section.blend_at(self, cell: Cell) -> Blend {
  claim never panics
  claim result.shares.sum() == whole and result.shares.size == @base.size
  claim every at, share in result.shares {
    if @axes.has(at) { share >= @base[at] } else { share == @base[at] }
  }

  to_top = @span * (steps - cell.row) / steps
  to_right = @span * cell.column / steps
  var shares = copy @base
  shares[@axes[0]] += to_top
  shares[@axes[1]] += @span - to_top - to_right
  shares[@axes[2]] += to_right
  Blend(shares) catch _ { panic("the base and the span total 100%") }
}

// Returns the cell nearest to a blend, or none if the blend isn't in this triangle.
pub fn Section.cell_near(self, blend: Blend) -> Cell? {
  for at, share in blend.shares {
    if share < @base[at] or (share > @base[at] and not @axes.has(at)) { return none }
  }

  // Each axis gets its whole steps, and any that are left go to those with the most over.
  parts = @axes.map(axis => (Int(blend.shares[axis]) - @base[axis]) * steps)
  var taken = parts.map(part => part / @span)
  by_remainder = [0, 1, 2].sorted_by(at => -(parts[at] % @span))
  for at in by_remainder[..steps - taken.sum()] { taken[at] += 1 }
  Cell { row: taken[1] + taken[2], column: taken[2] }
}

pub fn all_cells() -> List<Cell> {
  var cells = List<Cell>()
  for row in 0..=steps {
    for column in 0..=row { cells.push(Cell { row, column }) }
  }

  cells
}
