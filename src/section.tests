import random
import ./examples { blend_from }
import ./holds { Holds }
import ./sample { Sample }
import ./study { read_study }

// The tested ranges are 30 to 60, 20 to 50, 2 to 4 and 10 to 40%.
fn model() -> Model {
  text = "a,b,c,d,gloss,shrinkage\n60,28,2,10,1,\n30,50,2,18,2,\n36,20,4,40,3,\n40,30,3,27,4,"
  Model(Sample(read_study(text), :gloss))
}

fn holding(pairs: [(Size, Share)]) -> Holds { Map.of_pairs(pairs) }

test "the ingredient that varied least is held at its average" {
  section = Section(model(), holding([]), false)
  expect section.axes == [0, 1, 3]
  expect section.blend_at(Cell { row: 0, column: 0 }).shares == [672_000, 200_000, 28_000, 100_000]
  expect section.blend_at(Cell { row: 20, column: 0 }).shares == [300_000, 572_000, 28_000, 100_000]
  expect section.blend_at(Cell { row: 20, column: 20 }).shares
    == [300_000, 200_000, 28_000, 472_000]
}

test "the whole triangle is shown on request, or if a hold leaves no room to zoom" {
  expect Section(model(), holding([(0, 400_000)]), true).base == [400_000, 0, 0, 0]
  expect Section(model(), holding([(0, 680_000)]), false).base == [680_000, 0, 0, 0]
}

test "holds that leave no triangle are refused" {
  expect Section(model(), holding([(0, 1), (1, 1)]), false) fails Mistake { .. }
  expect Section(model(), holding([(0, whole)]), false) fails Mistake { .. }
}

type Held = Share where it <= 990_000

test "every cell keeps the hold, and is the nearest to its own blend" (held: Held, is_whole: Bool) {
  section = Section(model(), holding([(1, held)]), is_whole)
  for cell in all_cells() {
    blend = section.blend_at(cell)
    expect blend.shares[1] == held
    if section.span >= 100 { expect section.cell_near(blend) == cell }
  }
}

fn distance(one: Blend, other: Blend) -> F64 {
  List.filled_by(4, at => F64(one.shares[at] - other.shares[at]).powi(2)).sum().sqrt()
}

test "no cell is nearer to a blend than its own" (seed: u64, is_whole: Bool) {
  section = Section(model(), holding([]), is_whole)
  var rng = random.new(seed), shares = copy section.base
  cuts = [0, rng.below(section.span + 1), rng.below(section.span + 1), section.span].sorted()
  for at, axis in section.axes { shares[axis] += cuts[at + 1] - cuts[at] }

  blend = blend_from(shares)
  cell = section.cell_near(blend) else panic("it's in the triangle")
  least = distance(blend, section.blend_at(cell))
  expect all_cells().all(other => distance(blend, section.blend_at(other)) >= least)
}

test "a blend off the triangle has no cell" {
  section = Section(model(), holding([(2, 20_000)]), false)
  expect section.cell_near(blend_from([400_000, 300_000, 30_000, 270_000])) is none
  expect section.cell_near(blend_from([200_000, 400_000, 20_000, 380_000])) is none
}

test "an ingredient is held within its tested range, though its average rounds to outside it" {
  // c is 2.3% in 99 blends and 12.3% in one, so its average of 2.4% would round to 2%.
  var text = "a,b,c,d,gloss,shrinkage\n40,40,12.3,7.7,1,\n"
  for a in 0..11 {
    for b in 0..9 { text += "{5 * a},{5 * b},2.3,{97 - 5 * a - 5 * b}.7,1,\n" }
  }

  expect Section(Model(Sample(read_study(text), :gloss)), holding([]), true).base
    == [0, 0, 24_000, 0]
}
