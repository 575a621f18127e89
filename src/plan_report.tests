import random
import ./batch { Step }
import ./blend { percent_text }
import ./examples { IngredientCount, drawn_rounding, every_rounding, labeled_study }
import ./fit_report
import ./recipe { BatchWeight }
import ./rounding { usual_rounding }
import ./study { read_study }

test "a plan is shown in grams, or as rows in percent" {
  study = labeled_study("min,10,20,5,,\n,75,20,5,1,1\n,10,85,5,1,1\n")
  expect as_table(study, Batch(250), 1) == """
    Grams for a batch of 250 g. For fewer tiles, take them from the top.

    #   a   b    c  why
    1  25  50  175  measures something that no tile does yet

    """
  expect as_rows(study, Batch(250), 1) == ",10,20,70,,\n"
}

fn refusal_for(limits: Str, step: Step = 1) -> Text {
  _ = plan_for(labeled_study(limits), Batch(100, step), 1) catch e { return e.message }
  "no refusal"
}

test "limits that can't be kept are explained" {
  start = "no recipe for 100 g keeps the limits: in whole grams, the"
  expect refusal_for("min,50,40,20,,") == "{start} minimums come to 110 g"
  expect refusal_for("max,33.4,33.4,33.4,,") == "{start} maximums come to only 99 g"
}

test "limits that can't be kept in steps are explained in grams" {
  start = "no recipe for 100 g in steps of 10 g keeps the limits:"
  expect refusal_for("min,31,31,31,,", 10) == "{start} in whole steps, the minimums come to 120 g"
  expect refusal_for("max,39,39,39,,", 10)
    == "{start} in whole steps, the maximums come to only 90 g"
  expect refusal_for("min,,12,,,\nmax,,18,,,", 10)
    == "{start} no whole number of steps makes b 12 to 18%"
}

test "rows follow the file's own columns, and thirds still total 100%" {
  study = read_study("gloss,c,tile,a,notes,b,shrinkage\n,33,min,33,,33,")
  expect as_rows(study, Batch(3), 2)
    == "\n,33.3333,,33.3333,,33.3334,\n,33.3333,,33.3333,,33.3334,\n"
  expect as_table(study, Batch(3), 1).contains("#  c  a  b  why\n1  1  1  1  ")
}

// In 300 g, these limits allow just 1 g of cobalt.
const cobalt_limits = """
  tile,spar,silica,cobalt,whiting,gloss,shrinkage
  min,30,20,0.2,10,,
  max,60,40,0.5,30,,

  """

test "1 g of cobalt is one percentage" {
  rows = as_rows(read_study(cobalt_limits), Batch(300), 10)
  expect rows.count(",0.3333,") == 10
}

test "an ingredient that only the step keeps from varying is one percentage, with a caution" {
  (study, batch) = (read_study(cobalt_limits), Batch(1500, 5))
  expect cautions(study, Batch(1500)).is_empty()
  expect cautions(study, batch) == [
    "the limits allow only 5 g of cobalt in 1500 g in steps of 5 g, so these tiles won't vary it",
  ]

  expect as_rows(study, batch, 10).count(",0.3333,") == 10
}

test "a blend is repeated only if the steps can make it" {
  study = labeled_study("min,20,30,40,,\n" + ",25,35,40,1,1\n,20,35,45,1,1\n,25,30,45,1,1\n")
  expect as_rows(study, Batch(100, 5), 12).contains(",25,35,40,")
  expect Set.of(as_rows(study, Batch(100, 10), 12).lines().map(row => Text(row)))
    == Set.of(["30,30,40", "20,40,40", "20,30,50"].map(blend => ",{blend},,"))
}

test "a fixed cobalt leaves the corners and the middle, and the others take up its rounding" {
  study = read_study(cobalt_limits)
  expect plan_for(study, Batch(300), 6).map(proposal => proposal.recipe.grams) == [
    [90, 120, 1, 89],
    [180, 89, 1, 30],
    [149, 60, 1, 90],
    [149, 120, 1, 30],
    [180, 60, 1, 59],
    [137, 96, 1, 66],
  ]

  expect as_rows(study, Batch(300), 3)
    == ",30,40,0.3333,29.6667,,\n,60,29.6667,0.3333,10,,\n,49.6667,20,0.3333,30,,\n"
}

const middle_cobalt = "tile,spar,cobalt,silica,gloss,shrinkage\n"

test "a fixed colorant between other columns leaves both ends, the middle and a gap" {
  study = read_study("{middle_cobalt}min,50,0.2,30,,\nmax,70,0.5,50,,\n")
  plan = plan_for(study, each(Batch(300), Batch(1500, 5)), 4)
  spar = plan.map(proposal => proposal.recipe.grams[0])
  expect spar[..2].sorted() == [150, 209] and [179, 180].has(spar[2])
  expect plan.map(proposal => proposal.purpose) == [:explore, :explore, :explore, :fill_gap]
}

test "with both ends fired, the middle is next" {
  tiles = """
    min,50.2,0.2,30,,
    max,70,0.5,50,,
    T1,50.3333,0.3333,49.3334,78,
    T2,69.6667,0.3333,30,74,
    """
  expect as_table(read_study(middle_cobalt + tiles), Batch(300), 1) == """
    Grams for a batch of 300 g. For fewer tiles, take them from the top.

    #  spar  cobalt  silica  why
    1   180       1     119  measures something that no tile does yet

    """
}

test "a later plan repeats earlier rows exactly, and fit finds their cobalt fixed" {
  first = as_rows(read_study(cobalt_limits), Batch(300), 13)
  repeats = as_rows(read_study(cobalt_limits + first), Batch(300), 3)
  expect repeats.lines().all(row => first.contains("{row}\n"))
  expect as_table(read_study(cobalt_limits + first), Batch(300), 3).count("a repeat") == 3

  text = fit_report.report(read_study(cobalt_limits + (first + repeats).replace(",,\n", ",50,\n")))
  expect text.starts_with("gloss: 16 tiles, 10 distinct blends, 3 terms\n")
  expect text.contains("cobalt is fixed at 0.3333%, so it has no term.")
}

test "a repeat has its tile's own percentages" {
  tiles = """
    tile,spar,silica,cobalt,whiting,gloss,shrinkage
    min,30,20,0.2,10,,
    max,60,22,0.5,30,,
    T1,30,40,0,30,50,
    T2,49.6666,20,0.3334,30,60,
    T3,49.6666,40,0.3334,10,61,
    T4,60,30,0,10,57,
    T5,30,39.6666,0.3334,30,55,
    T6,50,20,0,30,56,
    T7,60,23,0.3333,16.6667,65,
    T8,42,40,0,18,53,
    T9,40,30,0,30,53,
    T10,60,20.6666,0,19.3334,59,

    """
  expect as_rows(read_study(tiles), Batch(300), 1) == ",49.6666,20,0.3334,30,,\n"
}

test "a fixed ingredient keeps the percentage that every tile has" {
  tiles = """
    tile,cobalt,spar,silica,gloss,shrinkage
    min,0.5,50.5,30,,
    max,0.8,70,50,,
    T1,0.6667,50.6667,48.6666,78,
    T2,0.6667,69.3333,30,74,

    """
  expect as_rows(read_study(tiles), Batch(300), 1) == ",0.6667,60,39.3333,,\n"
}

// Returns a file whose limits allow some recipe, and often just its weight of an ingredient.
fn narrow_limits(edit rng: random.Rng, count: IngredientCount, weight: BatchWeight) -> Text {
  cuts = (List.filled_by(count - 1, _ => rng.below(weight + 1)) + [0, weight]).sorted()
  var lows = "min", highs = "max"
  for at in 0..count {
    grams = cuts[at + 1] - cuts[at]
    reach = if rng.chance(0.4) { 0 } else { rng.below(weight) }
    lows += ",{percent_text(max(grams - reach, 0) * whole / weight)}"
    highs += ",{percent_text((min(grams + reach, weight) * whole).ceil_div(weight))}"
  }

  "tile,{"a,b,c,d,e,"[..2 * count]}gloss,shrinkage\n{lows},,\n{highs},,\n"
}

test "what a batch can't vary has one percentage, in a plan and in the one that carries it on" (
  seed: u64,
  count: IngredientCount,
) {
  var rng = random.new(seed)
  weight = 1 + rng.below(1000)
  top = narrow_limits(edit rng, count, weight)
  study = read_study(top)
  first = as_rows(study, Batch(weight), 4)
  later = as_rows(read_study(top + first), Batch(weight), 3)
  expect first + later == as_rows(study, Batch(weight), 7)

  tiles = read_study(top + first + later).tiles
  for at, name in study.names() {
    is_cautioned = cautions(study, Batch(weight)).any(line => line.contains(" of {name} in "))
    expect (Set.of(tiles.map(tile => tile.blend.shares[at])).size == 1) == is_cautioned
  }
}

fn line_of(row: [Int], readings: Str) -> Text {
  ",{row.map(share => percent_text(share)).join(",")},{readings}\n"
}

fn rows_in(file: Str) -> List<List<Int>> {
  read_study(file).tiles.map(tile => tile.blend.shares.map(share => Int(share)))
}

fn grams_of(proposal: Proposal) -> List<Int> { proposal.recipe.grams.map(each => Int(each)) }

test "a tile counts as its recipe however it's rounded, and a repeat of it is one to fit" (
  seed: u64,
  count: IngredientCount,
) {
  set_time_limit(120s)
  var rng = random.new(seed)
  weight = 1 + rng.below([20, 1000, 1000, 3_000_000, 1_000_000_000][rng.below(5)])
  top = narrow_limits(edit rng, count, weight)

  // The two files differ only in their rounding. Some blends have their readings on two tiles.
  var file = copy top, other = copy top
  for proposal in plan_for(read_study(top), Batch(weight), 1 + rng.below(8)) {
    for readings in ["1,1", ",", "1,", "1, ,1"][rng.below(4)].words() {
      file += line_of(drawn_rounding(edit rng, grams_of(proposal)), readings)
      other += line_of(every_rounding(grams_of(proposal))[0], readings)
    }
  }

  plan = plan_for(read_study(file), Batch(weight), 6)
  (tiles, rows) = (rows_in(file), rows_in(file + as_rows(read_study(file), Batch(weight), 6)))
  for at, proposal in plan {
    (row, roundings) = (rows[tiles.size + at], every_rounding(grams_of(proposal)))
    if tiles.first_where(tile => roundings.has(tile)) is some(tile) { expect row == tile }
    if proposal.purpose is :repeat | :confirm { expect rows[..tiles.size + at].has(row) }
  }

  // In a larger batch, a row can match several recipes.
  if weight <= 500_000 {
    expect as_table(read_study(file), Batch(weight), 6)
      == as_table(read_study(other), Batch(weight), 6)
  }
}

// Returns a file whose limits leave two ingredients free, and allow each other one a single weight.
fn colorant_limits(edit rng: random.Rng, count: IngredientCount, weight: BatchWeight) -> Text {
  var lows =
    List.filled_by(count, at => if at < 2 { 0 } else { (1 + rng.below(5)) * whole / weight })
  rng.shuffle(edit lows)
  highs = lows.map(low => if low == 0 { whole } else { low + 1 })
  "tile,{"a,b,c,d,e,"[..2 * count]}gloss,shrinkage\nmin{line_of(lows, ",")}max{line_of(highs, ",")}"
}

test "what's fixed in the file and by the limits stays fixed, if any rounding lets it" (
  seed: u64,
  count: IngredientCount,
) {
  var rng = random.new(seed)
  weight = 30 + rng.below(1000)
  top = if each(true, false) {
    colorant_limits(edit rng, count, weight)
  } else {
    narrow_limits(edit rng, count, weight)
  }

  cautioned = cautions(read_study(top), Batch(weight)).join("")
  fixed = List
    .filled_by(count, at => at)
    .filter(at => cautioned.contains(" of {"abcde"[at..at + 1]} in "))

  // A tile may have a gram moved, so that the file varies what the limits fix.
  var file = copy top
  for proposal in plan_for(read_study(top), Batch(weight), 1 + rng.below(2)) {
    var grams = grams_of(proposal)
    grams[grams.find_max_by(each => each) else panic("there are some")] -= 1
    grams[rng.below(count)] += 1
    file += line_of(drawn_rounding(edit rng, grams), if rng.chance(0.5) { "1,1" } else { "," })
  }

  tiles = rows_in(file)
  rows = rows_in(top + as_rows(read_study(file), Batch(weight), 6))
  for place, proposal in plan_for(read_study(file), Batch(weight), 6) {
    (grams, row) = (grams_of(proposal), rows[place])
    errors = List.filled_by(count, at => tiles[0][at] * weight - grams[at] * whole)
    kept =
      fixed.filter(at => errors[at].abs() < weight and tiles.all(tile => tile[at] == tiles[0][at]))
    keeping = every_rounding(grams).filter(each => kept.all(at => each[at] == tiles[0][at]))
    if keeping.is_empty() or (kept.is_empty() and not tiles.has(row)) {
      expect row == usual_rounding(proposal.recipe).shares.map(share => Int(share))
    } else {
      expect keeping.has(row)
    }

    // If those percentages suit every recipe, the new rows agree on the other fixed ones too.
    if kept.sum(at => errors[at]).abs() < weight and not tiles.has(row) {
      expect rows.all(other => tiles.has(other) or fixed.all(at => other[at] == row[at]))
    }
  }
}
