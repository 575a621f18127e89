// Runs the real `find` on drawn files, and checks what it prints against the rules in README.md and
// NOTES.md. Nothing here is shared with the code of `find`, apart from the fitted models.
import math { pi }
import random
import server/scenarios { CommandResult, run_command }
import ./blend { Share, percent_text }
import ./examples { IngredientCount, blend_from, drawn_rounding, every_rounding, with_tiles }
import ./model { Model }
import ./sample { Sample }
import ./study { Response, read_study }

const whole = 1_000_000

data Aim { response: Response, low: F64?, high: F64? }

// Percentages are in parts per million.
data Trial {
  tiles: List<List<Int>>,
  readings: List<[Int?; 2]>,
  lows: List<Int>,
  highs: List<Int>,
  holds: List<(Int, Int)>,
  aims: List<Aim>,
  batch: Int,
  step: Int,
}

fn drawn_split(edit rng: random.Rng, count: Int, total: Int) -> List<Int> {
  cuts = (List.filled_by(count - 1, _ => rng.below(total + 1)) + [0, total]).sorted()
  List.filled_by(count, at => cuts[at + 1] - cuts[at])
}

fn drawn_aim(edit rng: random.Rng, response: Response, reading: Int?) -> Aim {
  low = F64(10 * (reading else 40) - rng.below(100)) / 10
  match rng.below(4) {
    0 => Aim { response, low, high: none }
    1 => Aim { response, low: none, high: low }
    else => Aim { response, low, high: low + F64(1 + rng.below(40)) }
  }
}

fn drawn_trial(edit rng: random.Rng, count: IngredientCount, steps: Int, step: Int) -> Trial {
  // Some trials fix the last ingredient at a whole step, for both responses or just for gloss.
  fixed = if rng.chance(0.3) { rng.below(steps / 2) * whole / steps } else { none }
  is_for_both = rng.chance(0.5)
  slopes = List.filled_by(2, _ => List.filled_by(count, _ => rng.below(80)))
  var tiles = List<List<Int>>(), readings = List<[Int?; 2]>()
  for _ in 0..count + 1 + rng.below(20) {
    var tile = drawn_split(edit rng, count, 8).map(eighths => eighths * whole / 8)
    has_gloss = rng.chance(0.8)
    if fixed is some(share) and (has_gloss or is_for_both) {
      tile = drawn_split(edit rng, count - 1, whole - share) + [share]
    }

    values = slopes.map(each => List.filled_by(count, at => each[at] * tile[at]).sum() / whole)
    readings.push([
      if has_gloss { values[0] + rng.below(6) } else { none },
      if rng.chance(0.8) { values[1] + rng.below(6) } else { none },
    ])

    tiles.push(tile)
  }

  var holds = List<(Int, Int)>()
  for at in 0..count {
    if rng.chance(0.15) {
      holds.push((at, (rng.below(steps / 2) * whole).ceil_div(steps)))
    }
  }

  responses: List<Response> = [[:gloss], [:shrinkage], Response.all.map(each => each)][rng.below(3)]
  Trial {
    lows: List.filled_by(count, _ => if rng.chance(0.7) { 0 } else { 1000 * rng.below(150) }),
    highs: List.filled_by(count, _ => if rng.chance(0.7) { whole } else { 500_000 }),
    aims: responses.map(response => drawn_aim(edit rng, response, readings[0][Int(response)])),
    tiles,
    readings,
    holds,
    batch: steps * step,
    step,
  }
}

// Returns a trial whose few tiles were weighed in its own steps, and rounded in any way. Its limits
// and holds are those tiles' percentages, and every candidate is on target.
fn weighed_trial(edit rng: random.Rng, count: IngredientCount, steps: Int, step: Int) -> Trial {
  recipes = List.filled_by(count + 1 + rng.below(3), _ => drawn_split(edit rng, count, steps))
  var tiles = List<List<Int>>(), readings = List<[Int?; 2]>()
  for _ in 0..1 + rng.below(6) {
    tiles.push(drawn_rounding(edit rng, recipes[rng.below(recipes.size)]))
    readings.push([if rng.chance(0.5) { 50 } else { none }, if rng.chance(0.5) { 9 } else { none }])
  }

  for recipe in recipes {
    tiles.push(drawn_rounding(edit rng, recipe))
    readings.push([50, 9])
  }

  kept = copy tiles[tiles.size - 1]
  var lows = List.filled(count, 0), highs = List.filled(count, whole), holds = List<(Int, Int)>()
  for at, share in kept {
    if rng.chance(0.15) { lows[at] = min(share, tiles[rng.below(tiles.size)][at]) }
    if rng.chance(0.15) { highs[at] = max(share, tiles[rng.below(tiles.size)][at]) }
    if rng.chance(0.15) { holds.push((at, share)) }
  }

  responses: List<Response> = [[:gloss], [:shrinkage], Response.all.map(each => each)][rng.below(3)]
  aims = responses.map(response => Aim { response, low: 0, high: none })
  Trial { tiles, readings, lows, highs, holds, aims, batch: steps * step, step }
}

fn Trial.can_be_fitted(self) -> Bool {
  study = read_study(@file())
  for aim in @aims {
    _ = Model(Sample(study, aim.response)) catch _ { return false }
  }

  true
}

// The largest makes a batch in which several whole weights would count as one percentage.
fn drawn_step(seed: u64) -> Int { [2, 5, 7, 50, 6_000_000][Int(seed % 5)] }

fn percentages(shares: [Int]) -> Text { shares.map(share => percent_text(share)).join(",") }

fn Trial.file(self) -> Text {
  var text = "tile,{"a,b,c,d,e,"[..2 * @lows.size]}gloss,shrinkage\n"
  text += "min,{percentages(@lows)},,\nmax,{percentages(@highs)},,\n"
  for at, tile in @tiles {
    readings = @readings[at].map(reading => reading.map(each => "{each}") else "")
    text += ",{percentages(tile)},{readings.join(",")}\n"
  }

  text
}

fn Trial.command(self) -> Text {
  var text = "find tiles --batch {@batch}"
  if @step > 1 { text += " --step {@step}" }
  for aim in @aims {
    (low, high) = (aim.low.map(end => "{end}") else "", aim.high.map(end => "{end}") else "")
    text += " --{aim.response} {low}..{high}"
  }

  for (at, share) in @holds {
    text += " --hold {"abcde"[at..at + 1]}={percent_text(share)}"
  }

  text
}

fn Trial.run(self, scene: fn()) { with_tiles(@file(), scene) }

fn Trial.counts_as(self, grams: Int, share: Int) -> Bool {
  (grams * whole - share * @batch).abs() < @batch
}

// Returns the least and the most of an ingredient among the tiles with a reading, if there are any.
fn Trial.tested(self, response: Response, at: Int) -> (Int, Int)? {
  fired = List
    .filled_by(@tiles.size, tile => tile)
    .filter(tile => @readings[tile][Int(response)] is not none)
    .map(tile => @tiles[tile][at])
  (try fired.min(), try fired.max())
}

// Whether a row keeps the holds, and is inside the tested ranges of each target.
fn Trial.is_inside(self, row: [Int]) -> Bool {
  @holds.all(((at, share)) => row[at] == share) and every at, share in row {
    @aims.all(aim => @tested(aim.response, at) is some((low, high)) and low <= share <= high)
  }
}

// Whether each weight is so too, either exactly or as the held or fixed percentage it counts as.
fn Trial.is_inside_as_weighed(self, recipe: [Int]) -> Bool {
  for at, grams in recipe {
    var pins = @holds.filter(hold => hold.0 == at).map(hold => hold.1)
    if not pins.all(share => @counts_as(grams, share)) { return false }
    var ranges = List<(Int, Int)>()
    for response in Response.all {
      (low, high) = @tested(response, at) else continue
      if @aims.any(aim => aim.response == response) { ranges.push((low, high)) }
      if low == high and @counts_as(grams, low) { pins.push(low) }
    }

    amount = pins.first().map(share => share * @batch) else grams * whole
    if not ranges.all(((low, high)) => low * @batch <= amount <= high * @batch) { return false }
  }

  true
}

fn Trial.keeps_limits(self, recipe: [Int]) -> Bool {
  every at, grams in recipe { @lows[at] * @batch <= grams * whole <= @highs[at] * @batch }
}

fn Trial.is_candidate(self, recipe: [Int]) -> Bool {
  if recipe.sum() != @batch or recipe.any(grams => grams % @step != 0) { return false }
  @keeps_limits(recipe)
    and (@is_inside_as_weighed(recipe) or every_rounding(recipe).any(row => @is_inside(row)))
}

// Returns every way to weigh out a total, with more of the first ingredients first.
fn all_recipes(count: Int, total: Int, step: Int) -> List<List<Int>> {
  if count == 1 { return [[total]] }
  var all = List<List<Int>>()
  for left in 0..=total by step {
    for rest in all_recipes(count - 1, left, step) { all.push([total - left] + rest) }
  }

  all
}

fn Aim.is_met_by(self, printed: Str) -> Bool {
  value = printed.to_float() else panic("{printed} isn't a number")
  (@low else value) <= value <= (@high else value)
}

// Student's t by the finite series in Abramowitz and Stegun, 26.7.3 and 26.7.4.
fn plain_t_below(t: F64, freedom: Int) -> F64 {
  angle = (t / F64(freedom).sqrt()).atan()
  var sum = 0.0, term = if freedom % 2 == 0 { 1.0 } else { angle.cos() }
  for power in freedom % 2..freedom - 1 by 2 {
    sum += term
    term *= angle.cos().powi(2) * F64(power + 1) / F64(power + 2)
  }

  within = if freedom % 2 == 0 { angle.sin() * sum } else { 2 * (angle + angle.sin() * sum) / pi }
  (1 + within) / 2
}

// Returns the t at the end of a 95% margin.
fn plain_margin_t(freedom: Int) -> F64 {
  var t = 0.0
  for halvings in 0..60 {
    step = 16 * 0.5.powi(halvings)
    if plain_t_below(t + step, freedom) < 0.975 { t += step }
  }

  t
}

// Returns the rows that `find` should list, as grams and then a chance. Whole steps have to be
// exact percentages.
fn Trial.expected_rows(self, count: Int) -> List<List<Int>> {
  var left = all_recipes(@lows.size, @batch, @step)
    .filter(recipe => @is_candidate(recipe))
    .map(recipe => { (recipe, 1.0) })

  for aim in @aims {
    model = Model(Sample(read_study(@file()), aim.response)) catch _ { return [] }
    freedom = model.noise?.freedom else return []
    margin_t = plain_margin_t(freedom)
    left = left.filter_map(((recipe, chance)) => {
      predicted = model.predict(blend_from(recipe.map(grams => Share(grams * whole / @batch))))
      if not aim.is_met_by(predicted.value.round_to(1).to_fixed(1)) { return none }
      scale = (predicted.margin else panic("it has freedom")) / margin_t
      high = aim.high.map(end => plain_t_below((end - predicted.value) / scale, freedom)) else 1.0
      low = aim.low.map(end => plain_t_below((end - predicted.value) / scale, freedom)) else 0.0
      (recipe, chance * (high - low))
    })
  }

  var rows = List<List<Int>>()
  while rows.size < count {
    top = left.map(each => each.1.round_to(6)).max() else break
    (best, chance) = left.first_where(each => each.1.round_to(6) == top) else panic("it's there")
    rows.push(best + [(100 * chance + 1e-7).floor().to_int_clamped(0, 99)])
    left = left.filter(((recipe, _)) => {
      any at, grams in recipe { 100 * (grams - best[at]).abs() >= 5 * @batch }
    })
  }

  rows
}

// Returns the cells of a table that starts on this line, with its heading first.
fn table_in(ran: CommandResult, start: Int) -> List<List<Text>> {
  lines = ran.stdout.lines()[start..].split_where(line => line.is_empty())[0].map(line => "{line}")
  lines.map(line => line.split_text("  ").map(cell => Text(cell.trim())).filter(cell => cell != ""))
}

// Returns the percentages that --csv printed.
fn Trial.rows_in(self, ran: CommandResult) -> List<List<Int>> {
  tiles = read_study(@file() + ran.stdout).tiles
  tiles[@tiles.size..].map(tile => tile.blend.shares.map(share => Int(share)))
}

fn numbers_in(cells: [Text]) -> List<Int> {
  cells.map(cell => cell.trim_suffix("%").to_int() else panic("{cell} isn't a number"))
}

test "find lists what a slow model does, and refuses only if that lists nothing" (
  seed: u64,
  count: IngredientCount,
) with scenarios {
  var rng = random.new(seed)
  steps = [[100, 125], [25, 40], [10, 16]][count - 3][rng.below(2)]
  trial = drawn_trial(edit rng, count, steps, each(1, drawn_step(seed)))
  expected = trial.expected_rows(6)
  trial.run(() => {
    ran = run_command("{trial.command()} -n 6")
    if expected.is_empty() {
      expect ran.exit_code == 1 and ran.stdout == ""
    } else {
      expect ran.exit_code == 0 and ran.stderr == ""
      rows = table_in(ran, 2)[1..]
      expect rows.map(row => numbers_in(row[1..count + 2])) == expected

      // The predictions are those of the weights that are shown.
      blends =
        expected.map(row => percentages(row[..count].map(grams => grams * whole / trial.batch)))
      cells = table_in(run_command("predict tiles {blends.join(" ")}"), 0)[1..]
      expect rows.map(row => copy row[count + 2..]) == cells.map(row => copy row[count..])
    }
  })
}

test "each recipe is a candidate, and predict gives its row the same cells, on target" (
  seed: u64,
  count: IngredientCount,
) with scenarios {
  var rng = random.new(seed)
  steps = 3 + rng.below([150, 40, 20][count - 3])
  trial = drawn_trial(edit rng, count, steps, each(1, drawn_step(seed)))
  trial.run(() => {
    (found, csv) = (run_command(trial.command()), run_command("{trial.command()} --csv"))
    expect found.exit_code == csv.exit_code
    if found.exit_code == 1 { return }

    blends = csv.stdout.lines().map(row => Text(row.trim_chars(",")))
    predicted = run_command("predict tiles {blends.join(" ")}")
    (table, cells) = (table_in(found, 2), table_in(predicted, 0))
    expect table.map(row => copy row[count + 2..]) == cells.map(row => copy row[count..])
    expect found.stdout.cut_text("About").1 == predicted.stdout.cut_text("About").1
    for at in 1..table.size {
      recipe = numbers_in(table[at][1..=count])
      expect trial.is_candidate(recipe)

      // A percentage may take up 0.0001 for each of the others that's held or fixed.
      for ingredient, grams in recipe {
        written = cells[at][ingredient].to_float() else panic("it's a number")
        expect written.is_near(100 * F64(grams) / F64(trial.batch), 0.0001 * F64(count))
      }

      for (ingredient, share) in trial.holds { expect cells[at][ingredient] == percent_text(share) }
      for aim in trial.aims {
        cell = cells[at][cells[0].find(aim.response.name) else panic("it has a column")]
        expect aim.is_met_by(cell.cut(' ').0) and not cell.contains("*")
      }
    }
  })
}

// With up to 20 steps, any two recipes are 5% apart, so all that are on target are listed.
test "find lists just the recipes that are inside, however the tiles were rounded" (
  seed: u64,
  count: IngredientCount,
) with scenarios {
  var rng = random.new(seed)
  trial =
    weighed_trial(edit rng, count, 3 + rng.below([18, 12, 7][count - 3]), each(1, drawn_step(seed)))
  if not trial.can_be_fitted() { return }
  all = all_recipes(count, trial.batch, trial.step)
  trial.run(() => {
    ran = run_command("{trial.command()} -n {all.size}")
    expected = all.filter(recipe => trial.is_candidate(recipe))
    if expected.is_empty() {
      expect ran.exit_code == 1 and ran.stderr.starts_with("glaze: there's no recipe for ")
      return
    }

    expect ran.exit_code == 0
    listed = table_in(ran, 2)[1..].map(row => numbers_in(row[1..=count]))
    expect listed.sorted() == expected.sorted()

    rows = trial.rows_in(run_command("{trial.command()} -n {all.size} --csv"))
    for at, recipe in listed {
      expect trial.is_inside(rows[at])
      expect trial.is_inside_as_weighed(recipe) or every_rounding(recipe).has(rows[at])
      fired = trial.tiles.filter(tile => every_rounding(recipe).has(tile) and trial.is_inside(tile))
      if fired.first() is some(tile) { expect rows[at] == tile }
    }
  })
}
