// The proofs begin after the file is read, and end before a table is laid out. These tests cover
// both ends, by running the real main on files whose numbers they chose, and reading what it
// prints.
import random
import server/scenarios { run_command, write_file }
import ./examples { IngredientCount, with_tiles }

// Percentages are in tenths here, so that nothing is shared with the program's own arithmetic.
data Row { tenths: List<Int>, gloss: Int?, shrinkage: Int? }

data Sheet { columns: List<Text>, lows: List<Int>, highs: List<Int>, rows: List<Row> }

fn percent(tenths: Int) -> Text { "{tenths / 10}.{tenths % 10}" }

fn random_tenths(edit rng: random.Rng, count: Int) -> List<Int> {
  cuts = (List.filled_by(count - 1, _ => 125 * rng.below(9)) + [0, 1000]).sorted()
  List.filled_by(count, at => cuts[at + 1] - cuts[at])
}

// Shares out again what the free ingredients have, and leaves the others as they are.
fn remixed(edit rng: random.Rng, take tenths: List<Int>, free: [Int]) -> List<Int> {
  eighths = free.sum(at => tenths[at]) / 125
  for at in free { tenths[at] = 0 }
  for _ in 0..eighths { tenths[free[rng.below(free.size)]] += 125 }
  tenths
}

fn random_reading(edit rng: random.Rng) -> Int? {
  if rng.chance(0.2) { none } else { rng.below(100) }
}

fn random_sheet(edit rng: random.Rng, count: IngredientCount) -> Sheet {
  var columns: List<Text> = ["tile", "notes", "gloss", "shrinkage"]
  columns += List.filled_by(count, at => "i{at}")
  rng.shuffle(edit columns)

  blends = List.filled_by(count + rng.below(10), _ => random_tenths(edit rng, count))
  var rows = List.filled_by(2 * blends.size, _ => Row {
    tenths: blends[rng.below(blends.size)],
    gloss: random_reading(edit rng),
    shrinkage: random_reading(edit rng),
  })

  // Some sheets fix ingredients, in every row or just in those with a gloss.
  if rng.chance(0.4) {
    is_for_both = rng.chance(0.5)
    var free = List.filled_by(count, at => at)
    rng.shuffle(edit free)
    free.truncate(2 + rng.below(count - 2))
    for edit row in rows {
      if is_for_both or row.gloss is not none { row.tenths = remixed(edit rng, blends[0], free) }
    }
  }

  lows = List.filled_by(count, _ => rng.below(1200 / count))
  Sheet { columns, highs: lows.map(low => low + rng.below(1001 - low)), lows, rows }
}

fn Sheet.names(self) -> List<Text> { @columns.filter(column => column.starts_with("i")) }

fn Sheet.line(self, label: Str, row: Row) -> Text {
  cells = @columns.map(column => match column {
    "tile" => "{label}"
    "notes" => "\"thin, 12%\""
    "gloss" => row.gloss.map(reading => "{reading}") else ""
    "shrinkage" => row.shrinkage.map(reading => "{reading}") else ""
    else => percent(row.tenths[@names().find(column) else panic("it's an ingredient")])
  })

  "{cells.join(",")}\n"
}

// Runs a test's commands on a machine where the file "tiles" holds this sheet.
fn with_sheet(edit rng: random.Rng, sheet: Sheet, scene: fn()) {
  var lines = List.filled_by(sheet.rows.size, at => sheet.line("T{at}", sheet.rows[at]))
  lines.push(sheet.line("min", Row { tenths: sheet.lows, gloss: none, shrinkage: none }))
  lines.push(sheet.line("max", Row { tenths: sheet.highs, gloss: none, shrinkage: none }))
  rng.shuffle(edit lines)
  text = "{sheet.columns.join(",")}\n{lines.join("")}"
  with_tiles(text, scene)
}

fn Sheet.fired(self, response: Str) -> List<List<Int>> {
  @rows
    .filter(row => (if response == "gloss" { row.gloss } else { row.shrinkage }) is not none)
    .map(row => row.tenths)
}

fn fixed_in(fired: [List<Int>]) -> List<Int> {
  List.filled_by(fired[0].size, at => at).filter(at => fired.all(tile => tile[at] == fired[0][at]))
}

fn stdout_lines(command: Str) -> List<Text> {
  run_command(command).stdout.lines().map(line => "{line}")
}

fn is_unfitted(response: Str) -> Bool {
  ran = run_command("fit tiles")
  (ran.stdout + ran.stderr).contains("{response} can't be fitted")
}

fn words_of(line: Str) -> List<Text> { line.words().map(word => "{word}") }

test "fit counts a repeat once, and lists each ingredient that varies and no term twice" (
  seed: u64,
  count: IngredientCount,
) with scenarios {
  var rng = random.new(seed)
  sheet = random_sheet(edit rng, count)
  with_sheet(edit rng, sheet, () => {
    lines = stdout_lines("fit tiles")
    for response in ["gloss", "shrinkage"] {
      at = lines.find_where(line => line.starts_with("{response}: ")) else {
        expect is_unfitted(response)
        continue
      }

      table = lines[at + 3..].split_where(line => line.is_empty())[0]
      terms = table.map(line => "{line.trim().cut_text("  ").0}")
      fired = sheet.fired(response)
      distinct = Set.of(fired).size
      expect lines[at]
        == "{response}: {fired.size} tiles, {distinct} distinct blends, {terms.size} terms"
      expect Set.of(terms).size == terms.size <= distinct

      fixed = fixed_in(fired).map(ingredient => sheet.names()[ingredient])
      expect terms[..count - fixed.size] == sheet.names().filter(name => not fixed.has(name))
      for place, name in fixed {
        expect not terms.any(term => term.contains(name))
        expect lines[at + 4 + table.size + place].starts_with("  {name} is fixed at ")
      }
    }
  })
}

test "predict marks just the blends outside the file's tiles, and gives numbers where it can" (
  seed: u64,
  count: IngredientCount,
) with scenarios {
  var rng = random.new(seed)
  sheet = random_sheet(edit rng, count)
  blends = List.filled_by(8, _ => random_tenths(edit rng, count))
    + sheet.rows[..4].map(row => remixed(edit rng, row.tenths, [0, 1 + rng.below(count - 1)]))
  typed = blends.map(blend => blend.map(tenths => percent(tenths)).join(","))
  with_sheet(edit rng, sheet, () => {
    lines = stdout_lines("predict tiles {typed.join(" ")}")
    heading = lines.first() else {
      expect is_unfitted("gloss") and is_unfitted("shrinkage")
      return
    }

    for at, blend in blends {
      line = lines[at + 1]
      expect words_of(line)[..count].map(word => word.to_float())
        == blend.map(tenths => some(F64(tenths) / 10))

      cells = line.split_text("  ").map(cell => Text(cell.trim())).filter(cell => cell != "")
      for column, response in words_of(heading)[count..] {
        fired = sheet.fired(response)
        is_inside = every ingredient, tenths in blend {
          fired.any(tile => tile[ingredient] <= tenths)
            and fired.any(tile => tile[ingredient] >= tenths)
        }

        cell = cells[count + column]
        expect cell.contains("*") == not is_inside
        if fixed_in(fired).all(ingredient => blend[ingredient] == fired[0][ingredient]) {
          expect cell.cut_text(" +/- ").0.to_float() is not none
        } else {
          expect cell == "unknown *"
        }
      }
    }
  })
}

test "each map holds its response's fixed ingredients, or else a line names one" (
  seed: u64,
  count: IngredientCount,
) with scenarios {
  var rng = random.new(seed)
  sheet = random_sheet(edit rng, count)
  names = sheet.names()
  holds = names[..rng.below(count - 2)].map(name => " --hold {name}={percent(125 * rng.below(2))}")
  with_sheet(edit rng, sheet, () => {
    ran = run_command("map tiles{holds.join("")}")
    expect ran.exit_code == if ran.stdout.contains("A: more") { 0 } else { 1 }
    if ran.stderr.contains("leave nothing") { return }

    for response in ["gloss", "shrinkage"] {
      if is_unfitted(response) { continue }
      fired = sheet.fired(response)
      fixed = fixed_in(fired).map(at => (names[at], F64(fired[0][at]) / 10))
      if (ran.stdout + ran.stderr).cut_text("{response} can't be mapped").1 is some(rest) {
        reason = rest.lines()[0].cut(';').0
        expect fixed.any(((name, share)) => reason.contains("{name} at {share}%"))
        expect not ran.stdout.lines().any(line => line.cut(',').0 == response)
      } else {
        expect ran.stdout.lines().any(line => {
          line.cut(',').0 == response
            and fixed.all(((name, share)) => line.contains("{name} held at {share}%"))
        })
      }
    }
  })
}

test "next prints grams and rows that keep the file's limits and the step, if any can" (
  seed: u64,
  count: IngredientCount,
) with scenarios {
  var rng = random.new(seed)
  sheet = random_sheet(edit rng, count)
  step = each(1, 2 + rng.below(1000))
  steps = 1 + rng.below([20, 1000, 1_000_000_000 / step][rng.below(3)])
  batch = steps * step - if rng.chance(0.1) { rng.below(step) } else { 0 }
  least = sheet.lows.map(low => ((low * batch + 999) / 1000).round_up(step))
  most = sheet.highs.map(high => high * batch / 1000 / step * step)
  is_possible = batch % step == 0
    and least.sum() <= batch <= most.sum()
    and every at in 0..count { least[at] <= most[at] }
  with_sheet(edit rng, sheet, () => {
    command = "next tiles -n 2 --batch {batch} --step {step}"
    if not is_possible {
      for refused in [run_command(command), run_command("{command} --csv")] {
        expect refused.exit_code == 1 and refused.stdout == ""
      }

      return
    }

    table = stdout_lines(command)
    rows = stdout_lines("{command} --csv")
    expect table.size == 5 and rows.size == 2 and words_of(table[2])[1..=count] == sheet.names()
    for at, row in rows {
      grams = words_of(table[at + 3])[1..=count].filter_map(word => word.to_int())
      expect grams.size == count and grams.sum() == batch and grams.all(each => each % step == 0)

      var total = 0.0
      for ingredient, name in sheet.names() {
        expect least[ingredient] <= grams[ingredient] <= most[ingredient]
        column = sheet.columns.find(name) else panic("it has a column")
        share = row.split(',').list()[column].to_float() else panic("it's a number")
        expect share.is_near(100 * F64(grams[ingredient]) / F64(batch), 0.0001)
        total += share
      }

      expect total.is_near(100, 1e-9)
    }
  })
}

test "a plan from scratch can be fitted once it's fired, and next names what never varies" (
  seed: u64,
  count: IngredientCount,
) with scenarios {
  var rng = random.new(seed), sheet = random_sheet(edit rng, count)
  center = random_tenths(edit rng, count)
  reach = List.filled_by(count, _ => rng.below([5, 50, 500, 500][rng.below(4)]))
  sheet.rows = []
  sheet.lows = List.filled_by(count, at => max(center[at] - reach[at], 0))
  sheet.highs = List.filled_by(count, at => min(center[at] + reach[at], 1000))
  batch = 8 * (1 + rng.below(125))  // It can weigh out the center, which is in eighths.
  with_sheet(edit rng, sheet, () => {
    command = "next tiles -n {count} --batch {batch}"
    planned = run_command(command)
    expect planned.exit_code == 0

    recipes = planned.stdout.lines()[3..].map(line => copy words_of(line)[1..=count])
    for at, name in sheet.names() {
      is_fixed = recipes.all(grams => grams[at] == recipes[0][at])
      expect planned.stderr.contains(" {recipes[0][at]} g of {name} ") == is_fixed
    }

    if planned.stderr.lines().size == count { return }  // There's just one recipe.
    gloss = sheet.columns.find("gloss") else panic("it has a column")
    var text = "{sheet.columns.join(",")}\n"
    for row in stdout_lines("{command} --csv") {
      var cells = row.split(',').map(cell => Text(cell))
      cells[gloss] = "50"
      text += "{cells.join(",")}\n"
    }

    write_file("tiles", text)
    expect not is_unfitted("gloss")
    expect run_command("fit tiles").stdout.count(" is fixed at ") == planned.stderr.lines().size
  })
}
