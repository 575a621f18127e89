// The command line. This is the only module that reads or writes anything.
import cli
import io
import system
import ./batch { Batch, Step }
import ./find_report
import ./fit_report
import ./fits { cautions }
import ./holds { read_holds }
import ./map_report
import ./plan_report
import ./prediction_report
import ./quest { Quest, Targets }
import ./recipe { BatchWeight, RecipeCount }
import ./study { Mistake, Response, Study, read_study }
import ./target { Target }

// Fits mixture models to fired glaze tiles. TILES is a CSV file, with a column of percentages for
// each of 3 to 5 ingredients, and the columns gloss and shrinkage.
type Command =
  | fit(tiles: cli.File)  // fit gloss and shrinkage, and say how well the models fit
  // predict blends such as 45,30,25, in the columns' order
  | predict(tiles: cli.File, blend: Blends)
  | map(tiles: cli.File, MapOptions)    // draw triangular maps of the predictions
  | next(tiles: cli.File, NextOptions)  // propose the tiles to fire next, as recipes in whole grams
  | find(tiles: cli.File, FindOptions)  // list the recipes that are likeliest to hit a target

type Blends = List<Text> where it.size > 0

data MapOptions {
  only: Response?,           // draw just this response
  hold: List<(Text, Text)>,  // keep an ingredient at this percentage, and out of the triangle
  whole: Bool,               // show every blend, and not just those near the tiles
}

data NextOptions {
  batch: BatchWeight = 100,  // the weight of each recipe
  step: Step = 1,            // make every weight a multiple of this
  count: RecipeCount = 5,    // how many tiles to propose
  csv: Bool,                 // print percentages, as rows to add to TILES
}

data FindOptions {
  gloss: Target?,            // the gloss to aim for: LOW..HIGH, LOW.. or ..HIGH
  shrinkage: Target?,        // the shrinkage to aim for
  hold: List<(Text, Text)>,  // keep an ingredient at this percentage
  batch: BatchWeight = 100,  // the weight of each recipe
  step: Step = 1,            // make every weight a multiple of this
  count: RecipeCount = 5,    // how many recipes to list
  csv: Bool,                 // print percentages, as rows to add to TILES
} where gloss is not none or shrinkage is not none, "find needs --gloss or --shrinkage"

Command is cli.Cli

NextOptions is cli.Cli {
  batch as "--batch GRAMS", step as "--step GRAMS", count as "-n --count"
}

MapOptions is cli.Cli { only as "--only", hold as "--hold NAME=PERCENT" }

FindOptions is cli.Cli {
  gloss as "--gloss TARGET",
  shrinkage as "--shrinkage TARGET",
  hold as "--hold NAME=PERCENT",
  batch as "--batch GRAMS",
  step as "--step GRAMS",
  count as "-n --count"
}

fn load(file: cli.File) -> Study {
  read_study(io.read_text(file.path())) catch Mistake(e) {
    fail Mistake { message: "{file.text()}: {e.message}" }
  }
}

fn responses_for(options: MapOptions) -> List<Response> {
  Response.all.filter(response => options.only is none or options.only == response)
}

fn quest_for(study: Study, options: FindOptions) -> Quest {
  claim if succeeds {
    any Quest.new(searched, wanted, holds, batch) returned quest {
      identical(result, quest)
        and identical(searched, study)
        and identical(wanted.get(:gloss), options.gloss)
        and identical(wanted.get(:shrinkage), options.shrinkage)
        and holds == read_holds(study.names(), options.hold)
        and batch.weight == options.batch
        and batch.step == options.step
    }
  }

  var targets: Targets = Map()
  if options.gloss is some(target) { targets[:gloss] = target }
  if options.shrinkage is some(target) { targets[:shrinkage] = target }
  held = read_holds(study.names(), options.hold)
  Quest(study, targets, held, Batch(options.batch, options.step))
}

fn find(study: Study, options: FindOptions) -> Text {
  claim if succeeds {
    quest_for(study, options) returns quest
      and result
        == if options.csv {
          find_report.as_rows(study, quest, options.count)
        } else {
          find_report.as_table(study, quest, options.count)
        }
  }

  quest = quest_for(study, options)
  if not quest.is_exhaustive() { io.print_error("Not every recipe was tried.") }
  if not options.csv { return find_report.as_table(study, quest, options.count) }

  rows = find_report.as_rows(study, quest, options.count)
  for fit in quest.fits.fitted {
    for caution in cautions(fit).lines() { io.print_error(caution) }
  }

  rows
}

fn run(command: Command) -> Text {
  // Each report is passed on as it is, and is for the file and the options that were given.
  claim if succeeds {
    any load(file) returned study {
      match command {
        :fit(tiles) => file == tiles and result == fit_report.report(study)
        :predict(tiles, blends) =>
          file == tiles and result == prediction_report.report(study, blends)
        :map(tiles, options) => file == tiles
          and result
            == map_report.report(study, responses_for(options), options.hold, options.whole)
        :next(tiles, options) => file == tiles
          and Batch(options.batch, options.step) returns batch
          and result
            == if options.csv {
              plan_report.as_rows(study, batch, options.count)
            } else {
              plan_report.as_table(study, batch, options.count)
            }
        :find(tiles, options) => file == tiles and any find(searched, asked) returned report {
          identical(searched, study) and identical(asked, options) and result == report
        }
      }
    }
  }

  match command {
    :fit(tiles) => fit_report.report(load(tiles))
    :predict(tiles, blends) => prediction_report.report(load(tiles), blends)
    :map(tiles, options) => {
      map_report.report(load(tiles), responses_for(options), options.hold, options.whole)
    }
    :next(tiles, options) => {
      study = load(tiles)
      batch = Batch(options.batch, options.step)

      // These go to standard error, so that they're seen when --csv is appended to the file.
      for caution in plan_report.cautions(study, batch) {
        io.print_error("glaze: caution: {caution}")
      }

      if options.csv { return plan_report.as_rows(study, batch, options.count) }

      plan_report.as_table(study, batch, options.count)
    }
    :find(tiles, options) => find(load(tiles), options)
  }
}

fn main() -> u8 {
  // It runs the command, and prints just its report, unless it says that output was lost.
  claim after cli.read<Command>(_, _, _, _, _) returned asked { run(asked) called }
  claim every run(_) returned output { result == 3 or io.printed() == output }

  command = cli.read<Command>("glaze") catch e { return cli.report(e) }
  output = run(command) catch e {
    return match e {
      Mistake(mistake) => io.report(1, "glaze: {system.unquoted_line(mistake.message)}")
      io.Error(reason) => io.report(2, "glaze: {reason}")
    }
  }

  io.with_stdout(add => add(output)) catch e { return io.report(3, "glaze: output was lost: {e}") }
  0
}
