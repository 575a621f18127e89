// The command line. This is the only module that reads or writes anything.
import cli
import io
import system
import ./fit_report
import ./map_report
import ./plan_report
import ./planner { TileCount }
import ./prediction_report
import ./recipe { BatchWeight }
import ./study { Mistake, Response, Study, read_study }

// Fits mixture models to fired glaze tiles. TILES is a CSV file, with a column of percentages for
// each of 3 to 5 ingredients, and the columns gloss and shrinkage.
type Command =
  | fit(tiles: cli.File)  // fit gloss and shrinkage, and say how well the models fit
  // predict blends such as 45,30,25, in the columns' order
  | predict(tiles: cli.File, blend: Blends)
  | map(tiles: cli.File, MapOptions)    // draw triangular maps of the predictions
  | next(tiles: cli.File, NextOptions)  // propose the tiles to fire next, as recipes in whole grams

type Blends = List<Text> where it.size > 0

data MapOptions {
  only: Response?,           // draw just this response
  hold: List<(Text, Text)>,  // keep an ingredient at this percentage, and out of the triangle
  whole: Bool,               // show every blend, and not just those near the tiles
}

data NextOptions {
  batch: BatchWeight = 100,  // the weight of each recipe
  count: TileCount = 5,      // how many tiles to propose
  csv: Bool,                 // print percentages, as rows to add to TILES
}

Command is cli.Cli
NextOptions is cli.Cli { batch as "--batch GRAMS", count as "-n --count" }
MapOptions is cli.Cli { only as "--only", hold as "--hold NAME=PERCENT" }

fn load(file: cli.File) -> Study {
  read_study(io.read_text(file.path())) catch Mistake(e) {
    fail Mistake { message: "{file.text()}: {e.message}" }
  }
}

fn responses_for(options: MapOptions) -> List<Response> {
  Response.all.filter(response => options.only is none or options.only == response)
}

fn run(command: Command) -> Text {
  // Each report is passed on as it is, and is for the file and the options that were given.
  claim if succeeds {
    any load(file) returned study {
      match command {
        :fit(tiles) => file == tiles and result == fit_report.report(study)
        :predict(tiles, blends) =>
          file == tiles and result == prediction_report.report(study, blends)
        :map(tiles, options) => file == tiles
          and result
            == map_report.report(study, responses_for(options), options.hold, options.whole)
        :next(tiles, options) => file == tiles
          and result
            == if options.csv {
              plan_report.as_rows(study, options.batch, options.count)
            } else {
              plan_report.as_table(study, options.batch, options.count)
            }
      }
    }
  }

  match command {
    :fit(tiles) => fit_report.report(load(tiles))
    :predict(tiles, blends) => prediction_report.report(load(tiles), blends)
    :map(tiles, options) => {
      map_report.report(load(tiles), responses_for(options), options.hold, options.whole)
    }
    :next(tiles, options) => {
      study = load(tiles)

      // These go to standard error, so that they're seen when --csv is appended to the file.
      for caution in plan_report.cautions(study, options.batch) {
        io.print_error("glaze: caution: {caution}")
      }

      if options.csv {
        return plan_report.as_rows(study, options.batch, options.count)
      }

      plan_report.as_table(study, options.batch, options.count)
    }
  }
}

fn main() -> u8 {
  // It runs the command, and prints just its report, unless it says that output was lost.
  claim after cli.read<Command>(_, _, _, _, _) returned asked { run(asked) called }
  claim every run(_) returned output { result == 3 or io.printed() == output }

  command = cli.read<Command>("glaze") catch e { return cli.report(e) }
  output = run(command) catch e {
    return match e {
      Mistake(mistake) => io.report(1, "glaze: {system.unquoted_line(mistake.message)}")
      io.Error(reason) => io.report(2, "glaze: {reason}")
    }
  }

  io.with_stdout(add => add(output)) catch e { return io.report(3, "glaze: output was lost: {e}") }
  0
}
