// These tests run the real main on a simulated machine.
import server/scenarios { CommandResult, run_command }
import ./examples { celadon, fixed_cobalt, line_blend, three_colorants, with_tiles }

// Returns the output of a command that has to succeed, with nothing on standard error.
fn clean_output(command: Str) -> Text {
  ran = run_command(command)
  expect ran.exit_code == 0 and ran.stderr == ""
  ran.stdout
}

// Shrinkage was read only on the tiles with 5% kaolin.
fn celadon_with_less_shrinkage() -> Text {
  lines = celadon().lines().map(line => {
    is_kept = not line.starts_with("T") or line.split(',').get(4) == "5"
    if is_kept { "{line}\n" } else { "{line.cut_last(',').0},\n" }
  })

  lines.join("")
}

test "it lists the likeliest recipes for two targets" with scenarios {
  with_tiles(celadon(), () => {
    command = "find tiles --gloss 70..80 --shrinkage ..10.5 --batch 250 -n 3"
    expect clean_output(command + each("", " --step 1")) == """
      Grams for a batch of 250 g, likeliest first.

      #  feldspar  silica  whiting  kaolin  chance  gloss         shrinkage
      1       116      79       36      19     96%  75.0 +/- 4.6  9.92 +/- 0.32
      2       129      73       32      16     96%  75.1 +/- 4.7  9.71 +/- 0.32
      3       103      87       38      22     95%  75.1 +/- 4.7  10.06 +/- 0.32

      About 95% of new tiles should fall within the margins.

      """
  })
}

test "--csv prints rows to append, which keep a hold" with scenarios {
  with_tiles(celadon(), () => {
    command = "find tiles --gloss 72.. --shrinkage ..10.8 --hold KAOLIN=10 --batch 250 --csv"
    expect clean_output(command) == """
      ,36.8,34.8,18.4,10,,
      ,40.4,29.6,20,10,,

      """
  })
}

test "it weighs in steps" with scenarios {
  with_tiles(celadon(), () => {
    command = "find tiles --gloss 70..80 --shrinkage ..10.5 --batch 10000 --step 50 -n 3"
    expect clean_output(command) == """
      Grams for a batch of 10000 g, in steps of 50 g, likeliest first.

      #  feldspar  silica  whiting  kaolin  chance  gloss         shrinkage
      1      4700    3100     1450     750     96%  75.0 +/- 4.6  9.93 +/- 0.32
      2      5200    2800     1350     650     96%  75.0 +/- 4.7  9.82 +/- 0.32
      3      4200    3500     1450     850     95%  74.7 +/- 4.7  9.96 +/- 0.32

      About 95% of new tiles should fall within the margins.

      """
    expect clean_output("find tiles --gloss 78..84 --step 5 -n 4") == """
      Grams for a batch of 100 g, in steps of 5 g, likeliest first.

      #  feldspar  silica  whiting  kaolin  chance  gloss         shrinkage
      1        50      30       15       5     79%  81.4 +/- 4.7  9.45 +/- 0.32
      2        35      35       20      10     78%  81.4 +/- 4.8  10.51 +/- 0.33
      3        50      25       20       5     77%  80.1 +/- 4.7  9.89 +/- 0.32
      4        35      30       25      10     75%  80.1 +/- 4.9  10.96 +/- 0.33

      About 95% of new tiles should fall within the margins.

      """
  })
}

test "--csv writes recipes in steps as percentages" with scenarios {
  with_tiles(celadon(), () => {
    command = "find tiles --gloss 72.. --shrinkage ..10.8 --hold kaolin=10 --batch 400 --step 10"
    expect clean_output("{command} --csv") == """
      ,37.5,35,17.5,10,,
      ,35,32.5,22.5,10,,
      ,40,30,20,10,,

      """
  })
}

test "a response with no target has predict's cells and remarks" with scenarios {
  with_tiles(celadon_with_less_shrinkage(), () => {
    command = "find tiles --gloss 78..84 -n 4"
    expect clean_output(command) == """
      Grams for a batch of 100 g, likeliest first.

      #  feldspar  silica  whiting  kaolin  chance  gloss         shrinkage
      1        44      30       19       7     81%  80.9 +/- 4.6  unknown *
      2        50      26       19       5     80%  81.0 +/- 4.7  9.78 +/- 0.32
      3        40      35       17       8     80%  80.8 +/- 4.7  unknown *
      4        44      26       24       6     80%  81.1 +/- 4.7  unknown *

      About 95% of new tiles should fall within the margins.
      * Outside the tested ranges, where the margin can't be trusted.
        shrinkage was tested with kaolin at 5%

      """
  })
}

test "1 g in 300 g counts as a fixed 0.3333%" with scenarios {
  with_tiles(fixed_cobalt, () => {
    command = "find tiles --gloss 62..68 --shrinkage ..9.5 --batch 300 -n 3"
    expect clean_output(command) == """
      Grams for a batch of 300 g, likeliest first.

      #  spar  silica  cobalt  whiting  chance  gloss         shrinkage
      1   145     105       1       49     88%  66.1 +/- 2.5  9.27 +/- 0.32
      2   158      90       1       51     48%  67.6 +/- 2.4  9.40 +/- 0.31

      About 95% of new tiles should fall within the margins.

      """
  })
}

// These have 0 or 1 g of cobalt in 300 g.
const some_cobalt = """
  tile,cobalt,spar,silica,gloss,shrinkage
  T1,0,70,30,60,
  T2,0,50,50,64,
  T3,0,60,40,63,
  T4,0.3333,69.6667,30,74,
  T5,0.3333,50,49.6667,78,
  T6,0.3333,60,39.6667,75,

  """

const gloss_only_remarks = """
  About 95% of new tiles should fall within the margins.
  Caution: the gloss model assumes no blending where the tiles can't test it.

  shrinkage can't be fitted: no tile has a reading

  """

test "1 g in 300 g is inside a tested range that ends at 0.3333%" with scenarios {
  with_tiles(some_cobalt, () => {
    expect clean_output("find tiles --gloss 70..80 --batch 300 -n 3") == """
      Grams for a batch of 300 g, likeliest first.

      #  cobalt  spar  silica  chance  gloss
      1       1   187     112     99%  75.2 +/- 2.4
      2       1   202      97     99%  74.2 +/- 2.5
      3       1   172     127     99%  76.2 +/- 2.4

      {gloss_only_remarks}
      """
  })
}

test "1 g in 300 g is over a limit of 0.3333%" with scenarios {
  with_tiles("{some_cobalt}max,0.3333,100,100,,\n", () => {
    expect run_command("find tiles --gloss 70..80 --batch 300") == CommandResult {
      exit_code: 1,
      stderr: "glaze: no recipe for 300 g is on target: gloss is predicted from 60.3 to 64.4\n",
    }
  })
}

// These are recipes for 600 g in steps of 50 g.
const twelfths = """
  tile,spar,silica,whiting,gloss,shrinkage
  min,40,20,10,,
  max,60,40,30,,
  T1,41.6666,33.3334,25,60,
  T2,58.3333,25,16.6667,76,
  T3,50,25,25,65,
  T4,50,33.3333,16.6667,72,
  T5,41.6666,33.3334,25,61,
  T6,50,25,25,64,
  T7,58.3333,25,16.6667,75,
  T8,50,33.3333,16.6667,74,

  """

test "recipes that were fired in coarse steps are listed" with scenarios {
  with_tiles(twelfths, () => {
    expect clean_output("find tiles --gloss 70..80 --batch 600 --step 50") == """
      Grams for a batch of 600 g, in steps of 50 g, likeliest first.

      #  spar  silica  whiting  chance  gloss
      1   350     150      100     99%  75.9 +/- 2.9
      2   300     200      100     96%  72.6 +/- 2.9

      {gloss_only_remarks}
      """
  })
}

test "a recipe that was fired has its tile's own percentages" with scenarios {
  with_tiles(twelfths.replace("58.3333,25,16.6667", "58.3334,25,16.6666"), () => {
    ran = run_command("find tiles --gloss 70..80 --batch 600 --step 50 --csv")
    expect ran.exit_code == 0 and ran.stdout == ",58.3334,25,16.6666,,\n,50,33.3333,16.6667,,\n"
  })
}

test "a sure thing is 99%, and ties go to the first ingredients" with scenarios {
  with_tiles(fixed_cobalt, () => {
    command = "find tiles --shrinkage ..30 --batch 300 -n 3"
    expect clean_output(command) == """
      Grams for a batch of 300 g, likeliest first.

      #  spar  silica  cobalt  whiting  chance  gloss         shrinkage
      1   180      89       1       30     99%  74.7 +/- 2.7  7.99 +/- 0.34
      2   180      74       1       45     99%  72.0 +/- 2.6  8.99 +/- 0.32
      3   179      60       1       60     99%  69.1 +/- 2.6  9.99 +/- 0.33

      About 95% of new tiles should fall within the margins.

      """
  })
}

test "a response that can't be fitted is only remarked on, if it has no target" with scenarios {
  with_tiles(line_blend, () => {
    command = "find tiles --gloss 74.."
    expect clean_output(command) == """
      Grams for a batch of 100 g, likeliest first.

      #  talc  spar  bentonite  silica  chance  gloss
      1     0    60          2      38     88%  76.0 +/- 3.8
      2     0    55          2      43     76%  75.1 +/- 3.8
      3     0    65          2      33     69%  74.8 +/- 3.8

      About 95% of new tiles should fall within the margins.

      shrinkage can't be fitted: no tile has a reading

      """
  })
}

test "a refusal exits with 1, and gives the reason" with scenarios {
  (tiles, options, reason) = each(
    (Text(line_blend), "--gloss 74.. --batch 125", "bentonite"),
    (celadon(), "--gloss 90.. --shrinkage 11..", "103.7"),
    (Text(line_blend), "--gloss 74.. --shrinkage ..9", "shrinkage can't be fitted"),
    (celadon(), "--gloss 70.. --batch 125 --step 50", "isn't a multiple of the step, 50 g"),
    (celadon(), "--gloss 70.. --hold kaolin=12 --step 5", "steps makes kaolin 12%"),
    (Text(three_colorants), "--gloss 0.. --batch 300", "none can be written to total 100%"),
    (celadon(), "--gloss 70.. --hold zinc=3", "zinc isn't one of"),
    (celadon(), "--gloss 70.. --hold silica=30 --hold Silica=30", "silica is held twice"),
  )

  with_tiles(tiles, () => {
    ran = run_command("find tiles {options}{each("", " --csv")}")
    expect ran.exit_code == 1 and ran.stdout == "" and ran.stderr.contains(reason)
  })
}

test "a missing or malformed target exits with 2, before the file is read" with scenarios {
  options =
    each("", "--batch 250", "--gloss 80..70", "--gloss 70..70", "--shrinkage 9", "--gloss ..")
  with_tiles("not a study", () => {
    expect run_command("find tiles {options}").exit_code == 2
    expect run_command("find tiles --gloss 70.. {each("-n 0", "--batch 0")}").exit_code == 2
  })
}

test "a step that's out of range or not whole is a wrong option" with scenarios {
  with_tiles(celadon(), () => {
    ran = run_command("find tiles --gloss 70..80 --step {each("0", "-5", "2.5", "1000000001")}")
    expect ran.exit_code == 2 and ran.stdout == "" and ran.stderr.contains("step")
  })
}

test "a target can begin with a minus sign" with scenarios {
  with_tiles(line_blend, () => {
    expect clean_output("find tiles --gloss -5..70") == clean_output("find tiles --gloss ..70")
  })
}

test "any number of ingredients can be held" with scenarios {
  holds = "--hold feldspar=45 --hold silica=28 --hold whiting=17 --hold kaolin=10"
  with_tiles(celadon(), () => {
    expect clean_output("find tiles --gloss 60.. {holds} --csv") == ",45,28,17,10,,\n"
  })
}

test "cautions follow the table, or go to standard error with --csv" with scenarios {
  caution = "Caution: the gloss model assumes no blending where the tiles can't test it.\n"
  with_tiles("a,b,c,gloss,shrinkage\n100,0,0,9,\n0,100,0,2,\n0,0,100,3,\n0,0,100,4,\n", () => {
    expect clean_output("find tiles --gloss 8..").contains("margins.\n{caution}")
    expect run_command("find tiles --gloss 8.. -n 1 --csv")
      == CommandResult { exit_code: 0, stdout: "100,0,0,,\n", stderr: caution }
  })
}

test "it says so if not every recipe was tried" with scenarios {
  set_time_limit(120s)
  with_tiles(line_blend, () => {
    found = run_command("find tiles --gloss 74.. --batch 1000000000 -n 1")
    expect found.exit_code == 0 and found.stderr == "Not every recipe was tried.\n"
    expect found.stdout.contains(" 88% ")

    refused = run_command("find tiles --gloss 90.. --batch 1000000000")
    expect refused.exit_code == 1 and refused.stderr.starts_with("Not every recipe was tried.\n")
  })
}

test "a chance is rounded down, and is 99% at most" {
  expect [0, 0.0099, 0.29, 0.57, 0.95 - 1e-12, 0.9599, 0.999, 1].map(each => chance_text(each))
    == ["0%", "0%", "29%", "57%", "95%", "95%", "99%", "99%"]
}
