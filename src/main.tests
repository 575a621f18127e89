// These tests run the real main on a simulated machine.
import random
import server/scenarios { CommandResult, run_command, start_command, write_file }
import ./blend { percent_text }
import ./examples { IngredientCount, celadon, fixed_kaolin, with_tiles }

fn refusal(message: Str) -> CommandResult {
  CommandResult { exit_code: 1, stderr: "glaze: {message}\n" }
}

fn with_celadon(scene: fn()) { with_tiles(celadon(), scene) }

// The example's gloss was made with one blending term, and its shrinkage with none.
test "fit finds how the example was made" with scenarios {
  with_celadon(() => {
    output = run_command("fit tiles").stdout
    expect output.contains("gloss: 20 tiles, 16 distinct blends, 5 terms")
    expect output.contains("silica x whiting")
    expect output.contains("shrinkage: 20 tiles, 16 distinct blends, 4 terms")
  })
}

test "a poor fit is reported, and isn't a failure" with scenarios {
  tiles = """
    tile,spar,silica,whiting,gloss,shrinkage
    T1,100,0,0,79,
    T2,100,0,0,81,
    T3,0,100,0,39,
    T4,0,100,0,41,
    T5,0,0,100,19,
    T6,0,0,100,21,
    T7,75,25,0,82,
    T8,25,75,0,38,
    T9,50,0,50,51,
    T10,0,50,50,30,
    T11,40,30,30,49,
    """
  stdout = """
    gloss: 11 tiles, 8 distinct blends, 3 terms

      term     coefficient  95% margin  tested
      spar            82.4         7.8  0 to 100%
      silica          37.5         7.9  0 to 100%
      whiting         20.1         8.4  0 to 100%

      The tiles support no blending term.
      A tile typically misses the model by 5.8, and R squared is 0.950.
      Misfit 7.2 against scatter 1.4 among repeats: F(5, 3) = 25.93, p = 0.011.
      POOR FIT: the misfit is more than scatter explains, so treat predictions with caution.

    shrinkage can't be fitted: no tile has a reading

    """
  with_tiles(tiles, () => {
    expect run_command("fit tiles") == CommandResult { exit_code: 0, stdout }
  })
}

test "fit fails if neither response can be fitted" with scenarios {
  with_tiles("a,b,c,gloss,shrinkage\n100,0,0,1,\n", () => {
    expect run_command("fit tiles") == refusal(
      "gloss can't be fitted: there are fewer distinct blends than ingredients; "
        + "shrinkage can't be fitted: no tile has a reading"
    )
  })
}

test "blends that are too alike are refused" with scenarios {
  series = """
    tile,spar,silica,whiting,gloss,shrinkage
    T1,60,20,20,72,
    T2,50,25,25,66,
    T3,40,30,30,58,
    T4,30,35,35,53,
    """
  with_tiles(each("a,b,c,gloss,shrinkage\n100,0,0,1,\n50,25,25,2,\n0,50,50,3,\n", series), () => {
    expect run_command("fit tiles") == refusal(
      "gloss can't be fitted: an ingredient varies only in step with others; "
        + "shrinkage can't be fitted: no tile has a reading"
    )
  })
}

test "predict marks only the blend that's outside the ranges" with scenarios {
  with_celadon(() => {
    lines = run_command("predict tiles 48,30,14,8 60,20,15,5").stdout.lines().map(line => "{line}")
    expect lines[1].count("*") == 0 and lines[2].count("*") == 2
    expect lines.has("  gloss was tested with feldspar at 35 to 55%")
    expect run_command("predict tiles").exit_code == 2
  })
}

test "predict marks a blend that's 0.0001 outside, and names each range that's left"
    with scenarios {
  stdout = """
    feldspar  silica  whiting  kaolin  gloss           shrinkage
          55      20       15      10  62.2 +/- 4.9    11.04 +/- 0.33
     55.0001      20  14.9999      10  62.2 +/- 4.9 *  11.04 +/- 0.33 *
          40      38       18       4  96.2 +/- 5.0 *  8.96 +/- 0.34 *

    About 95% of new tiles should fall within the margins.
    * Outside the tested ranges, where the margin can't be trusted.
      gloss was tested with feldspar at 35 to 55%, silica at 20 to 35%, kaolin at 5 to 15%
      shrinkage was tested with feldspar at 35 to 55%, silica at 20 to 35%, kaolin at 5 to 15%

    """
  with_celadon(() => {
    expect run_command("predict tiles 55,20,15,10 55.0001,20,14.9999,10 40,38,18,4")
      == CommandResult { exit_code: 0, stdout }
  })
}

test "predict prints nothing if one of its blends doesn't total 100%" with scenarios {
  with_celadon(() => {
    expect run_command("predict tiles 48,30,14,8 48,30,14,9")
      == refusal("48,30,14,9: the ingredients total 101%, not 100%")
  })
}

test "map takes a response and a hold" with scenarios {
  with_celadon(() => {
    both = run_command("map tiles").stdout
    expect both.starts_with("gloss, kaolin held at 10%\n")
    expect both.contains("\nshrinkage, kaolin held at 10%\n")

    one = run_command("map tiles --only shrinkage --hold Silica=30 --whole").stdout
    expect one.starts_with("shrinkage, silica held at 30%\n") and not one.contains("gloss")
    expect one.contains("A        70      30        0       0\n")

    expect run_command("map tiles --hold zinc=3")
      == refusal("zinc isn't one of feldspar, silica, whiting, kaolin")
    expect run_command("map tiles --hold silica=3 --hold silica=4")
      == refusal("silica is held twice")
  })
}

test "a whole map spends its bands on the tested part" with scenarios {
  tiles = """
    tile,spar,silica,whiting,gloss,shrinkage
    T1,60,20,20,72,
    T2,20,60,20,51,
    T3,20,20,60,37,
    T4,40,40,20,62,
    T5,40,20,40,54,
    T6,20,40,40,45,
    T7,35,35,30,57,
    T8,35,35,30,55,
    """
  stdout = """
    gloss

                          A: more spar
                          +*                      7  70 to 75
                         +*+*                     6  65 to 70
                        +*+*+*                    5  60 to 65
                       +*+*+*+*                   4  55 to 60
                      +*+*+*+*+*                  3  50 to 55
                     +*+*+*+*+*+*                 2  45 to 50
                    +*+*+*+*+*+*7*                1  40 to 45
                   +*+*+*+*7*7*7*6*               0  35 to 40
                  +*+*+*7*o 7*6*6*5*
                 +*7*7*7*6 6 6*5*5*5*
                7*7*7*6*6 6 5 5*4*4*4*
               7*6*6*6*5 5 5 4 4*4*3*3*
              6*6*6*5*o 5 4 4 o 3*3*2*2*
             6*5*5*5*4 4 o 3 3 3 2*2*1*1*
            5*5*5*4*4 3 3 3 2 2 2 1*1*1*0*
           5*4*4*4*3 3 3 2 2 2 1 1 0*0*0*-*
          4*4*4*3*o 2 2 2 o 1 1 0 o 0*-*-*-*
         4*3*3*3*2*2*2*1*1*1*0*0*-*-*-*-*-*-*
        3*3*3*2*2*1*1*1*0*0*0*-*-*-*-*-*-*-*-*
       3*2*2*2*1*1*1*0*0*-*-*-*-*-*-*-*-*-*-*-*
      2*2*2*1*1*0*0*0*-*-*-*-*-*-*-*-*-*-*-*-*-*
      B: more silica            C: more whiting

      corner  spar  silica  whiting
           A   100       0        0
           B     0     100        0
           C     0       0      100

      3* is outside the tested ranges, o is a fired tile, and - or + is off the scale.

    """
  with_tiles(tiles, () => {
    expect run_command("map tiles --only gloss --whole") == CommandResult { exit_code: 0, stdout }
  })
}

test "map fails if it's told to move a fixed ingredient" with scenarios {
  with_tiles(fixed_kaolin, () => {
    ran = run_command("map tiles --hold kaolin=25")
    expect ran.exit_code == 1 and ran.stdout == "" and ran.stderr.contains("kaolin at 20%")
  })
}

test "next prints recipes that total the batch and keep the file's limits" with scenarios {
  batch = each(37, 250, 1_000_000_000)
  with_celadon(() => {
    lines = run_command("next tiles --batch {batch} -n 4").stdout.lines().map(line => "{line}")
    expect lines.size == 7
    for line in lines[3..] {
      grams = line.words().filter_map(word => word.to_int())[1..5].map(each => each)
      expect grams.sum() == batch
      for at, (low, high) in [(35, 55), (20, 35), (10, 25), (5, 15)] {
        expect low * batch <= 100 * grams[at] <= high * batch
      }
    }
  })
}

test "rows from next can be appended, and aren't proposed again" with scenarios {
  top = "tile,a,b,c,gloss,shrinkage\nmin,10,20,5,,\n"
  with_tiles(top, () => {
    first = run_command("next tiles --batch 300 -n 4 --csv").stdout
    all = run_command("next tiles --batch 300 -n 9 --csv").stdout
    write_file("tiles", top + first)
    expect first + run_command("next tiles --batch 300 -n 5 --csv").stdout == all
  })
}

test "next says if the batch leaves an ingredient no room to vary" with scenarios {
  with_tiles("tile,a,b,c,cobalt,gloss,shrinkage\nmax,,,,0.5,,\n", () => {
    command = each("next tiles", "next tiles --csv")
    ran = run_command(command)
    expect ran.exit_code == 0 and not ran.stdout.contains("caution")
    expect ran.stderr
      == "glaze: caution: the limits allow only 0 g of cobalt in 100 g, "
        + "so these tiles won't vary it\n"
    expect run_command("{command} --batch 200").stderr == ""
  })
}

test "next says so too if it's the others' limits that leave no room" with scenarios {
  tiles = "tile,spar,silica,whiting,gloss,shrinkage\nmin,33.3,33.3,,,\nmax,33.4,33.4,,,\n"
  lines = ["spar", "silica", "whiting"].map(name => {
    "glaze: caution: the limits allow only 100 g of {name} in 300 g, so these tiles won't vary it\n"
  })

  with_tiles(tiles, () => {
    expect run_command("next tiles --batch 300 -n 2 --csv") == CommandResult {
      exit_code: 0,
      stdout: ",33.3333,33.3333,33.3334,,\n".repeat(2),
      stderr: lines.join(""),
    }
  })
}

test "next refuses a batch or a count that makes no sense" with scenarios {
  with_celadon(() => {
    option = each("--batch 0", "--batch 12.5", "--batch 1000000001", "-n 0")
    expect run_command("next tiles {option}").exit_code == 2
    expect run_command("next tiles --batch 3") == refusal(
      "no recipe for 3 g keeps the limits: no whole number of grams makes feldspar 35 to 55%"
    )
  })
}

test "next weighs in steps" with scenarios {
  tiles = """
    tile,frit,silica,clay,gloss,shrinkage
    min,20,20,10,,
    max,70,70,60,,
    A,70,20,10,88,9.1
    B,24,66,10,41,7.4
    C,20,20,60,30,13.2
    D,45,20,35,62,10.9
    E,20,45,35,37,10.2

    """
  stdout = """
    Grams for a batch of 500 g, in steps of 50 g. For fewer tiles, take them from the top.

    #  frit  silica  clay  why
    1   250     200    50  measures something that no tile does yet

    """
  with_tiles(tiles, () => {
    command = "next tiles --batch 500 --step 50 -n 1"
    expect run_command(command) == CommandResult { exit_code: 0, stdout }
    expect run_command("{command} --csv") == CommandResult { exit_code: 0, stdout: ",50,40,10,,\n" }
  })
}

test "next refuses minimums that come to more than the batch in its steps" with scenarios {
  with_tiles("tile,spar,silica,whiting,gloss,shrinkage\nmin,41,31,21,,\n", () => {
    expect run_command("next tiles --batch 500 --step 50") == refusal(
      "no recipe for 500 g in steps of 50 g keeps the limits: "
        + "in whole steps, the minimums come to 600 g"
    )
  })
}

test "a step of 1 changes nothing" with scenarios {
  command = "next tiles {each("--batch 37", "--batch 37 --csv", "--batch 3")}"
  with_celadon(() => {
    expect run_command("{command} --step 1") == run_command(command)
  })
}

test "a step that's out of range or not whole is a wrong option" with scenarios {
  with_celadon(() => {
    ran = run_command("next tiles --step {each("0", "-5", "2.5", "five", "1000000001")}")
    expect ran.exit_code == 2 and ran.stdout == "" and ran.stderr.contains("step")
  })
}

test "a batch that isn't a multiple of the step is refused" with scenarios {
  step = each(3, 200, 1_000_000_000)
  with_celadon(() => {
    expect run_command("next tiles --step {step}{each("", " --csv")}")
      == refusal("there's no recipe for 100 g: it isn't a multiple of the step, {step} g")
  })
}

test "each kind of failure has its exit code" with scenarios {
  with_tiles("a,b,c,gloss,shrinkage\n50,40,0,1,2\n", () => {
    expect run_command("fit tiles") == refusal("tiles: line 2: the ingredients total 90%, not 100%")
    expect run_command("fit x")
      == CommandResult { exit_code: 2, stderr: "glaze: \"x\": no such file or folder\n" }
    expect run_command("bake tiles").exit_code == 2
    expect run_command("--help").stdout.contains("usage")
  })
}

test "a reader that goes away ends the tool with 141" with scenarios {
  with_tiles("a,b,c,gloss,shrinkage\n100,0,0,1,2\n0,100,0,1,2\n0,0,100,1,2\n", () => {
    process = start_command("fit tiles")
    process.close_output()
    expect process.wait_for_exit(1m) == 141
  })
}

// Shares and readings at the edges of what's accepted, which generated numbers would seldom hit.
const odd_shares = [0, 1, 2, 100, 10_000, 333_333, 333_334, 500_000, 999_999, 1_000_000]
const odd_readings = ["", "0", "0", "1", "-1000000", "1000000", "1e-300", "0.000001", "55.5"]

fn odd_blend(edit rng: random.Rng, count: Int) -> Text {
  var left = 1_000_000, shares = List<Int>()
  for _ in 1..count {
    share = min(left, odd_shares[rng.below(odd_shares.size)])
    shares.push(share)
    left -= share
  }

  shares.insert(rng.below(count), left)
  shares.map(share => percent_text(share)).join(",")
}

test "odd studies get an answer or a reason, and never a NaN" (seed: u64, count: IngredientCount)
    with scenarios {
  var rng = random.new(seed), text = "{"a,b,c,d,e,"[..2 * count]}gloss,shrinkage\n"
  for _ in 0..rng.below(30) {
    readings = List.filled_by(2, _ => odd_readings[rng.below(odd_readings.size)])
    text += "{odd_blend(edit rng, count)},{readings.join(",")}\n"
  }

  blend = odd_blend(edit rng, count)
  target = ["..0", "0..1e-300", "-1000000..1000000", "1000000.."][rng.below(4)]
  with_tiles(text, () => {
    for command in ["fit tiles", "predict tiles {blend}", "map tiles"].map(each => "{each}") {
      ran = run_command(command)
      expect not ran.stdout.contains("NaN") and not ran.stdout.contains("Infinity")
      is_explained = ran.stderr.contains("can't be fitted")
        or ran.stderr.contains("leave nothing")
        or (command == "map tiles" and ran.stderr.contains("can't be mapped"))
      expect ran.exit_code == 0 or (ran.exit_code == 1 and is_explained)
    }

    expect run_command("next tiles -n 1 --batch 7").exit_code == 0

    found = run_command("find tiles --batch 6 --gloss {target}")
    expect not found.stdout.contains("NaN") and not found.stderr.contains("NaN")
    expect found.exit_code == if found.stdout.contains("likeliest first") { 0 } else { 1 }
  })
}

test "a row that's pasted twice is refused" with scenarios {
  tiles = """
    tile,spar,silica,whiting,gloss,shrinkage
    T1,100,0,0,80,10.1
    T2,0,100,0,40,8.0
    T3,0,0,100,20,12.1
    T4,50,50,0,61,9.0
    T5,50,0,50,49,11.0
    T6,0,50,50,30,9.9
    T7,50,50,0,59,9.2
    T8,50,25,25,56,10.0
    T2,0,100,0,40,8
    """
  with_tiles(tiles, () => {
    command = each("fit tiles", "predict tiles 50,25,25", "map tiles", "next tiles")
    expect run_command(command) == refusal(
      "tiles: line 10: tile T2 has the same blend and readings as on line 3, "
        + "and a true repeat needs its own name"
    )
  })
}

test "two ditto marks don't swallow a tile" with scenarios {
  tiles = """
    tile,spar,silica,whiting,gloss,shrinkage,notes
    T1,100,0,0,80,10.1,crazed
    T2,0,100,0,40,8.0,"
    T3,0,0,100,20,12.1,"
    T4,50,50,0,61,9.0,
    T5,50,0,50,49,11.0,
    T6,0,50,50,30,9.9,
    T7,50,50,0,59,9.2,
    T8,50,25,25,56,10.0,
    """
  with_tiles(tiles, () => {
    expect run_command("fit tiles") == refusal(
      "tiles: line 3: a cell has a line break and a whole row's commas, "
        + "so look for a stray quote mark"
    )
  })
}

test "a note of two lines is read, and so are rows that are only partly alike" with scenarios {
  tiles = """
    tile,spar,silica,whiting,gloss,shrinkage,notes
    T1,100,0,0,80,,"crazed, thin
    at the rim"
    T1,100,0,0,,10.1,
    T2,0,100,0,40,8.0,
    T3,0,0,100,20,12.1,
    T4,50,50,0,61,9.0,
    T4,50,50,0,59,9.2,
    ,50,0,50,49,11.0,
    ,50,0,50,49,11.0,
    T6,0,50,50,30,9.9,
    T8,50,25,25,56,10.0,
    T9,25,25,50,,,
    T9,25,25,50,,,
    """
  stdout = """
    gloss: 9 tiles, 7 distinct blends, 3 terms

      term     coefficient  95% margin  tested
      spar            79.8         1.6  0 to 100%
      silica          40.3         1.7  0 to 100%
      whiting         19.6         1.7  0 to 100%

      The tiles support no blending term.
      A tile typically misses the model by 0.9, and R squared is 0.998.
      Misfit 0.8 against scatter 1.0 among repeats: F(4, 2) = 0.64, p = 0.687.
      The misfit is no more than scatter could explain.

    shrinkage: 9 tiles, 7 distinct blends, 3 terms

      term     coefficient  95% margin  tested
      spar           10.09        0.17  0 to 100%
      silica          8.00        0.18  0 to 100%
      whiting        12.00        0.18  0 to 100%

      The tiles support no blending term.
      A tile typically misses the model by 0.09, and R squared is 0.996.
      Misfit 0.09 against scatter 0.10 among repeats: F(4, 2) = 0.80, p = 0.620.
      The misfit is no more than scatter could explain.

    """
  with_tiles(tiles, () => {
    expect run_command("fit tiles") == CommandResult { exit_code: 0, stdout }
  })
}

test "rounding isn't called a poor fit" with scenarios {
  blends = """
    100,0,0,,10
    0,100,0,,8
    0,0,100,,13
    50,50,0,,9
    50,0,50,,12
    0,50,50,,11
    60,20,20,,10
    20,60,20,,10
    20,20,60,,11
    40,30,30,,10

    """
  with_tiles("spar,silica,whiting,gloss,shrinkage\n{blends.repeat(3)}", () => {
    expect run_command("fit tiles").stdout == """
      shrinkage: 30 tiles, 10 distinct blends, 3 terms

        term     coefficient  95% margin  tested
        spar             9.9         0.3  0 to 100%
        silica           8.2         0.3  0 to 100%
        whiting         13.1         0.3  0 to 100%

        The tiles support no blending term.
        A tile typically misses the model by 0.3, and R squared is 0.943.
        Misfit 0.7 against scatter 0.3 among repeats: F(7, 20) = 5.43, p = 0.001.
        The misfit is less than the readings' last digit.

      gloss can't be fitted: no tile has a reading

      """
    ran = run_command(each("predict tiles 50,25,25", "map tiles"))
    expect ran.exit_code == 0 and not ran.stdout.contains("Caution")
  })
}

const readme: [u8] = embed "../README.md"
const example_files = embed "../examples/"

test "each command in README.md prints what's shown" with scenarios {
  paths = example_files.map(file => "examples/{file.0}")
  files = List.filled_by(paths.size, at => (paths[at][..], example_files[at].1))
  examples = readme.utf8_lossy().split_text("    $ tmp/main ").map(each => Text(each))
  expect examples.size > 1
  scenarios.run(main, autostart: false, files: files, () => {
    for example in examples[1..] {
      lines = example.lines()
      block = lines[1..].split_where(line => line != "" and not line.starts_with("    "))[0]
      stdout = "{block.map(line => line.trim_prefix("    ")).join("\n").trim_end()}\n"
      expect run_command(lines[0]) == CommandResult { exit_code: 0, stdout }
    }
  })
}
