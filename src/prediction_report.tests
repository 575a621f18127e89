import ./examples { corners, fixed_kaolin, study_of, yarn }
import ./study { read_study }

// Gloss is 10a + 20b + 40c, and shrinkage is 5a + 10b + 10c. Only gloss was read with c at 60%.
const planes = "60,20,20,18,7\n20,60,20,22,9\n40,20,40,24,8\n20,20,60,30,\n"

// The margins were worked out separately, in exact fractions, from the rounding of a reading.
test "each response is marked by its own tested ranges" {
  expect report(study_of(planes), ["40,30,30", "25,25,50", "100,0,0"]) == """
      a   b   c  gloss           shrinkage
     40  30  30  22.0 +/- 4.2    8.0 +/- unknown
     25  25  50  27.5 +/- 4.4    8.8 +/- unknown *
    100   0   0  10.0 +/- 8.3 *  5.0 +/- unknown *

    About 95% of new tiles should fall within the margins.
    * Outside the tested ranges, where the margin can't be trusted.
      gloss was tested with a at 20 to 60%, b at 20 to 60%, c at 20 to 60%
      shrinkage was tested with a at 20 to 60%, b at 20 to 60%, c at 20 to 40%
    Caution: the gloss model assumes no blending where the tiles can't test it.
    Caution: the shrinkage model assumes no blending where the tiles can't test it.

    """
}

test "a blend that isn't one is refused" {
  study = study_of(planes)
  expect report(study, ["40,30,30", "40,30,31"]) fails Mistake {
    message: "40,30,31: the ingredients total 101%, not 100%",
  }

  expect report(study, ["50,50"]) fails Mistake {
    message: "50,50: expected a percentage for each of a,b,c",
  }

  expect report(study, [each("110,-10,0", "50,50,", "a,b,c")]) fails Mistake { .. }
}

test "a poor fit is repeated beside its predictions" {
  expect report(study_of(corners + "75,25,0,25,\n25,75,0,5,"), ["50,50,0"])
    .contains("Caution: the gloss model misses its tiles by more than their scatter.")
}

test "a good fit that tested every pair has no caution, though it couldn't test the trio" {
  text = report(read_study("{yarn}\n25,75,0,13.5,"), ["50,50,0"])
  expect not text.contains("Caution") and not text.contains("*")
  expect text.ends_with("\nshrinkage can't be fitted: no tile has a reading\n")
}

test "a prediction isn't clamped" {
  expect report(study_of("60,20,20,10,\n20,60,20,50,\n20,20,60,50,"), ["100,0,0"])
    .contains("  -30.0 +/- unknown *\n")
}

test "a prediction has at most four decimals, and is never minus zero" {
  study = study_of("100,0,0,-0.00001,\n0,100,0,1,\n0,0,100,1,")
  expect report(study, ["100,0,0"]).contains("  0.0000 +/- unknown\n")
}

// Each pair has its own tile, but only the center has three ingredients, and it's 15 too glossy.
const raised_center = """
  a,b,c,d,gloss,shrinkage
  100,0,0,0,40,
  0,100,0,0,40,
  0,0,100,0,40,
  0,0,0,100,40,
  50,50,0,0,40,
  50,0,50,0,41,
  50,0,0,50,40,
  0,50,50,0,39,
  0,50,0,50,40,
  0,0,50,50,40,
  25,25,25,25,55,
  25,25,25,25,56,
  """

test "a term that could as well be another carries a caution" {
  expect report(read_study(raised_center), ["34,33,33,0"])
    .contains("Caution: the gloss model has a blending term that could just as well be another.")
}

// If a made b glossier and c duller, the two would cancel in the only tile that mixes them.
test "one center tile can't rule out three pairs" {
  tiles = "100,0,0,40,\n0,100,0,40,\n0,0,100,40,\n34,33,33,40,\n"
  expect report(study_of(tiles + tiles.replace("40", "41")), ["50,50,0"])
    .contains("Caution: the gloss model assumes no blending where the tiles can't test it.")
}

test "another amount of a fixed ingredient gets no number" {
  expect report(read_study(fixed_kaolin), ["20,40,20,20", "20,40,15,25"]) == """
    spar  silica  whiting  kaolin  gloss         shrinkage
      20      40       20      20  45.0 +/- 2.4  9.52 +/- 0.28
      20      40       15      25  unknown *     unknown *

    About 95% of new tiles should fall within the margins.
    * Outside the tested ranges, where the margin can't be trusted.
      gloss was tested with kaolin at 20%
      shrinkage was tested with kaolin at 20%

    """
}

test "an ingredient can be fixed for one response alone, and the least change of it counts" {
  study = study_of("60,20,20,18,7\n20,60,20,22,9\n20,20,60,30,\n")
  text = report(study, ["40,40,20", "40,39.9999,20.0001", "80,0,20"])
  expect text.lines()[1..4].map(line => line.words().list()[3..].join(" ")) == [
    "20.0 +/- unknown 8.0 +/- unknown",
    "20.0 +/- unknown unknown *",
    "16.0 +/- unknown * 6.0 +/- unknown *",
  ]

  expect text.contains("shrinkage was tested with a at 20 to 60%, b at 20 to 60%, c at 20%\n")
}

test "a misfit under the last digit drops its own caution, and no other" {
  tiles =
    "100,0,0,10,\n0,100,0,10,\n0,0,100,10,\n75,25,0,11,\n75,25,0,10,\n25,75,0,9,\n25,75,0,10,\n"
  text = report(study_of(tiles.repeat(20)), ["50,50,0"])
  expect not text.contains("misses its tiles") and text.contains("assumes no blending")
}
