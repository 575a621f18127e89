import ./examples { corners, gloss_model, yarn }
import ./sample { Sample }
import ./study { read_study }

test "the misfit test matches one worked by hand" {
  // The new tile is 2 above the plane, and that difference has a variance of 1 + (1/4 + 1/4) / 2.
  model = gloss_model(corners + "50,50,0,17,")
  :tested(found) = compare_with_scatter(model) else panic("there are repeats and a spare blend")
  expect found.misfit.freedom == 1 and found.misfit.squares.is_near(4 / 1.25, 1e-9)
  expect found.scatter == Variation { squares: 6, freedom: 3 }
  expect found.ratio().is_near(1.6, 1e-9) and found.chance().is_near(0.2952, 1e-4)
  expect not found.is_significant()
}

test "a wave that no Scheffé term can follow is a misfit" {
  model = gloss_model(corners + "75,25,0,25,\n25,75,0,5,")
  expect compare_with_scatter(model) is :tested(found) and found.is_significant()
}

test "the test needs repeats and a spare blend" {
  expect compare_with_scatter(Model(Sample(read_study(yarn), :gloss))) == :no_spare_blends
  unrepeated = gloss_model("100,0,0,1,\n0,100,0,2,\n0,0,100,3,\n50,50,0,2,")
  expect compare_with_scatter(unrepeated) == :no_repeats
}

test "R squared is the textbook's, and there's none for equal readings" {
  expect explained_fraction(Model(Sample(read_study(yarn), :gloss))) is some(fraction)
    and fraction.is_near(0.951, 0.001)
  expect explained_fraction(gloss_model("100,0,0,0.1,\n0,100,0,0.1,\n0,0,100,0.1,")) is none
}

test "one center tile shows blending, but not whose" {
  model = gloss_model(corners + "30,30,40,60,")
  expect model.choice == [0, 1, 2, 3]
  expect rivals(model, 3) == [4, 5, 6] and untested_terms(model) == [4, 5, 6]
}

test "a pair that has its own tile has no rival" {
  model = gloss_model(corners + "50,50,0,60,\n50,0,50,20,")
  expect rivals(model, 3).is_empty() and untested_terms(model) == [5, 6]
}

test "R squared counts the misfit as well as the scatter" {
  // The seven readings have a sum of 137, and their squares one of 3095.
  expect explained_fraction(gloss_model(corners + "50,50,0,17,")) is some(fraction)
    and fraction.is_near(1 - (4 / 1.25 + 6) / (3095 - 137.0 * 137 / 7), 1e-9)
}

fn verdict_on(rows: Str) -> Verdict {
  model = gloss_model(rows)
  :tested(found) = compare_with_scatter(model) else panic("there are repeats and a spare blend")
  verdict(model, found)
}

// Tables give 10.13 for F(1, 3) at 5%, and a tile that's d above the plane gives d * d / 2.5.
test "a misfit is poor from p = 0.05" {
  expect verdict_on(corners + "50,50,0,20.0,") == :within_scatter
  expect verdict_on(corners + "50,50,0,20.1,") == :poor
}

test "repeats that read alike don't turn a rounding into a misfit" {
  tiles = "100,0,0,10,\n0,100,0,21,\n0,0,100,40,\n50,50,0,15,\n"
  expect verdict_on(tiles + tiles) == :within_scatter
}

// The best line misses the ends by half a unit, and the other two blends by exactly one.
test "a miss of one unit of the last digit is poor, and a little less isn't" {
  (base, places) = (each(0..20), each(0, 1, 4))
  readings = [0, 2, 1, 3].map(units => F64.from_decimal(base + units, -places))
  ends = "100,0,0,{readings[0]},\n0,100,0,{readings[3]},\n"
  between = "75,25,0,{readings[1]},\n25,75,0,{readings[2]},\n"
  expect verdict_on((ends + between).repeat(20)) == :poor
  expect verdict_on((ends + between).repeat(20) + between) == :within_last_digit
}

test "it's a blend's mean that has to be within the last digit, and not each reading" {
  tiles =
    "100,0,0,10,\n0,100,0,10,\n75,25,0,10,\n75,25,0,10,\n75,25,0,12,\n25,75,0,9,\n25,75,0,10,\n"
  expect verdict_on(tiles.repeat(20)) == :within_last_digit
}
