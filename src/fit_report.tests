import random
import ./examples {
  blend_from, corners, fired, fixed_kaolin, line_blend, random_blend, study_of, yarn,
}
import ./study { Ingredient, read_study }

fn report_on(rows: Str) -> Text { report(study_of(rows)) }

test "the textbook's report" {
  expect report(read_study(yarn)) == """
    gloss: 15 tiles, 6 distinct blends, 6 terms

      term   coefficient  95% margin  tested
      a            11.70        1.37  0 to 100%
      b             9.40        1.37  0 to 100%
      c            16.40        1.37  0 to 100%
      a x b        19.00        5.90
      a x c        11.40        5.90
      b x c        -9.60        5.90

      More tiles are needed to test: a x b x c.
      A tile typically misses the model by 0.85, and R squared is 0.951.
      The misfit can't be judged without more blends than terms.

    shrinkage can't be fitted: no tile has a reading

    """
}

test "three tiles fit exactly, and the report claims nothing more" {
  text = report_on("100,0,0,0,\n0,100,0,20,\n20,30,50,26,")
  expect text.contains("  a             0.0     unknown  0 to 100%\n")
  expect text.contains("the model's error is unknown")
  expect text.contains("no blend was repeated")
}

test "the misfit is set beside the scatter" {
  expect report_on(corners + "50,50,0,17,").contains(
    "  Misfit 1.8 against scatter 1.4 among repeats: F(1, 3) = 1.60, p = 0.295.\n"
      + "  The misfit is no more than scatter could explain.\n"
  )
  expect report_on(corners + "75,25,0,25,\n25,75,0,5,").contains("POOR FIT")
}

test "a term's rivals are named" {
  expect report_on(corners + "30,30,40,60,")
    .contains("a x b could just as well be any of: a x c, b x c, a x b x c.")
}

test "pairs that could only be tested one at a time are owned up to" {
  remark = "  More distinct blends are needed to test all the pairs together.\n"
  expect report_on(corners + "30,30,40,21,").contains(remark)
  expect not report_on(corners + "50,50,0,15,\n50,0,50,20,\n0,50,50,25,").contains(remark)
}

test "each ingredient is shown with its own tested range" {
  lines = report_on("60,30,10,1,\n20,75,5,2,\n35,40,25,3,").lines().map(line => "{line}")
  for at, range in ["20 to 60%", "30 to 75%", "5 to 25%"] {
    expect lines[3 + at].ends_with("  {range}")
  }
}

test "a fixed ingredient is named, and the others are fitted" {
  expect report(read_study(fixed_kaolin)) == """
    gloss: 8 tiles, 7 distinct blends, 3 terms

      term     coefficient  95% margin  tested
      spar           100.0         2.2  0 to 80%
      silica          50.2         2.3  0 to 80%
      whiting         24.8         2.3  0 to 80%

      kaolin is fixed at 20%, so it has no term.
      The tiles support no blending term.
      A tile typically misses the model by 0.9, and R squared is 0.998.
      Misfit 0.7 against scatter 1.4 among repeats: F(4, 1) = 0.24, p = 0.890.
      The misfit is no more than scatter could explain.

    shrinkage: 8 tiles, 7 distinct blends, 3 terms

      term     coefficient  95% margin  tested
      spar           12.63        0.24  0 to 80%
      silica          9.99        0.25  0 to 80%
      whiting        15.01        0.26  0 to 80%

      kaolin is fixed at 20%, so it has no term.
      The tiles support no blending term.
      A tile typically misses the model by 0.10, and R squared is 0.995.
      Misfit 0.09 against scatter 0.14 among repeats: F(4, 1) = 0.37, p = 0.824.
      The misfit is no more than scatter could explain.

    """
}

test "two ingredients that vary can have their blending term" {
  expect report(read_study(line_blend)) == """
    gloss: 7 tiles, 5 distinct blends, 3 terms

      term           coefficient  95% margin  tested
      spar                  14.4        10.3  38 to 78%
      silica               -74.7        25.6  20 to 60%
      spar x silica        419.9        73.2

      talc is fixed at 0%, so it has no term.
      bentonite is fixed at 2%, so it has no term.
      A tile typically misses the model by 1.2, and R squared is 0.985.
      Misfit 0.9 against scatter 1.4 among repeats: F(2, 2) = 0.44, p = 0.692.
      The misfit is no more than scatter could explain.

    shrinkage can't be fitted: no tile has a reading

    """
}

test "an ingredient that's 0 in every tile adds its own remark, and changes nothing else" (
  seed: u64,
) {
  var rng = random.new(seed)
  count = 3 + rng.below(2)
  blends = List.filled_by(1 + rng.below(20), _ => random_blend(edit rng, count))
  strength = 60 * rng.float()
  study = fired(edit rng, blends + blends.first_items(3), x => {
    strength * (x[0] * x[1] + x[2].powi(3))
  })

  at = rng.below(count + 1)
  var wider = copy study
  wider.ingredients.insert(at, Ingredient { ..study.ingredients[0], name: "talc" })
  for edit tile in wider.tiles {
    tile.blend = blend_from(tile.blend.shares[..at] + [0] + tile.blend.shares[at..])
  }

  before = report(study) catch e {
    expect (report(wider) catch other { other.message }) == e.message
    return
  }

  (table, remarks) = report(wider).cut_text("  talc is fixed at 0%, so it has no term.\n")
  expect remarks is some(rest) and table + rest == before
}
