import ./examples { yarn }
import ./study { read_study }

fn report_on(rows: Str) -> Text { report(read_study("a,b,c,gloss,shrinkage\n{rows}")) }

test "the textbook's report" {
  expect report(read_study(yarn)) == """
    gloss: 15 tiles, 6 distinct blends, 6 terms

      term   coefficient  95% margin  tested
      a            11.70        1.37  0 to 100%
      b             9.40        1.37  0 to 100%
      c            16.40        1.37  0 to 100%
      a x b        19.00        5.90
      a x c        11.40        5.90
      b x c        -9.60        5.90

      More tiles are needed to test: a x b x c.
      A tile typically misses the model by 0.85, and R squared is 0.951.
      The misfit can't be judged without more blends than terms.

    shrinkage can't be fitted: no tile has a reading

    """
}

test "three tiles fit exactly, and the report claims nothing more" {
  text = report_on("100,0,0,0,\n0,100,0,20,\n20,30,50,26,")
  expect text.contains("  a             0.0     unknown  0 to 100%\n")
  expect text.contains("the model's error is unknown")
  expect text.contains("no blend was repeated")
}

const corners = "100,0,0,9,\n100,0,0,11,\n0,100,0,19,\n0,100,0,21,\n0,0,100,29,\n0,0,100,31,\n"

test "the misfit is set beside the scatter" {
  expect report_on(corners + "50,50,0,17,").contains(
    "  Misfit 1.8 against scatter 1.4 among repeats: F(1, 3) = 1.60, p = 0.295.\n"
      + "  The misfit is no more than scatter could explain.\n"
  )
  expect report_on(corners + "75,25,0,25,\n25,75,0,5,").contains("POOR FIT")
}

test "a term's rivals are named" {
  expect report_on(corners + "30,30,40,60,")
    .contains("a x b could just as well be any of: a x c, b x c, a x b x c.")
}

test "pairs that could only be tested one at a time are owned up to" {
  remark = "  More distinct blends are needed to test all the pairs together.\n"
  expect report_on(corners + "30,30,40,21,").contains(remark)
  expect not report_on(corners + "50,50,0,15,\n50,0,50,20,\n0,50,50,25,").contains(remark)
}

test "each ingredient is shown with its own tested range" {
  lines = report_on("60,30,10,1,\n20,75,5,2,\n35,40,25,3,").lines().map(line => "{line}")
  for at, range in ["20 to 60%", "30 to 75%", "5 to 25%"] {
    expect lines[3 + at].ends_with("  {range}")
  }
}
