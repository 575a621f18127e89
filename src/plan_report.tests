import ./study { read_study }

fn study_of(rows: Str) -> Study { read_study("tile,a,b,c,gloss,shrinkage\n{rows}") }

test "a plan is shown in grams, or as rows in percent" {
  study = study_of("min,10,20,5,,\n,75,20,5,1,1\n,10,85,5,1,1\n")
  plan = plan_for(study, 250, 1)
  expect as_table(study, plan) == """
    Grams for a batch of 250 g. For fewer tiles, take them from the top.

    #   a   b    c  why
    1  25  50  175  measures something that no tile does yet

    """
  expect as_rows(study, plan) == ",10,20,70,,\n"
}

fn refusal_for(limits: Str) -> Text {
  _ = plan_for(study_of(limits), 100, 1) catch e { return e.message }
  "no refusal"
}

test "limits that can't be kept are explained" {
  start = "no recipe for 100 g keeps the limits: in whole grams, the"
  expect refusal_for("min,50,40,20,,") == "{start} minimums come to 110 g"
  expect refusal_for("max,33.4,33.4,33.4,,") == "{start} maximums come to only 99 g"
}
