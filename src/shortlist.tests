import ./examples { celadon, fixed_cobalt, quest_in }
import ./ranking { likeliest }

fn chance_for(candidates: Candidates, goals: [Goal], grams: [Grams]) -> F64 {
  chance_of(goals, row_for_find(candidates, grams)) else panic("it's on target")
}

test "it finds the recipes that trying them all does" {
  set_time_limit(120s)
  (gloss, shrinkage) = each(("70..80", "..10.5"), ("..50", ""))
  (candidates, goals) = quest_in(celadon(), gloss, shrinkage, 250)
  all = candidates.all(100_000) else panic("there are few")
  expect shortlist(candidates, goals, 3) == likeliest(candidates, goals, all, 3)
}

test "the largest batch does as well as a small one that divides it" {
  set_time_limit(120s)
  (small, goals) = quest_in(celadon(), "74.9..75.1", "10.3..10.31", 400)
  best = likeliest(small, goals, small.all(300_000) else panic("there are few"), 1)[0]
  large = quest_in(celadon(), "74.9..75.1", "10.3..10.31", 1_000_000_000).0
  expect chance_for(large, goals, shortlist(large, goals, 1)[0]) >= chance_for(small, goals, best)
}

test "a fixed ingredient is at its nearest weight" {
  set_time_limit(120s)
  (candidates, goals) = quest_in(fixed_cobalt, "", "..30", 1_000_000_000)
  expect shortlist(candidates, goals, 1) == [[600_000_999, 296_666_001, 3_333_000, 100_000_000]]
}

test "if none is on target, it has the least and the greatest prediction" {
  set_time_limit(120s)
  (candidates, goals) = quest_in(celadon(), "200..", "", 100)
  all = candidates.all(100_000) else panic("there are few")
  ranked = all.sorted_by(grams => goals[0].model.predict(row_for_find(candidates, grams)).value)
  expect shortlist(candidates, goals, 5) == [ranked[0], ranked[ranked.size - 1]]
}
