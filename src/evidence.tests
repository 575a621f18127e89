import ./examples { study_of }

fn evidence_from(blends: [Str]) -> Evidence {
  rows = blends.map(blend => "{blend},1,1\n").join("")
  Evidence(Sample(study_of(rows), :gloss))
}

// With three ingredients, terms 3 to 6 are a x b, a x c, b x c and a x b x c.
test "repeats don't buy more terms" {
  corners: List<Str> = ["100,0,0", "0,100,0", "0,0,100"]
  evidence = evidence_from(corners + corners + corners + ["20,30,50", "20,30,50"])
  expect evidence.can_test([0, 1, 2, 3])
  expect not evidence.can_measure([0, 1, 2, 3, 4])
}

test "a pair that was never mixed can't be measured" {
  evidence = evidence_from(["100,0,0", "0,100,0", "0,0,100", "50,50,0", "25,75,0", "75,25,0"])
  expect evidence.can_measure([0, 1, 2, 3])
  expect not evidence.can_measure([0, 1, 2, each(4, 5, 6)])
}

test "a term that uses up the last tile can't be tested" {
  evidence = evidence_from(["100,0,0", "0,100,0", "0,0,100", "50,50,0"])
  expect evidence.can_measure([0, 1, 2, 3]) and not evidence.can_test([0, 1, 2, 3])
}

test "blends on one line can't tell the ingredients apart" {
  expect not evidence_from(["10,20,70", "20,30,50", "30,40,30", "40,50,10"]).can_measure([0, 1, 2])
}

test "blends on one line are enough if only two ingredients vary" {
  evidence = evidence_from(["10,85,5", "20,75,5", "60,35,5"])
  expect evidence.terms.map(term => term.name(["a", "b", "c"])) == ["a", "b", "a x b"]
  expect evidence.can_measure([0, 1, 2])
}

test "two roundings of a third don't carry a term of their own" {
  evidence = evidence_from([
    "100,0,0", "0,100,0", "0,0,100", "33.4,33.3,33.3", "33.3,33.3,33.4", "33.3,33.4,33.3",
  ])
  expect not evidence.can_measure([0, 1, 2, 3, 4])
}

test "a narrow region can carry every term" {
  evidence = evidence_from([
    "62,30,8", "60,32,8", "60,30,10", "61,31,8", "61,30,9", "60,31,9", "60.6,30.7,8.7",
  ])
  expect evidence.can_measure([0, 1, 2, 3, 4, 5])
}

test "blends that leave a line only by a rounding can't tell the ingredients apart" {
  expect not evidence_from(["10,20,70", "20,30,50", "30,40.0001,29.9999"]).can_measure([0, 1, 2])
  expect evidence_from(["10,20,70", "20,30,50", "30,41,29"]).can_measure([0, 1, 2])
}

test "a tiny region can carry every pair, though it says little about pure ingredients" {
  evidence = evidence_from([
    "60.1,30,9.9", "60,30.1,9.9", "60,30,10", "60.05,30.05,9.9", "60.05,30,9.95", "60,30.05,9.95",
  ])
  expect evidence.can_measure([0, 1, 2, 3, 4, 5])
}

test "a thousand repeats don't make up for blends that are too alike" {
  blends: List<Str> = ["10,20,70", "20,30,50", "30,40.01,29.99"]
  repeats = each(1, 1000)
  expect not evidence_from(List.filled_by(3 * repeats, at => blends[at % 3])).can_measure([0, 1, 2])
}
