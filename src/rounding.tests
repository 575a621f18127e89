test "a row keeps the plain rounding if that already gives an ingredient its one share" {
  (free, cobalt) = (Range { low: 0, high: whole }, Range { low: 2000, high: 5000 })
  var middle = Recipe(300, [free, free, cobalt, free]), last = Recipe(300, [free, free, cobalt])
  middle.shift(0, 1, 2)
  middle.shift(0, 3, 1)
  expect usual_rounding(middle).shares == [986_666, 6667, 3333, 3334]

  last.shift(0, 1, each(0..3))
  expect usual_rounding(last) == plain_rounding(last) and plain_rounding(last).shares[2] == 3334
}
