import math

test "t matches the printed tables" {
  expect critical_t(0.05, 1).is_near(12.706, 0.001)
  expect critical_t(0.05, 9).is_near(2.262, 0.001)
  expect critical_t(0.01, 20).is_near(2.845, 0.001)
  expect critical_t(0.001, 2).is_near(31.599, 0.001)
  expect critical_t(0.05, 10_000_000).is_near(1.960, 0.001)
}

test "F matches the printed tables" {
  expect f_tail(5.409, 3, 5).is_near(0.05, 1e-4)
  expect f_tail(4.849, 10, 10).is_near(0.01, 1e-4)
  expect f_tail(0, 3, 5) == 1
  expect f_tail(1, 5_000_000, 5_000_000).is_near(0.5, 1e-6)
}

test "F matches its closed form for 2 degrees of freedom" (hundredths: u16, extra: u8) {
  f = F64(hundredths) / 100
  freedom = Int(extra) + 1
  expected = (1 + 2 * f / F64(freedom)).pow(-F64(freedom) / 2)
  expect f_tail(f, 2, freedom).is_near(expected, 1e-10)
}

test "t matches its closed forms for 1 and 2 degrees of freedom" (hundredths: i16) {
  t = F64(hundredths) / 100
  expect t_below(t, 1).is_near(0.5 + t.atan() / math.pi, 1e-10)
  expect t_below(t, 2).is_near(0.5 + t / (2 * (2 + t * t).sqrt()), 1e-10)
}

test "t leaves 2.5% beyond each end of a margin" {
  freedom = each(1, 7, 15, 100_000)
  expect t_below(critical_t(0.05, freedom), freedom).is_near(0.975, 1e-9)
  expect t_below(-critical_t(0.05, freedom), freedom).is_near(0.025, 1e-9)
  expect t_below(0, freedom) == 0.5 and t_below(1e13, freedom) == 1
}
