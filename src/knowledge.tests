import ./blend { whole }
import ./examples { blend_from }
import ./recipe { Recipe }

fn blend(a: Int, b: Int, c: Int) -> Blend { blend_from([a * 10_000, b * 10_000, c * 10_000]) }

fn after_corners() -> Knowledge {
  ranges = List.filled(3, Range { low: 0, high: whole })
  var knowledge = Knowledge(ranges, StandIns(Recipe(100, ranges), ranges))
  for corner in [blend(100, 0, 0), blend(0, 100, 0), blend(0, 0, 100)] { knowledge.add(corner) }
  knowledge
}

test "a blend is as certain as the mean of its tiles, and an untried pair is unknown" {
  var knowledge = after_corners()
  expect knowledge.uncertainty(blend(100, 0, 0)).is_near(1, 1e-3)
  expect knowledge.uncertainty(blend(50, 50, 0)) > 100

  knowledge.add(blend(100, 0, 0))
  expect knowledge.uncertainty(blend(100, 0, 0)).is_near(0.5, 1e-3)
  expect knowledge.repeat_count() == 1 and knowledge.tiles_of.size == 3
}

test "the gap is to the nearest tile" {
  expect after_corners().gap(blend(0, 0, 100)) == 0
  expect after_corners().gap(blend(75, 25, 0)).is_near(0.5, 1e-6)
}
