import ./examples { blend_from, yarn }
import ./sample { Sample }
import ./study { read_study }

fn goal_in(tiles: Str, target: Target) -> Goal? {
  goal_for(target, Model(Sample(read_study(tiles), :gloss)))
}

fn yarn_goal(low: Reading?, high: Reading?) -> Goal {
  goal_in(yarn, Target { low, high }) else panic("it has margins")
}

test "a target has one end or two, written as readings are" {
  expect Target.read("70..80") == Target { low: 70, high: 80 }
  expect Target.read("..10.5") == Target { low: none, high: 10.5 }
  expect Target.read("-2.5..") == Target { low: -2.5, high: none }
  expect Target.read(" +.5 .. 1e2 ") == Target { low: 0.5, high: 100 }
  expect Target.read(".1...5") == Target { low: 0.1, high: 0.5 }
}

test "anything else isn't a target" {
  expect Target.read(each("", "..", "70", "70-80", "1..2..3", "a..", "..é", "0...5")) is none
  expect Target.read(each("nan..", "..inf", "..1000001", "70%..", "80..70", "70..70.0")) is none
}

test "a target is met by the prediction as it's printed, ends included" {
  goal = yarn_goal(10, 12.5)
  for (value, is_met) in [(9.994, false), (9.996, true), (12.504, true), (12.506, false)] {
    expect goal.is_met(Prediction { value, margin: 1, is_outside: false }) == is_met
  }
}

test "a target of the prediction and its margin has a chance of 95%" {
  blend = blend_from(each([200_000, 300_000, 500_000], [1_000_000, 0, 0]))
  prediction = yarn_goal(0, none).model.predict(blend)
  (value, margin) = (prediction.value, prediction.margin else panic("it has margins"))
  expect yarn_goal(value - margin, value + margin).chance(prediction).is_near(0.95, 1e-9)
  expect yarn_goal(value - margin, none).chance(prediction).is_near(0.975, 1e-9)
  expect yarn_goal(none, value - margin).chance(prediction).is_near(0.025, 1e-9)
  expect yarn_goal(none, value).chance(prediction) == 0.5
}

test "a model with no margins gives no goal" {
  tiles = "a,b,c,gloss,shrinkage\n100,0,0,1,\n0,100,0,2,\n0,0,100,3,\n"
  expect goal_in(tiles, Target { low: 1, high: 2 }) is none
}

test "a miss is 0 on target, and grows with the distance from it" {
  goal = yarn_goal(10, 12.5)
  misses = [8.0, 9.0, 10.0, 12.0, 13.5].map(value => {
    goal.miss(Prediction { value, margin: 1, is_outside: false })
  })

  expect misses[1] > 0 and misses == [2 * misses[1], misses[1], 0, 0, misses[1]]
}
