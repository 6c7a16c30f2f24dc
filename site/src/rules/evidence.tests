import ./equipment { Mix, Treatment, pairs }
import ./examples { calm_world, game_of, plan_of }
import ./plan { Plan, can_test, one_at_a_time }

fn reading(treatments: [Treatment], value: F64) -> Reading {
  Reading { trial: Trial { season: 0, tank: 0, mix: Mix.of(treatments), color: 0 }, value }
}

test "a difference and its margin match a worked example" {
  shaded = [reading([:shade], 40.0), reading([:shade], 50.0)]
  others = [reading([], 20.0), reading([:chill], 30.0), reading([], 40.0)]
  comparison = compare(shaded[..] + others, :treatment(:shade))
  expect comparison.difference() == 15.0

  // The pooled variance is (50 + 200) / 3, and 2 × √(83.3 × (1/2 + 1/3)) is 16.67.
  expect comparison.margin()?.to_fixed(2) == "16.67"
}

test "there's no difference without something on each side" {
  readings = List.filled(4, reading([:shade], 40.0))
  for factor in [Factor.treatment(:shade), :treatment(:chill)] {
    expect compare(readings, factor).difference() is none
    expect compare(readings, factor).margin() is none
  }
}

test "a pair's bonus is what's left after each one's own effect" {
  readings = [
    reading([], 20.0),
    reading([:chill], 24.0),
    reading([:shade], 30.0),
    reading([:snails], 27.0),
    reading([:shade, :snails], 60.0),
  ]

  found = square(readings, Pair { first: :shade, second: :snails })
  expect found.expected() == 35.0 and found.bonus() == 25.0
}

test "a pair has a bonus just when the planner said that it would" (first: Plan, second: Plan) {
  readings = colors(game_of(calm_world(), [first, second]).trials())
  for pair in pairs {
    expect (square(readings, pair).bonus() is not none) == can_test([first, second], pair)
  }
}

test "factors stay tangled until some season separates them" {
  tangled = plan_of([".... xxxx ....", "xxxx .... xxxx"])
  expect tangled_with(game_of(calm_world(), [tangled, tangled]).trials(), :treatment(:shade))
    == [:treatment(:current), :shelf(:middle)]
  expect tangled_with(
    game_of(calm_world(), [tangled, one_at_a_time()]).trials(),
    :treatment(:shade),
  ) == []
}
