import ./examples { calm_world, game_of, plan_of, three_plans, true_theory }

fn read_calm_reef(plans: [Plan]) -> Theory {
  colors = game_of(calm_world(), plans).trials().map(trial => trial.color)
  conclude(all_forecasts(plans), colors)
}

test "there are 1,890 different theories, each with the promised roles and a sunny shelf" {
  theories = all_theories()
  expect theories.size == 1890 and Set.of(theories).size == 1890
  for theory in theories {
    expect Role.all.map(role => theory.named(role).size) == [2, 2, 1, 2]
    expect theory.sunny is not none
  }
}

test "a theory predicts with the typical sizes, and not the reef's own" {
  plan = plan_of(["xx", ".... xx", "x.x", ".... .... x", "...x", ".... .x.. .x"])
  expect forecast(true_theory(calm_world()), [plan]).colors
    == [47, 25, 25, 25, 48, 61, 35, 35, 13, 38, 25, 25]
}

test "with no luck, a good design points to the true theory" {
  expect read_calm_reef(three_plans()) == true_theory(calm_world())
}

test "empty tanks settle the sunny shelf, and nothing else" {
  expect read_calm_reef([Plan {}]) == Theory { sunny: :middle }
}

test "two treatments that were always together stay open, though one of them surely harms" {
  found = read_calm_reef([plan_of(["", "..xx", "", "xx", "xx"])])
  expect found.role_of(:plankton) is none and found.role_of(:minerals) is none
  expect found.role_of(:current) == :helps
}
