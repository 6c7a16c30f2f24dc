import ./equipment { Treatment }
import ./examples { balanced, calm_world }
import ./plan { one_at_a_time }

fn report_of(recipe: [Treatment]) -> Report { Report { theory: Theory {}, recipe: Mix.of(recipe) } }

test "a season gives each tank one result" {
  var game = Game(calm_world())
  expect game.trials() == []
  expect game.run_season(0, one_at_a_time())
  expect game.trials().map(trial => trial.color) == [25, 41, 25, 13, 35, 45, 35, 35, 25, 25, 25, 25]
}

test "seasons are run once each, in order, and there are three" {
  var game = Game(World(7))
  expect not game.run_season(1, balanced)
  for season in 0..3 {
    expect game.run_season(season, balanced)
    expect not game.run_season(season, Plan {})
  }

  expect game.next_season() is none and game.trials().size == 36
}

test "the reef is treated once, after a season, with what fits on the boat" {
  var game = Game(World(7))
  expect not game.treat_reef(report_of([:shade]))
  expect game.run_season(0, Plan {})
  expect not game.treat_reef(report_of(Treatment.all[..5]))
  expect game.treat_reef(report_of(Treatment.all[..4]))
  expect not game.treat_reef(report_of([]))
  expect not game.run_season(1, Plan {})
}

test "a saved game comes back with the same results" (number: world.ReefNumber, plan: Plan) {
  var game = Game(World(number))
  expect game.run_season(0, plan)
  expect json.try_decode<Game>(json.encode(game))?.trials() == game.trials()
}
