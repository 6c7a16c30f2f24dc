import ./examples { calm_world, game_of }
import ./plan { one_at_a_time }

test "running a season empties the tanks, and a refused one leaves the next plan alone" {
  var saved = Saved { game: game_of(calm_world(), []), draft: one_at_a_time() }
  seen = copy saved
  saved.play(:run_season(seen))
  expect saved.game.plans == [one_at_a_time()] and saved.draft == Plan {}
  saved.play(:set_draft(one_at_a_time()))
  expect saved.play(:run_season(seen)) fails Outdated {}
  expect saved.game.plans == [one_at_a_time()] and saved.draft == one_at_a_time()
}

test "a fifth treatment isn't loaded until another comes off" {
  var saved = Saved { game: game_of(calm_world(), []) }
  for treatment in Treatment.all { saved.play(:load(treatment, true)) }
  expect saved.recipe.treatments() == [:shade, :current, :snails, :plankton]
  saved.play(:load(:current, false))
  saved.play(:load(:chill, true))
  expect saved.recipe.treatments() == [:shade, :snails, :plankton, :chill]
}
