import ./debrief { lessons, percent_restored }
import ./examples { calm_world, game_of }
import ./fit { fit }
import ./plan { one_at_a_time }

test "running a season empties the tanks, and a refused one leaves the next plan alone" {
  var saved = Saved { game: game_of(calm_world(), []), draft: one_at_a_time() }
  seen = copy saved
  saved.play(:run_season(seen))
  expect saved.game.plans == [one_at_a_time()] and saved.draft == Plan {}
  saved.play(:set_draft(one_at_a_time()))
  expect saved.play(:run_season(seen)) fails Outdated {}
  expect saved.game.plans == [one_at_a_time()] and saved.draft == one_at_a_time()
}

test "a fifth treatment isn't loaded until another comes off" {
  var saved = Saved { game: game_of(calm_world(), []) }
  for treatment in Treatment.all { saved.play(:load(treatment, true)) }
  expect saved.recipe.treatments() == [:shade, :current, :snails, :plankton]
  saved.play(:load(:current, false))
  saved.play(:load(:chill, true))
  expect saved.recipe.treatments() == [:shade, :snails, :plankton, :chill]
}

// An earlier version of the page wrote this in a browser, for a finished game on reef 314.
const sample: [u8] = embed "sample_save.json"

fn read_save(bytes: [u8]) -> Saved? { json.try_decode<Saved>(try bytes.utf8()) }

test "a real save is read as it was written" {
  saved = read_save(sample) else panic("the sample can't be read")
  expect saved.game.answers() == World(314) and saved.game.plans == [one_at_a_time()]
  expect saved.game.report?.recipe == Mix.of([:plankton]) and saved.recipe == Mix.of([:plankton])
  expect saved.theory.named(:helps) == [:plankton] and saved.draft.mixes[0] == Mix.of([:chill])
}

test "a save with one value changed is refused, or else gives a sound game" (at: u16, pick: u8) {
  values: List<Text> = ["0", "-13", "13", "99999", "true", "null", "[]", `"shade"`, `"top"`]
  var parts =
    (sample.utf8() else panic("the sample is text")).split(',').list().map(part => "{part}")
  edit part = parts[Int(at) % parts.size]
  start = part.bytes.find_last_where(byte => byte is ':' | '[').map(last => last + 1) else 0
  end = part.bytes.find_where(byte => byte is ']' | '}') else part.size
  part = "{part[..start]}{values[Int(pick) % values.size]}{part[end..]}"

  saved = read_save(parts.join(",")) else return
  trials = saved.game.trials()
  expect trials.size == 12 and trials.all(trial => 0 <= trial.color <= 100)
  expect fit(saved.theory, trials).typical_miss() is not none
  world = saved.game.answers() else panic("the game had ended")
  expect not lessons(world, saved.game).is_empty() and percent_restored(world, saved.recipe) <= 100
}
