import random
import ./examples { calm_world, game_of, plan_of }
import ./plan { Plan, one_at_a_time, scattered }

fn lessons_from(plans: [Plan]) -> List<Lesson> {
  lessons(calm_world(), game_of(calm_world(), plans))
}

test "a recipe is measured against the best, which gains 48" {
  expect percent_restored(calm_world(), Mix.of([:shade, :snails, :current, :chill])) == 100
  expect percent_restored(calm_world(), Mix.of([:shade, :current, :chill])) == 54
  expect percent_restored(calm_world(), Mix.of([:plankton])) == -25
}

test "one at a time misses the pair, and lets the sun flatter a treatment" {
  // The treatment's one tank is sunny, and so are 3 of the other 11.
  [:pair_never_met, :flattered(treatment, points)] =
    lessons_from([one_at_a_time()]) else panic("the lessons are different")
  expect [Treatment.minerals, :chill, :moonlight].has(treatment) and points.to_fixed(2) == "7.27"
}

test "scattering keeps the sun from favoring any treatment" (seed: u32) {
  var rng = random.new(seed)
  expect lessons_from([scattered(edit rng)]).last() == :sun_balanced
}

test "a careless design is told each of its faults once" {
  plan = plan_of([".... xxxx", "xxxx xxxx xxxx", ".... xxxx", "x... x... x..."])
  found = lessons_from([plan])
  expect found[..3] == [
    :pair_incomplete,
    :never_compared([:current, :minerals, :chill, :moonlight]),
    :tangled([:treatment(:shade), :treatment(:snails), :shelf(:middle)]),
  ]
  expect found[3..] is [:flattered(:shade | :snails, points)] and points == 10.0
}
