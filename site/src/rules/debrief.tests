import random
import ./examples { calm_world, game_of, plan_of, true_theory }
import ./plan { Plan, one_at_a_time, scattered }
import ./world { ReefNumber, Role }

fn lessons_from(plans: [Plan]) -> List<Lesson> {
  lessons(calm_world(), game_of(calm_world(), plans))
}

test "a verdict counts only if it's given and right" {
  var theory = true_theory(calm_world())
  expect right_verdicts(calm_world(), theory) == 8
  theory.name(:shade, :helps)
  theory.sunny = :top
  expect right_verdicts(calm_world(), theory) == 6
  expect right_verdicts(calm_world(), Theory {}) == 0
}

test "each verdict that's put right earns one mark" (number: ReefNumber, seed: u32) {
  truth = true_theory(World(number))
  var theory = Theory {}, order = List.filled_by(8, at => at), rng = random.new(seed)
  for treatment in Treatment.all {
    wrong = Role.all.filter(role => truth.role_of(treatment) != role)
    theory.name(treatment, wrong.get(rng.below(4)))
  }

  rng.shuffle(edit order)
  for marks, at in order {
    expect right_verdicts(World(number), theory) == marks
    if at == 7 { theory.sunny = truth.sunny } else { theory.roles[at] = truth.roles[at] }
  }
}

test "a recipe is measured against the best, which gains 48" {
  expect percent_restored(calm_world(), Mix.of([:shade, :snails, :current, :chill])) == 100
  expect percent_restored(calm_world(), Mix.of([:shade, :current, :chill])) == 54
  expect percent_restored(calm_world(), Mix.of([:plankton])) == -25
}

test "one at a time misses the pair, and lets the sun flatter a treatment" {
  // The treatment's one tank is sunny, and so are 3 of the other 11.
  [:pair_never_met, :flattered(treatment, points)] =
    lessons_from([one_at_a_time()]) else panic("the lessons are different")
  expect [Treatment.minerals, :chill, :moonlight].has(treatment) and points.to_fixed(2) == "7.27"
}

test "scattering keeps the sun from favoring any treatment" (seed: u32) {
  var rng = random.new(seed)
  expect lessons_from([scattered(edit rng)]).last() == :sun_balanced
}

test "a careless design is told each of its faults once" {
  plan = plan_of([".... xxxx", "xxxx xxxx xxxx", ".... xxxx", "x... x... x..."])
  found = lessons_from([plan])
  expect found[..3] == [
    :pair_incomplete,
    :never_compared([:current, :minerals, :chill, :moonlight]),
    :tangled([:treatment(:shade), :treatment(:snails), :shelf(:middle)]),
  ]
  expect found[3..] is [:flattered(:shade | :snails, points)] and points == 10.0
}
