import random
import ./equipment { Shelf, pairs }
import ./examples { calm_world, game_of, plan_of, three_plans, true_theory }
import ./plan { Plan, one_at_a_time, scattered }
import ./world { World }

fn sizes(found: Fit) -> List<Text> {
  found.estimates.map(estimate => estimate.size?.to_fixed(1) else "unknown")
}

test "with no luck, the true theory recovers every effect exactly" {
  found = fit(true_theory(calm_world()), game_of(calm_world(), three_plans()).trials())
  expect sizes(found) == ["16.0", "-12.0", "10.0", "22.0", "10.0"]
  expect found.spare == 30 and found.typical_miss()?.to_fixed(3) == "0.000"
}

test "an empty theory misses by the colors' standard deviation" {
  // The colors are eight 25s and four 35s, whose standard deviation is √(266.7 / 11).
  found = fit(Theory {}, game_of(calm_world(), [Plan {}]).trials())
  expect found.typical_miss()?.to_fixed(2) == "4.92"
}

test "causes that can't be separated get no size, and the others still do" {
  plan = plan_of(["", ".... xxxx ....", "", "x... x... x..."])
  found = fit(true_theory(calm_world()), game_of(calm_world(), [plan]).trials())
  expect sizes(found) == ["unknown", "-12.0", "unknown", "unknown", "unknown"]
}

// That's what makes a fit the closest possible.
test "no named cause could explain any of the leftovers" (
  theory: Theory,
  first: Plan,
  second: Plan,
) {
  trials = game_of(World(5), [first, second]).trials()
  leftovers = fit(theory, trials).leftovers.map(leftover => leftover.value)
  expect leftovers.sum().abs() < 1e-6
  for cause in causes_in(theory) { expect dot(leftovers, pattern(cause, trials)).abs() < 1e-6 }
}

// Tries every pair, shelf and three lone treatments, as a very patient player would.
fn closest_causes(trials: [Trial]) -> List<Cause> {
  var theories = List<Theory>()
  for pair in pairs {
    for inert in pairs {
      var theory = Theory { roles: [some(:helps); 7] }
      theory.name_pair(pair)
      for treatment in [inert.first, inert.second] { theory.name(treatment, :inert) }
      if theory.pair() is not none {
        for sunny in Shelf.all { theories.push(Theory { ..theory, sunny }) }
      }
    }
  }

  colors = trials.map(trial => F64(trial.color))
  closest = theories.map(theory => causes_in(theory)).min_by(causes => {
    misses = remainder(colors, basis_for(causes, trials))
    dot(misses, misses).to_int_clamped()
  })

  closest else panic("there are 630 theories")
}

fn reefs_solved(plans: fn(Int) -> List<Plan>) -> Int {
  var solved = 0
  for number in 1..=40 {
    world = World(number)
    if closest_causes(game_of(world, plans(number)).trials()) == causes_in(true_theory(world)) {
      solved += 1
    }
  }

  solved
}

test "overlapping trials nearly always reveal the truth, and one at a time seldom does" {
  set_time_limit(120s)
  overlapping = reefs_solved(seed => {
    var rng = random.new(seed)
    List.filled_by(3, _ => scattered(edit rng))
  })

  single = reefs_solved(_ => List.filled(3, one_at_a_time()))
  expect overlapping >= 38
  expect single <= 8
}
