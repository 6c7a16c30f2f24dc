import random
import ./equipment { Shelf, factors, pairs }
import ./evidence { square }
import ./examples {
  calm_world, draw_patterns, game_of, patterned_plan, plan_of, three_plans, true_theory,
}
import ./plan { Plan, one_at_a_time, scattered }
import ./world { ReefNumber, Role, World }

fn sizes(found: Fit) -> List<Text> {
  found.estimates.map(estimate => estimate.size?.to_fixed(1) else "unknown")
}

test "with no luck, the true theory recovers every effect exactly" {
  found = fit(true_theory(calm_world()), game_of(calm_world(), three_plans()).trials())
  expect sizes(found) == ["16.0", "-12.0", "10.0", "22.0", "10.0"]
  expect found.spare == 30 and found.typical_miss()?.to_fixed(3) == "0.000"
}

test "an empty theory misses by the colors' standard deviation" {
  // The colors are eight 25s and four 35s, whose standard deviation is √(266.7 / 11).
  found = fit(Theory {}, game_of(calm_world(), [Plan {}]).trials())
  expect found.typical_miss()?.to_fixed(2) == "4.92"
}

test "causes that can't be separated get no size, and the others still do" {
  plan = plan_of(["", ".... xxxx ....", "", "x... x... x..."])
  found = fit(true_theory(calm_world()), game_of(calm_world(), [plan]).trials())
  expect sizes(found) == ["unknown", "-12.0", "unknown", "unknown", "unknown"]
}

// That's what makes a fit the closest possible.
test "no named cause could explain any of the leftovers" (
  theory: Theory,
  first: Plan,
  second: Plan,
) {
  trials = game_of(World(5), [first, second]).trials()
  leftovers = fit(theory, trials).leftovers.map(leftover => leftover.value)
  expect leftovers.sum().abs() < 1e-6
  for cause in causes_in(theory) { expect dot(leftovers, pattern(cause, trials)).abs() < 1e-6 }
}

fn subtracted_tile(theory: Theory, trials: [Trial], pair: Pair) -> F64? {
  square(try evened_out(theory, trials, pair), pair).bonus()
}

// One to three seasons. Patterns often coincide, so these have tangled causes as well as clear
// ones.
fn drawn_plans(seed: u32) -> List<Plan> {
  var rng = random.new(seed)
  List.filled_by(rng.between(1, 3), _ => {
    if rng.below(2) == 0 { return scattered(edit rng) }
    patterned_plan(draw_patterns(edit rng))
  })
}

// A tile by the README's rule, with none of the fit's code. It solves the normal equations by
// elimination, with the pair as the last unknown, and then compares the four kinds of tank.
fn model_tile(theory: Theory, trials: [Trial], pair: Pair) -> F64? {
  named = factors.filter(factor => match factor {
    :treatment(treatment) => theory.role_of(treatment) is some(:helps | :harms)
    :shelf(shelf) => theory.sunny == shelf
  })

  last = named.size + 1
  rows = trials.map(trial => {
    is_paired = trial.mix.has(pair.first) and trial.mix.has(pair.second)
    acting = [true] + named.map(factor => trial.has(factor)) + [is_paired]
    acting.map(acts => if acts { 1.0 } else { 0.0 }) + [F64(trial.color)]
  })

  var equations = List.filled_by(last + 1, a => {
    List.filled_by(last + 2, b => rows.sum(row => row[a] * row[b]))
  })

  var sizes = List.filled(last + 1, 0.0), solved = List<Int>()
  for unknown in 0..=last {
    pivot = copy equations[unknown]
    if pivot[unknown] < 1e-7 { continue }
    solved.push(unknown)
    for other in 0..=last {
      share = if other == unknown { 0.0 } else { equations[other][unknown] / pivot[unknown] }
      for at, value in pivot { equations[other][at] -= share * value }
    }
  }

  if not solved.has(last) { return none }
  for unknown in solved {
    sizes[unknown] = equations[unknown][last + 1] / equations[unknown][unknown]
  }

  var totals = [0.0; 4], counts = [0; 4]
  for at, trial in trials {
    kind = trial.mix.treatments().sum(given => {
      if given == pair.first { 1 } else if given == pair.second { 2 } else { 0 }
    })

    counts[kind] += 1
    totals[kind] += F64(trial.color)
    for unknown in 1..last { totals[kind] -= sizes[unknown] * rows[at][unknown] }
  }

  if counts.has(0) { return none }
  means = List.filled_by(4, kind => totals[kind] / F64(counts[kind]))
  means[3] - means[2] - means[1] + means[0]
}

test "with no luck and the other verdicts true, the true pair's subtracted tile is its true bonus" (
  number: ReefNumber,
  seed: u32,
  said_of_first: Role?,
  said_of_second: Role?,
) {
  world = World { ..World(number), luck: [[0; 12]; 3] }
  trials = game_of(world, drawn_plans(seed)).trials()
  var theory = true_theory(world)
  theory.name(world.pair.first, said_of_first)
  theory.name(world.pair.second, said_of_second)

  match subtracted_tile(theory, trials, world.pair) {
    some(bonus) => expect (bonus - F64(world.pair_gain)).abs() < 1e-6
    none => expect model_tile(theory, trials, world.pair) is none
  }
}

test "for any theory, every subtracted tile is what a plain model says" (
  number: ReefNumber,
  seed: u32,
  theory: Theory,
) {
  trials = game_of(World(number), drawn_plans(seed)).trials()
  for pair in pairs {
    (tile, expected) = (subtracted_tile(theory, trials, pair), model_tile(theory, trials, pair))
    expect (tile is none) == (expected is none)
    if tile is some(bonus) and expected is some(right) { expect (bonus - right).abs() < 1e-6 }
  }
}

// Tries every pair, shelf and three lone treatments, as a very patient player would.
fn closest_causes(trials: [Trial]) -> List<Cause> {
  var theories = List<Theory>()
  for pair in pairs {
    for inert in pairs {
      var theory = Theory { roles: [some(:helps); 7] }
      theory.name_pair(pair)
      for treatment in [inert.first, inert.second] { theory.name(treatment, :inert) }
      if theory.pair() is not none {
        for sunny in Shelf.all { theories.push(Theory { ..theory, sunny }) }
      }
    }
  }

  colors = trials.map(trial => F64(trial.color))
  closest = theories.map(theory => causes_in(theory)).min_by(causes => {
    misses = remainder(colors, basis_for(causes, trials))
    dot(misses, misses).to_int_clamped()
  })

  closest else panic("there are 630 theories")
}

fn reefs_solved(plans: fn(Int) -> List<Plan>) -> Int {
  var solved = 0
  for number in 1..=40 {
    world = World(number)
    if closest_causes(game_of(world, plans(number)).trials()) == causes_in(true_theory(world)) {
      solved += 1
    }
  }

  solved
}

test "overlapping trials nearly always reveal the truth, and one at a time seldom does" {
  set_time_limit(120s)
  overlapping = reefs_solved(seed => {
    var rng = random.new(seed)
    List.filled_by(3, _ => scattered(edit rng))
  })

  single = reefs_solved(_ => List.filled(3, one_at_a_time()))
  expect overlapping >= 38
  expect single <= 8
}
