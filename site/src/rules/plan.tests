import random
import ./equipment { pairs }
import ./examples { balanced, plan_of }

test "toggling changes one treatment in one tank" (before: Plan, tank: Tank, treatment: Treatment) {
  var after = before
  after.toggle(tank, treatment)
  for other_tank in 0..tank_count {
    for other in Treatment.all {
      has_changed = after.mixes[other_tank].has(other) != before.mixes[other_tank].has(other)
      expect has_changed == (other_tank == tank and other == treatment)
    }
  }
}

test "scattering fills half of each shelf, and leaves the rest" (before: Plan, seed: u32) {
  var after = before, rng = random.new(seed)
  after.scatter(:snails, edit rng)
  for shelf in after.mixes.chunks(4) { expect shelf.count(mix => mix.has(:snails)) == 2 }
  for tank, mix in after.mixes {
    for other in Treatment.all {
      expect other == :snails or mix.has(other) == before.mixes[tank].has(other)
    }
  }
}

test "one at a time never puts two treatments together" {
  plan = one_at_a_time()
  expect plan.mixes.map(mix => mix.size()) == [1, 1, 1, 1, 1, 1, 1, 0, 0, 0, 0, 0]
  expect Treatment.all.all(treatment => plan.tanks_with(treatment) == 1)
}

test "flipping swaps every assignment" (plan: Plan, tank: Tank, treatment: Treatment) {
  expect plan.flipped().mixes[tank].has(treatment) != plan.mixes[tank].has(treatment)
}

test "one season can test every pair, or none" {
  expect pairs.all(pair => can_test([balanced], pair))
  expect not pairs.any(pair => can_test([one_at_a_time()], pair))
}

test "a pair's four kinds of tank may come from different seasons" {
  pair = Pair { first: :shade, second: :current }
  together = plan_of(["x", "x"])
  expect not can_test([together], pair)
  expect not can_test([together, plan_of(["x"])], pair)
  expect can_test([together, one_at_a_time()], pair)
}

test "Overlapping starts from its table, and then each treatment takes over from the next" {
  expect overlapping(0) == plan_of([
    ".xx. .xx. .xx.",
    "x.x. ..xx x..x",
    "..xx .x.x xx..",
    "xx.. .x.x .x.x",
    "xx.. x.x. xx..",
    "..xx x.x. .x.x",
    ".x.x .xx. x..x",
  ])

  season = each(1, 2)
  for tank, mix in overlapping(season).mixes {
    before = overlapping(season - 1).mixes[tank].given
    expect mix.given[..6] == before[1..] and mix.given[6] == before[0]
  }
}
