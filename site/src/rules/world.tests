import ./examples { calm_world }
import ./lab { pairs }

test "effects add up, and the pair counts only when both are there" {
  world = calm_world()
  expect world.effect(Mix.of([:shade, :minerals, :moonlight])) == 0
  expect world.effect(Mix.of([:shade, :snails])) == 22
  expect world.effect(Mix.of(Treatment.all)) == 16 + 10 - 12 + 22
}

test "a tank has its own luck and its shelf's sun, and the reef has neither" {
  var world = calm_world()
  world.luck[1][5] = -3
  mix = Mix.of([:current])
  expect world.tank_color(1, 3, mix) == 41
  expect world.tank_color(0, 5, mix) == 51
  expect world.tank_color(1, 5, mix) == 48
  expect world.reef_color(mix) == 41
}

test "every reef has the roles that the player is promised" {
  for number in 1..=9999 {
    world = World(number)
    for role in Role.all {
      expect Treatment.all.count(treatment => world.role_of(treatment) == role) == role.count
    }
  }
}

test "any pair and any shelf can be the answer" {
  worlds = List.filled_by(300, index => World(index + 1))
  expect Set.of(worlds.map(world => world.pair)).size == pairs.size
  expect Set.of(worlds.map(world => world.sunny)).size == 3
}

test "luck is even-handed, and as large as the page says" {
  var rng = random.new(1)
  draws = List.filled_by(20_000, _ => F64(draw_luck(edit rng)))
  expect (draws.sum() / 20_000.0).abs() < 0.1
  expect ((draws.sum(luck => luck * luck) / 20_000.0).sqrt() - typical_luck).abs() < 0.1
}
