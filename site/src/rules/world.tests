import codec
import sha256
import ./equipment { pairs }
import ./examples { calm_world }

test "effects add up, and the pair counts only when both are there" {
  world = calm_world()
  expect world.effect(Mix.of([:shade, :minerals, :moonlight])) == 0
  expect world.effect(Mix.of([:shade, :snails])) == 22
  expect world.effect(Mix.of(Treatment.all)) == 16 + 10 - 12 + 22
}

test "a tank has its own luck and its shelf's sun, and the reef has neither" {
  var world = calm_world()
  world.luck[1][5] = -3
  mix = Mix.of([:current])
  expect world.tank_color(1, 3, mix) == 41
  expect world.tank_color(0, 5, mix) == 51
  expect world.tank_color(1, 5, mix) == 48
  expect world.reef_color(mix) == 41
}

test "every reef has the roles that the player is promised" {
  for number in 1..=9999 {
    world = World(number)
    for role in Role.all {
      expect Treatment.all.count(treatment => world.role_of(treatment) == role) == role.count
    }
  }
}

test "any pair and any shelf can be the answer" {
  worlds = List.filled_by(300, index => World(index + 1))
  expect Set.of(worlds.map(world => world.pair)).size == pairs.size
  expect Set.of(worlds.map(world => world.sunny)).size == 3
}

test "luck is even-handed, and as large as the page says" {
  var rng = random.new(1)
  draws = List.filled_by(20_000, _ => F64(draw_luck(edit rng)))
  expect (draws.sum() / 20_000.0).abs() < 0.1
  expect ((draws.sum(luck => luck * luck) / 20_000.0).sqrt() - typical_luck).abs() < 0.1
}

// For each of a game's 36 results, the luck that it has on each of the reefs.
fn luck_by_result() -> List<List<Int>> {
  var columns = List.filled(36, List<Int>())
  for number in 1..=9999 {
    world = World(number)
    for at, edit column in columns { column.push(world.luck[at / 12][at % 12]) }
  }

  columns
}

fn mean_product(a: [Int], b: [Int]) -> F64 {
  var total = 0
  for at, value in a { total += value * b[at] }
  F64(total) / F64(a.size)
}

// Over 9,999 reefs, each of these limits is more than four standard errors wide.
test "every tank in every season has natural variation of its own" {
  columns = luck_by_result()
  for at, column in columns {
    expect (F64(column.sum()) / 9999.0).abs() < 0.2
    expect (mean_product(column, column).sqrt() - typical_luck).abs() < 0.2
    for other in columns[..at] {
      correlation = mean_product(column, other) / typical_luck.powi(2)
      expect correlation.abs() < 0.05
    }
  }
}

test "no reef has a season whose tanks are all equally lucky" {
  for number in 1..=9999 {
    for season in World(number).luck { expect season.min() != season.max() }
  }
}

// All that a reef's number decides, with a line for each season's luck.
fn answer_sheet(world: World) -> List<Text> {
  answers: List<Text> = [
    "{world.strong.label} +{world.strong_gain}, {world.mild.label} +{world.mild_gain}",
    "{world.harmful.label} -{world.loss}, {world.pair.label()} +{world.pair_gain}",
    "{world.sunny.label} on reef {world.number}",
  ]

  answers + world.luck.map(season => season.map(luck => "{luck}").join(" "))
}

fn fingerprint_of_all_reefs() -> Text {
  var sheets = ""
  for number in 1..=9999 { sheets.add(answer_sheet(World(number)).join("\n") + "\n") }
  codec.hex(sha256.sha256(sheets))
}

// Teachers prepare answers by a reef's number. If either of these tests fails, their answers have
// become wrong, so mend `World.new` and leave what's expected here alone.
test "reef 314 is the reef that it has always been" {
  expect answer_sheet(World(314)) == [
    "Plankton +15, Shade +11",
    "Minerals -13, Snails + Moonlight +20",
    "Top shelf on reef 314",
    "-3 3 5 -6 4 1 -3 -2 1 -9 1 -5",
    "-2 2 2 11 3 2 3 0 2 5 0 2",
    "-6 4 1 -5 -4 2 -4 4 9 4 0 -8",
  ]
}

test "all 9,999 reefs are the reefs that they have always been" {
  expect fingerprint_of_all_reefs()
    == "925670f0039874ff2ce7c35715a76fe70f8b7d780a63039ab667b7fd30f76ccc"
}
