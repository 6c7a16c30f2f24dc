// The truth about one reef, which the player is trying to discover.
import random { Rng }
import ./equipment { Mix, Pair, Season, Shelf, Tank, Treatment, season_count, shelf_of, tank_count }

// Color runs from 0, for bone white, to 100. The sizes here are chosen so that no result can reach
// past either end, since clipping one would make the effects seem not to add up.
pub const untreated_color = 25
pub const sun_gain = 10

// One tank's natural variation in one season.
pub type Luck = Int where -12 <= it <= 12

// The standard deviation of `draw_luck`.
pub const typical_luck = 4.5

type StrongGain = Int where 14 <= it <= 17
type MildGain = Int where 10 <= it <= 12
type Loss = Int where 10 <= it <= 13
type PairGain = Int where 20 <= it <= 24

pub type ReefNumber = Int where 1 <= it <= 9999, "Use a whole number from 1 to 9999."

// `count` is how many treatments have the role, on every reef.
pub table Role | label: Str        | count: Int {
  helps        | "Helps alone"     | 2
  partner      | "Needs a partner" | 2
  harms        | "Harms"           | 1
  inert        | "Does nothing"    | 2
}

pub data World {
  number: ReefNumber,
  strong: Treatment,
  strong_gain: StrongGain,
  mild: Treatment,
  mild_gain: MildGain,
  harmful: Treatment,
  loss: Loss,
  pair: Pair,
  pair_gain: PairGain,
  sunny: Shelf,
  // All the chance in a game is drawn before it starts, so there's nothing left to reroll.
  luck: [[Luck; tank_count]; season_count],
} where are_distinct(strong, mild, harmful, pair)

fn are_distinct(strong: Treatment, mild: Treatment, harmful: Treatment, pair: Pair) -> Bool {
  cast = [strong, mild, harmful, pair.first, pair.second]
  every later in 0..5 {
    every earlier in 0..later { cast[earlier] != cast[later] }
  }
}

// The same number always gives the same reef, so a class can share one.
pub fn World.new(number: ReefNumber) -> World {
  claim result.number == number

  var rng = random.new(number)
  cast = rng.sample(Treatment.all, 5)
  partners = cast[3..].sorted_by(treatment => Int(treatment))

  var luck: [[Luck; tank_count]; season_count] = [[0; tank_count]; season_count]
  for season in 0..season_count {
    for tank in 0..tank_count { luck[season][tank] = draw_luck(edit rng) }
  }

  World {
    number,
    strong: cast[0],
    strong_gain: rng.between(14, 17),
    mild: cast[1],
    mild_gain: rng.between(10, 12),
    harmful: cast[2],
    loss: rng.between(10, 13),
    pair: Pair { first: partners[0], second: partners[1] },
    pair_gain: rng.between(20, 24),
    sunny: Shelf.all[rng.below(3)],
    luck,
  }
}

// Three dice make a bell curve that has no far tails.
fn draw_luck(edit rng: Rng) -> Luck { rng.between(-4, 4) + rng.between(-4, 4) + rng.between(-4, 4) }

pub fn World.role_of(self, treatment: Treatment) -> Role {
  if treatment == @strong or treatment == @mild {
    :helps
  } else if treatment == @pair.first or treatment == @pair.second {
    :partner
  } else if treatment == @harmful {
    :harms
  } else {
    :inert
  }
}

// How much a mix adds to the color. It's the same in every tank and season, and on the reef.
pub fn World.effect(self, mix: Mix) -> Int {
  claim -13 <= result <= 53
  claim if mix == Mix {} { result == 0 }

  var total = 0
  if mix.has(@strong) { total += @strong_gain }
  if mix.has(@mild) { total += @mild_gain }
  if mix.has(@harmful) { total -= @loss }
  if mix.has(@pair.first) and mix.has(@pair.second) { total += @pair_gain }
  total
}

pub fn World.tank_color(self, season: Season, tank: Tank, mix: Mix) -> Int {
  claim 0 <= result <= 100

  // Each result has the luck of its own tank and season, and only one shelf has the sun.
  spec is_sunny = tank / 4 == Int(@sunny)
  claim result == 25 + @effect(mix) + (if is_sunny { 10 } else { 0 }) + @luck[season][tank]

  sun = if shelf_of(tank) == @sunny { sun_gain } else { 0 }
  untreated_color + @effect(mix) + sun + @luck[season][tank]
}

// The reef has no shelves, and is so large that its luck averages out.
pub fn World.reef_color(self, recipe: Mix) -> Int {
  claim result == 25 + @effect(recipe)

  untreated_color + @effect(recipe)
}

pub fn World.best_recipe(self) -> Mix {
  claim every other: Mix { @effect(other) <= @effect(result) }

  var recipe = Mix {}
  recipe.set(@strong, true)
  recipe.set(@mild, true)
  recipe.set(@pair.first, true)
  recipe.set(@pair.second, true)
  recipe
}

// Every reef has as many treatments in each role as the player is told.
pub proof fn roles_are_as_promised(world: World, role: Role) {
  claim Treatment.all.count(treatment => world.role_of(treatment) == role) == role.count
}

// Each treatment does what its role says, whatever else is in the tank.
pub proof fn roles_are_honest(world: World, without: Mix, added: Mix, treatment: Treatment) {
  require not without.has(treatment) and added.has(treatment)
  require every other: Treatment { other == treatment or added.has(other) == without.has(other) }

  spec change = world.effect(added) - world.effect(without)
  spec has_partner = without.has(world.pair.first) or without.has(world.pair.second)

  claim match world.role_of(treatment) {
    :helps => change >= 10
    :partner => if has_partner { change >= 20 } else { change == 0 }
    :harms => change <= -10
    :inert => change == 0
  }

  // The size is the one that the answers give, so the pair is the only interaction.
  claim change
    == if world.role_of(treatment) == :partner {
      if has_partner { world.pair_gain } else { 0 }
    } else {
      world.effect(Mix.of([treatment]))
    }
}

// A mix adds just the same in every tank, in every season and on the reef.
pub proof fn effects_are_fixed(world: World, season: Season, tank: Tank, mix: Mix) {
  spec gain = world.effect(mix)

  claim world.tank_color(season, tank, mix) - world.tank_color(season, tank, Mix {}) == gain
  claim world.reef_color(mix) - world.reef_color(Mix {}) == gain
}
