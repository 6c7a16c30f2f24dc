// One season's plan, and some quick ways to fill one in.
import random { Rng }
import ./equipment {
  Factor, Mix, Pair, Season, Shelf, Tank, Treatment, tank_count, tank_label, tanks_per_shelf,
  treatment_count,
}

pub data Plan { mixes: [Mix; tank_count] = [Mix {}; tank_count] }

pub fn Plan.assigns(self, factor: Factor, tank: Tank) -> Bool { factor.applies(tank, @mixes[tank]) }

pub fn Plan.tanks_with(self, treatment: Treatment) -> Int {
  @mixes.count(mix => mix.has(treatment))
}

pub fn Plan.toggle(edit self, tank: Tank, treatment: Treatment) {
  @mixes[tank].set(treatment, not @mixes[tank].has(treatment))
}

// Gives the treatment to a random half of each shelf, so that no shelf can flatter it.
pub fn Plan.scatter(edit self, treatment: Treatment, edit rng: Rng) {
  for shelf in Shelf.all {
    var draws = [true, true, false, false]
    rng.shuffle(edit draws)
    for place, is_given in draws {
      @mixes[Int(shelf) * tanks_per_shelf + place].set(treatment, is_given)
    }
  }
}

pub fn scattered(edit rng: Rng) -> Plan {
  var plan = Plan {}
  for treatment in Treatment.all { plan.scatter(treatment, edit rng) }
  plan
}

// Each treatment gets one tank to itself, and the other five tanks are left untreated.
pub fn one_at_a_time() -> Plan {
  var plan = Plan {}
  for treatment in Treatment.all { plan.toggle(Int(treatment), treatment) }
  plan
}

table first_overlapping_tanks(treatment: Treatment) -> Str {
  :shade     => "A2 A3 B2 B3 C2 C3"
  :current   => "A1 A3 B3 B4 C1 C4"
  :snails    => "A3 A4 B2 B4 C1 C2"
  :plankton  => "A1 A2 B2 B4 C2 C4"
  :minerals  => "A1 A2 B1 B3 C1 C2"
  :chill     => "A3 A4 B1 B3 C2 C4"
  :moonlight => "A2 A4 B2 B3 C1 C4"
}

// After the first season, each treatment takes the tanks that the next one had the season before.
pub fn overlapping(season: Season) -> Plan {
  var plan = Plan {}
  for treatment in Treatment.all {
    tanks = first_overlapping_tanks(Treatment.all[(Int(treatment) + season) % treatment_count])
    for tank in 0..tank_count {
      plan.mixes[tank].set(treatment, tanks.contains(tank_label(tank)))
    }
  }

  plan
}

// Each tank gets just the treatments that it didn't have. Statisticians call this a foldover.
pub fn Plan.flipped(self) -> Plan {
  var plan = self
  for tank in 0..tank_count {
    for treatment in Treatment.all { plan.toggle(tank, treatment) }
  }

  plan
}

// To see what a pair does together takes a tank with both, one with neither, and one with each
// alone.
pub fn can_test(plans: [Plan], pair: Pair) -> Bool {
  mixes = plans.flat_map(plan => plan.mixes)
  Set.of(mixes.map(mix => (mix.has(pair.first), mix.has(pair.second)))).size == 4
}
