// What the player has to work with: seven treatments, and twelve tanks on three shelves.

pub const treatment_count = 7
pub const tanks_per_shelf = 4
pub const tank_count = 12
pub const season_count = 3

pub table Treatment | label: Str  | detail: Str {
  shade             | "Shade"     | "A cloth over the water"
  current           | "Current"   | "A pump that keeps the water moving"
  snails            | "Snails"    | "Grazers that clear away algae"
  plankton          | "Plankton"  | "A nightly feeding"
  minerals          | "Minerals"  | "Crystals that dissolve slowly"
  chill             | "Chill"     | "Water that is two degrees cooler"
  moonlight         | "Moonlight" | "A lamp that follows the moon"
}

pub table Shelf | label: Str     | letter: Str {
  top           | "Top shelf"    | "A"
  middle        | "Middle shelf" | "B"
  bottom        | "Bottom shelf" | "C"
}

// Tanks are numbered along each shelf, from the top left.
pub type Tank = Int where 0 <= it < tank_count

// Seasons are numbered from 0 here, and from 1 on the page.
pub type Season = Int where 0 <= it < season_count

pub table shelf_of(tank: Tank) -> Shelf {
  0..=3 => :top
  4..=7 => :middle
  else  => :bottom
}

pub fn tank_label(tank: Tank) -> Text { "{shelf_of(tank).letter}{tank % tanks_per_shelf + 1}" }

// A combination of treatments, for one tank or for the reef.
pub data Mix { given: [Bool; treatment_count] = [false; treatment_count] }

pub fn Mix.of(treatments: [Treatment]) -> Mix {
  var mix = Mix {}
  for treatment in treatments { mix.set(treatment, true) }
  mix
}

pub fn Mix.has(self, treatment: Treatment) -> Bool { @given[Int(treatment)] }

pub fn Mix.set(edit self, treatment: Treatment, is_given: Bool) {
  claim every other: Treatment {
    @has(other) == if other == treatment { is_given } else { (old self).has(other) }
  }

  @given[Int(treatment)] = is_given
}

pub fn Mix.treatments(self) -> List<Treatment> { Treatment.all.filter(each => @has(each)) }

pub fn Mix.size(self) -> Int {
  claim result == Treatment.all.count(treatment => @has(treatment))

  @given.count(is_given => is_given)
}

// Anything that could explain why one tank differs from another.
pub type Factor = treatment(Treatment) | shelf(Shelf)

pub const factors: List<Factor> = Treatment.all.map(treatment => Factor.treatment(treatment))
  + Shelf.all.map(shelf => Factor.shelf(shelf))

// The planner's claims go through this list, so they leave out no treatment and no shelf.
claim every factor: Factor { factors.has(factor) }

pub fn Factor.applies(self, tank: Tank, mix: Mix) -> Bool {
  match self {
    :treatment(treatment) => mix.has(treatment)
    :shelf(shelf) => shelf_of(tank) == shelf
  }
}

pub data Pair { first: Treatment, second: Treatment }

// Each of the 21 pairs of treatments, once.
pub const pairs: List<Pair> = Treatment.all.flat_map(first => {
  Treatment.all[Int(first) + 1..].map(second => Pair { first, second })
})

pub fn Pair.label(self) -> Text { "{@first.label} + {@second.label}" }

expect [tank_label(0), tank_label(3), tank_label(4), tank_label(11)] == ["A1", "A4", "B1", "C4"]
expect Mix.of([:snails, :shade]).treatments() == [:shade, :snails]
expect pairs.size == 21 and Set.of(pairs).size == 21
expect Set.of(factors).size == 10
