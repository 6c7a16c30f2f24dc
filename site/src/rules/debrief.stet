// Measures the player's recipe against the best, and finds what their design showed and hid.
import ./equipment { Factor, Mix, Pair, Treatment, factors, shelf_of }
import ./evidence { tangled_with }
import ./game { Game, Trial }
import ./plan { can_test }
import ./world { World, sun_gain }

// A smaller distortion than this is lost in the natural variation.
const noticeable = 3.0

// The share of the best recipe's gain that this one gets. It's negative if the recipe does harm.
pub fn percent_restored(world: World, recipe: Mix) -> Int {
  claim result <= 100
  claim (result == 100) == (world.effect(recipe) == world.effect(world.best_recipe()))
  claim (result > 0) == (world.effect(recipe) > 0) and (result < 0) == (world.effect(recipe) < 0)

  100 * world.effect(recipe) / world.effect(world.best_recipe())
}

pub type Lesson =
  | pair_never_met
  | pair_incomplete
  | pair_tested(tanks: Int)
  | never_compared(List<Treatment>)
  | tangled(List<Factor>)
  | flattered(Treatment, points: F64)
  | sun_balanced

pub fn lessons(world: World, game: Game) -> List<Lesson> {
  trials = game.trials()
  (compared, constant) = (
    Treatment.all.filter(treatment => is_compared(trials, treatment)),
    Treatment.all.filter(treatment => not is_compared(trials, treatment)),
  )

  var found: List<Lesson> = [pair_lesson(world.pair, game)]
  if not constant.is_empty() { found.push(:never_compared(constant)) }
  for treatment in compared {
    others = tangled_with(trials, :treatment(treatment))
    group = factors.filter(factor => factor == :treatment(treatment) or others.has(factor))
    if group.size > 1 and not found.has(:tangled(group)) { found.push(:tangled(group)) }
  }

  biases = compared.map(treatment => (treatment, sun_bias(world, trials, treatment)))
  if biases.max_by(((_, bias)) => bias.abs().ordered_bits()) is some((worst, bias)) {
    found.push(if bias.abs() >= noticeable { :flattered(worst, bias) } else { :sun_balanced })
  }

  found
}

fn is_compared(trials: [Trial], treatment: Treatment) -> Bool {
  0 < trials.count(trial => trial.mix.has(treatment)) < trials.size
}

fn pair_lesson(pair: Pair, game: Game) -> Lesson {
  together = game.trials().count(trial => trial.mix.has(pair.first) and trial.mix.has(pair.second))
  if together == 0 { return :pair_never_met }
  if can_test(game.plans, pair) { :pair_tested(together) } else { :pair_incomplete }
}

// How much of the difference that the notebook showed for this treatment was really sunshine.
fn sun_bias(world: World, trials: [Trial], treatment: Treatment) -> F64 {
  having = trials.filter(trial => trial.mix.has(treatment))
  lacking = trials.filter(trial => not trial.mix.has(treatment))
  F64(sun_gain) * (sunny_share(world, having) - sunny_share(world, lacking))
}

fn sunny_share(world: World, side: [Trial]) -> F64 {
  F64(side.count(trial => shelf_of(trial.tank) == world.sunny)) / F64(side.size)
}
