// The orders in which a season's tanks can be shown.
import ./game { Trial }
import ./lab { Treatment }

pub type Order = shelf | color | treatment

// Apart from the order by shelf, the most colorful come first. By treatment, all the tanks that
// had `held` come before those that didn't.
pub fn arrange(trials: [Trial], order: Order, held: Treatment) -> List<Trial> {
  // Rearranging never changes, drops or repeats a result.
  claim is_permutation(result, trials)

  match order {
    :shelf => trials.sorted_by(trial => trial.tank)
    :color => trials.sorted_by(trial => -trial.color)
    :treatment => trials.sorted_by(trial => (not trial.mix.has(held), -trial.color))
  }
}
