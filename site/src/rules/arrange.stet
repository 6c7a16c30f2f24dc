// The orders in which a season's tanks can be shown.
import ./equipment { Treatment }
import ./game { Trial }

pub type Order = shelf | color | treatment

spec fn may_precede(a: Trial, b: Trial, order: Order, held: Treatment) -> Bool {
  match order {
    :shelf => a.tank <= b.tank
    :color => a.color >= b.color
    :treatment => if a.mix.has(held) == b.mix.has(held) {
      a.color >= b.color
    } else {
      a.mix.has(held)
    }
  }
}

// Apart from the order by shelf, the most colorful come first. By treatment, all the tanks that
// had `held` come before those that didn't.
pub fn arrange(trials: [Trial], order: Order, held: Treatment) -> List<Trial> {
  // Rearranging never changes, drops or repeats a result.
  claim is_permutation(result, trials)
  claim every at in 1..result.size { may_precede(result[at - 1], result[at], order, held) }

  match order {
    :shelf => trials.sorted_by(trial => trial.tank)
    :color => trials.sorted_by(trial => -trial.color)
    :treatment => trials.sorted_by(trial => (not trial.mix.has(held), -trial.color))
  }
}
