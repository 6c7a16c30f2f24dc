// The comparisons that the notebook makes. They see only results, and never the truth.
import ./equipment { Factor, Pair, factors }
import ./game { Trial }

// A number to plot for one trial: its color, or the part of it that a theory leaves unexplained.
pub data Reading { trial: Trial, value: F64 }

pub fn colors(trials: [Trial]) -> List<Reading> {
  trials.map(trial => Reading { trial, value: F64(trial.color) })
}

pub fn mean(readings: [Reading]) -> F64? {
  if readings.is_empty() { return none }
  readings.sum(reading => reading.value) / F64(readings.size)
}

pub data Comparison { having: List<Reading>, lacking: List<Reading> }

pub fn compare(readings: [Reading], factor: Factor) -> Comparison {
  Comparison {
    having: readings.filter(reading => reading.trial.has(factor)),
    lacking: readings.filter(reading => not reading.trial.has(factor)),
  }
}

pub fn Comparison.difference(self) -> F64? { (try mean(@having)) - (try mean(@lacking)) }

// Two standard errors of the difference, from the two groups' pooled variance.
pub fn Comparison.margin(self) -> F64? {
  (having, lacking) = (F64(@having.size), F64(@lacking.size))
  if having + lacking < 3.0 { return none }
  squares = (try sum_of_squares(@having)) + (try sum_of_squares(@lacking))
  variance = squares / (having + lacking - 2.0)
  2.0 * (variance * (1.0 / having + 1.0 / lacking)).sqrt()
}

// The sum of the squared distances from the mean.
fn sum_of_squares(readings: [Reading]) -> F64? {
  center = try mean(readings)
  readings.sum(reading => (reading.value - center).powi(2))
}

// The other factors that have followed this one, or been its opposite, in every trial so far.
pub fn tangled_with(trials: [Trial], factor: Factor) -> List<Factor> {
  factors.filter(other => {
    agreements = trials.count(trial => trial.has(factor) == trial.has(other))
    other != factor and (agreements == 0 or agreements == trials.size)
  })
}

// The readings, split by which of two treatments they had.
pub data Square {
  neither: List<Reading>,
  first: List<Reading>,
  second: List<Reading>,
  both: List<Reading>,
}

pub fn square(readings: [Reading], pair: Pair) -> Square {
  by_first = compare(readings, :treatment(pair.first))
  with_first = compare(by_first.having, :treatment(pair.second))
  without_first = compare(by_first.lacking, :treatment(pair.second))
  Square {
    neither: without_first.lacking,
    first: with_first.lacking,
    second: without_first.having,
    both: with_first.having,
  }
}

// What both would give, if each just added what it adds alone.
pub fn Square.expected(self) -> F64? {
  (try mean(@first)) + (try mean(@second)) - (try mean(@neither))
}

pub fn Square.bonus(self) -> F64? { (try mean(@both)) - (try @expected()) }
