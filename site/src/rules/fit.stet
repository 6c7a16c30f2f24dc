// Fits the player's theory to the results by least squares, to see how much it explains.
import ./equipment { Factor, Pair, Treatment }
import ./evidence { Reading }
import ./game { Trial }
import ./theory { Theory }

// A vector whose squared length is below this is rounding error.
const negligible = 1e-9

// Something that the theory says changes the color.
pub type Cause = factor(Factor) | pair(Pair)

// `size` is none if the trials can't separate this cause from the theory's others.
pub data Estimate { cause: Cause, size: F64? }

pub data Fit {
  estimates: List<Estimate>,
  // For each trial, its color less the color that the theory predicts.
  leftovers: List<Reading>,
  // How many more results there are than numbers that were fitted to them.
  spare: Int,
}

pub fn fit(theory: Theory, trials: [Trial]) -> Fit {
  causes = causes_in(theory)
  colors = trials.map(trial => F64(trial.color))
  basis = basis_for(causes, trials)
  misses = remainder(colors, basis)
  Fit {
    estimates: causes.map(cause => Estimate { cause, size: size_of(cause, causes, trials) }),
    leftovers: List.filled_by(trials.size, at => Reading { trial: trials[at], value: misses[at] }),
    spare: trials.size - basis.size,
  }
}

// This divides by `spare`, so that naming more causes doesn't by itself make a theory look better.
pub fn Fit.typical_miss(self) -> F64? {
  if @spare <= 0 { return none }
  (@leftovers.sum(leftover => leftover.value.powi(2)) / F64(@spare)).sqrt()
}

fn causes_in(theory: Theory) -> List<Cause> {
  alone = Treatment.all.filter(treatment => theory.role_of(treatment) is some(:helps | :harms))
  var causes = alone.map(treatment => Cause.factor(:treatment(treatment)))
  if theory.pair() is some(pair) { causes.push(:pair(pair)) }
  if theory.sunny is some(shelf) { causes.push(:factor(:shelf(shelf))) }
  causes
}

// Only the part of a cause's pattern that the others can't imitate says anything about its size.
fn size_of(cause: Cause, causes: [Cause], trials: [Trial]) -> F64? {
  others = basis_for(causes.filter(other => other != cause), trials)
  own_part = remainder(pattern(cause, trials), others)
  if dot(own_part, own_part) < negligible { return none }
  dot(own_part, trials.map(trial => F64(trial.color))) / dot(own_part, own_part)
}

// This has a 1 for each trial that the cause acted in, and a 0 for the rest.
fn pattern(cause: Cause, trials: [Trial]) -> List<F64> {
  trials.map(trial => {
    acts = match cause {
      :factor(factor) => trial.has(factor)
      :pair(pair) => trial.mix.has(pair.first) and trial.mix.has(pair.second)
    }

    if acts { 1.0 } else { 0.0 }
  })
}

// Perpendicular vectors that span the untreated color and these causes, by Gram and Schmidt.
fn basis_for(causes: [Cause], trials: [Trial]) -> List<List<F64>> {
  var basis = List<List<F64>>()
  for column in [List.filled(trials.size, 1.0)] + causes.map(cause => pattern(cause, trials)) {
    new_part = remainder(column, basis)
    if dot(new_part, new_part) >= negligible { basis.push(new_part) }
  }

  basis
}

// What's left of a vector once all that the basis can explain is taken away.
fn remainder(vector: [F64], basis: [List<F64>]) -> List<F64> {
  var rest: List<F64> = vector
  for direction in basis {
    amount = dot(rest, direction) / dot(direction, direction)
    for at in 0..rest.size { rest[at] -= amount * direction[at] }
  }

  rest
}

fn dot(a: [F64], b: [F64]) -> F64 {
  var total = 0.0
  for at, value in a { total += value * b[at] }
  total
}

// The named helpers, harmers and shelf. Each that the earlier ones can imitate is left out, so that
// their sizes take in its effect.
pub fn causes_to_subtract(theory: Theory, trials: [Trial]) -> List<Cause> {
  var kept = List<Cause>()
  for cause in causes_in(theory) {
    if cause is :factor(_) and size_of(cause, kept, trials) is not none { kept.push(cause) }
  }

  kept
}

// A pair is masked if it has a size by itself, but that can't be told from the named causes' sizes.
// One that shares no tank, or every tank, has no size for them to mask.
pub fn is_masked(pair: Pair, named: [Cause], trials: [Trial]) -> Bool {
  not named.is_empty()
    and size_of(:pair(pair), named, trials) is none
    and size_of(:pair(pair), [], trials) is not none
}

// The colors less the effects of `causes_to_subtract`, for judging a pair that they don't mask.
// They're sized together with that pair, or they would soak up its bonus.
pub fn evened_out(pair: Pair, named: [Cause], trials: [Trial]) -> List<Reading> {
  causes = named + [Cause.pair(pair)]
  var readings = evidence.colors(trials)
  for cause in named {
    size = size_of(cause, causes, trials) else panic("only a masked pair takes a cause's size away")
    for at, acts in pattern(cause, trials) { readings[at].value -= size * acts }
  }

  readings
}
