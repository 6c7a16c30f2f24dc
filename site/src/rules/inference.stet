// How a lab reads its results: it tries every theory, and says what the closest ones agree on.
import ./equipment { Mix, Shelf, Tank, Treatment, pairs, shelf_of, tank_count }
import ./plan { Plan }
import ./theory { Theory }
import ./world { Role, sun_gain, untreated_color }

// A lab doesn't know the sizes of this reef's effects, so it goes by typical ones.
pub const helper_gain = 13
pub const harmer_loss = 12
pub const partners_gain = 22

// Each theory that has the promised number of each role, and one sunny shelf.
fn all_theories() -> List<Theory> {
  var theories = List<Theory>()
  for partners in pairs {
    for helpers in pairs {
      for harmer in Treatment.all {
        var theory = Theory { roles: [some(:inert); 7] }
        theory.name_pair(partners)
        theory.name(helpers.first, :helps)
        theory.name(helpers.second, :helps)
        theory.name(harmer, :harms)

        // If a treatment was picked twice, too many are left doing nothing.
        if theory.named(:inert).size != Role.inert.count { continue }
        for sunny in Shelf.all { theories.push(Theory { ..theory, sunny }) }
      }
    }
  }

  theories
}

spec fn given_as(theory: Theory, mix: Mix, role: Role) -> Int {
  Treatment.all.count(treatment => mix.has(treatment) and theory.role_of(treatment) == role)
}

fn predicted_color(theory: Theory, tank: Tank, mix: Mix) -> Int {
  claim result
    == 25
      + 13 * given_as(theory, mix, :helps)
      - 12 * given_as(theory, mix, :harms)
      + (if given_as(theory, mix, :partner) == 2 { 22 } else { 0 })
      + (if theory.sunny is some(shelf) and Int(shelf) == tank / 4 { 10 } else { 0 })

  var color = untreated_color, partners = 0
  for treatment in Treatment.all {
    if not mix.has(treatment) { continue }
    match theory.role_of(treatment) {
      some(:helps) => color += helper_gain
      some(:harms) => color -= harmer_loss
      some(:partner) => partners += 1
      some(:inert) | none => {}
    }
  }

  if partners == 2 { color += partners_gain }
  if theory.sunny == shelf_of(tank) { color += sun_gain }
  color
}

// The colors that a theory predicts, tank by tank and then season by season. They're the same for
// every lab that runs a design, so they're worked out only once.
pub data Forecast { theory: Theory, colors: List<Int> }

pub fn all_forecasts(plans: [Plan]) -> List<Forecast> {
  all_theories().map(theory => forecast(theory, plans))
}

fn forecast(theory: Theory, plans: [Plan]) -> Forecast {
  colors = List.filled_by(plans.size * tank_count, index => {
    tank = index % tank_count
    predicted_color(theory, tank, plans[index / tank_count].mixes[tank])
  })

  Forecast { theory, colors }
}

spec fn misses_up_to(end: Int, forecast: Forecast, colors: [Int]) -> Int {
  range_list(0, end)
    .sum(at => (colors[at] - forecast.colors[at]) * (colors[at] - forecast.colors[at]))
}

// The colors may be those of the first seasons only.
fn squared_misses(forecast: Forecast, colors: [Int]) -> Int {
  claim result == misses_up_to(colors.size, forecast, colors)

  var total = 0
  for at, color in colors {
    invariant total == misses_up_to(at, forecast, colors)

    miss = color - forecast.colors[at]
    total += miss * miss
  }

  total
}

spec fn distance(forecast: Forecast, colors: [Int]) -> Int {
  misses_up_to(colors.size, forecast, colors)
}

spec fn is_closest(one: Forecast, forecasts: [Forecast], colors: [Int]) -> Bool {
  every other in forecasts { distance(one, colors) <= distance(other, colors) }
}

fn closest(forecasts: [Forecast], colors: [Int]) -> List<Theory> {
  // Every theory that ties for the smallest sum is kept, and no other.
  claim every one in forecasts {
    if is_closest(one, forecasts, colors) { result.has(one.theory) }
  }

  claim every theory in result {
    any one in forecasts { one.theory == theory and is_closest(one, forecasts, colors) }
  }

  var kept = List<Theory>(), least = Int.max_value()
  for at, forecast in forecasts {
    invariant every one in forecasts[..at] { least <= distance(one, colors) }
    invariant if at == 0 {
      least == Int.max_value()
    } else {
      any one in forecasts[..at] { distance(one, colors) == least }
    }

    // `kept` has all of the theories so far that tie for `least`, and no others.
    invariant every one in forecasts[..at] {
      if distance(one, colors) == least { kept.has(one.theory) }
    }

    invariant every theory in kept {
      any one in forecasts[..at] { one.theory == theory and distance(one, colors) == least }
    }

    misses = squared_misses(forecast, colors)
    if misses < least {
      least = misses
      kept.clear()
    }

    if misses == least { kept.push(forecast.theory) }
  }

  kept
}

// A verdict is left open unless all of the theories give it.
fn consensus(theories: [Theory]) -> Theory {
  claim every treatment: Treatment {
    every role: Role {
      (result.role_of(treatment) == role)
        == (theories.size > 0 and (every theory in theories { theory.role_of(treatment) == role }))
    }
  }

  claim every shelf: Shelf {
    (result.sunny == shelf)
      == (theories.size > 0 and (every theory in theories { theory.sunny == shelf }))
  }

  var agreed = theories.first() else return Theory {}
  for treatment in Treatment.all {
    role = agreed.role_of(treatment)
    if theories.any(theory => theory.role_of(treatment) != role) { agreed.name(treatment, none) }
  }

  if theories.any(theory => theory.sunny != agreed.sunny) { agreed.sunny = none }
  agreed
}

pub fn conclude(forecasts: [Forecast], colors: [Int]) -> Theory {
  require every one in forecasts { colors.size <= one.colors.size }

  // A lab never settles a verdict that one of its closest theories would dispute.
  claim every one in forecasts {
    if is_closest(one, forecasts, colors) {
      (result.sunny is none or result.sunny == one.theory.sunny)
        and (every each: Treatment {
          result.role_of(each) is none or result.role_of(each) == one.theory.role_of(each)
        })
    }
  }

  consensus(closest(forecasts, colors))
}
