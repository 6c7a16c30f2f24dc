import random
import ./equipment { factors }
import ./examples { draw_patterns, game_of, patterned_plan, true_theory }
import ./plan { Plan, scattered }
import ./world { ReefNumber, Role, World }

fn tile_of(pair: Pair, findings: [PairFinding]) -> F64? {
  (findings.first_where(finding => finding.pair == pair) else panic("every pair has a tile")).size()
}

// One to three seasons. Patterns often coincide, so these have tangled causes as well as clear
// ones.
fn drawn_plans(seed: u32) -> List<Plan> {
  var rng = random.new(seed)
  List.filled_by(rng.between(1, 3), _ => {
    if rng.below(2) == 0 { return scattered(edit rng) }
    patterned_plan(draw_patterns(edit rng))
  })
}

// A tile by the README's rule, with none of the fit's code. It solves the normal equations by
// elimination, with the pair as the last unknown, and then compares the four kinds of tank.
fn model_tile(theory: Theory, trials: [Trial], pair: Pair) -> F64? {
  named = factors.filter(factor => match factor {
    :treatment(treatment) => theory.role_of(treatment) is some(:helps | :harms)
    :shelf(shelf) => theory.sunny == shelf
  })

  last = named.size + 1
  rows = trials.map(trial => {
    is_paired = trial.mix.has(pair.first) and trial.mix.has(pair.second)
    acting = [true] + named.map(factor => trial.has(factor)) + [is_paired]
    acting.map(acts => if acts { 1.0 } else { 0.0 }) + [F64(trial.color)]
  })

  var equations = List.filled_by(last + 1, a => {
    List.filled_by(last + 2, b => rows.sum(row => row[a] * row[b]))
  })

  var sizes = List.filled(last + 1, 0.0), solved = List<Int>()
  for unknown in 0..=last {
    pivot = copy equations[unknown]
    if pivot[unknown] < 1e-7 { continue }
    solved.push(unknown)
    for other in 0..=last {
      share = if other == unknown { 0.0 } else { equations[other][unknown] / pivot[unknown] }
      for at, value in pivot { equations[other][at] -= share * value }
    }
  }

  if not solved.has(last) { return none }
  for unknown in solved {
    sizes[unknown] = equations[unknown][last + 1] / equations[unknown][unknown]
  }

  var totals = [0.0; 4], counts = [0; 4]
  for at, trial in trials {
    kind = trial.mix.treatments().sum(given => {
      if given == pair.first { 1 } else if given == pair.second { 2 } else { 0 }
    })

    counts[kind] += 1
    totals[kind] += F64(trial.color)
    for unknown in 1..last { totals[kind] -= sizes[unknown] * rows[at][unknown] }
  }

  if counts.has(0) { return none }
  means = List.filled_by(4, kind => totals[kind] / F64(counts[kind]))
  means[3] - means[2] - means[1] + means[0]
}

test "with no luck and the other verdicts true, the true pair's subtracted tile is its true bonus" (
  number: ReefNumber,
  seed: u32,
  said_of_first: Role?,
  said_of_second: Role?,
) {
  world = World { ..World(number), luck: [[0; 12]; 3] }
  trials = game_of(world, drawn_plans(seed)).trials()
  var theory = true_theory(world)
  theory.name(world.pair.first, said_of_first)
  theory.name(world.pair.second, said_of_second)

  match tile_of(world.pair, pair_findings(trials, theory)) {
    some(bonus) => expect (bonus - F64(world.pair_gain)).abs() < 1e-6
    none => expect model_tile(theory, trials, world.pair) is none
  }
}

test "for any theory, every subtracted tile is what a plain model says" (
  number: ReefNumber,
  seed: u32,
  theory: Theory,
) {
  trials = game_of(World(number), drawn_plans(seed)).trials()
  findings = pair_findings(trials, theory)
  for pair in pairs {
    (tile, expected) = (tile_of(pair, findings), model_tile(theory, trials, pair))
    expect (tile is none) == (expected is none)
    if tile is some(bonus) and expected is some(right) { expect (bonus - right).abs() < 1e-6 }
  }
}
