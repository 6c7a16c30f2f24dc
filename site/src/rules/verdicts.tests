import random
import ./equipment { Pair }
import ./examples { calm_world, true_theory }
import ./world { ReefNumber }

test "a verdict counts only if it's given and right" {
  var theory = true_theory(calm_world())
  expect right_verdicts(calm_world(), theory) == 8
  theory.name(:shade, :helps)
  theory.sunny = :top
  expect right_verdicts(calm_world(), theory) == 6
  expect right_verdicts(calm_world(), Theory {}) == 0
}

test "each verdict that's put right earns one mark" (number: ReefNumber, seed: u32) {
  truth = true_theory(World(number))
  var theory = Theory {}, order = List.filled_by(8, at => at), rng = random.new(seed)
  for treatment in Treatment.all {
    wrong = Role.all.filter(role => truth.role_of(treatment) != role)
    theory.name(treatment, wrong.get(rng.below(4)))
  }

  rng.shuffle(edit order)
  for marks, at in order {
    expect right_verdicts(World(number), theory) == marks
    if at == 7 { theory.sunny = truth.sunny } else { theory.roles[at] = truth.roles[at] }
  }
}

test "a verdict is open until it's given, whether it's on a treatment or the sun" {
  var theory = Theory {}
  expect open_verdicts(theory) == 8
  theory.name_pair(Pair { first: :current, second: :snails })
  expect open_verdicts(theory) == 6
  theory.sunny = :top
  expect open_verdicts(theory) == 5
}

test "one open verdict makes a lab unsure, and one wrong one misleads it all the same" {
  var theory = true_theory(calm_world())
  expect outcome(calm_world(), theory) == :solved
  theory.name(:moonlight, none)
  expect outcome(calm_world(), theory) == :unsure
  theory.sunny = :top
  expect outcome(calm_world(), theory) == :misled
  expect questions.map(question => grade(calm_world(), theory, question))
    == [:right, :right, :right, :right, :right, :right, :open, :wrong]
}

test "a verdict is overlooked only if the results had it right, and the player didn't" {
  // The calm reef's sunny shelf is the middle one.
  (right, open, wrong) = (Theory { sunny: :middle }, Theory {}, Theory { sunny: :top })
  (results, said) = (each(right, open, wrong), each(right, open, wrong))
  expected: List<Question> = if results == right and said != right { [:sunny] } else { [] }
  expect overlooked(calm_world(), results, said) == expected
}
