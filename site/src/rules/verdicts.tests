import ./examples { calm_world, true_theory }

test "one open verdict makes a lab unsure, and one wrong one misleads it all the same" {
  var theory = true_theory(calm_world())
  expect outcome(calm_world(), theory) == :solved
  theory.name(:moonlight, none)
  expect outcome(calm_world(), theory) == :unsure
  theory.sunny = :top
  expect outcome(calm_world(), theory) == :misled
  expect questions.map(question => grade(calm_world(), theory, question))
    == [:right, :right, :right, :right, :right, :right, :open, :wrong]
}

test "a verdict is overlooked only if the results had it right, and the player didn't" {
  // The calm reef's sunny shelf is the middle one.
  (right, open, wrong) = (Theory { sunny: :middle }, Theory {}, Theory { sunny: :top })
  (results, said) = (each(right, open, wrong), each(right, open, wrong))
  expected: List<Question> = if results == right and said != right { [:sunny] } else { [] }
  expect overlooked(calm_world(), results, said) == expected
}
