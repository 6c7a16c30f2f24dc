import ./examples { balanced, changed, every_tank, left_half, no_tank, right_half }

fn warnings_with(changes: [(Treatment, Str)]) -> List<Warning> {
  warnings(changed(balanced, changes))
}

test "a balanced plan has no warnings" { expect warnings_with([]) == [] }

test "two treatments in the same tanks are identical, until one tank differs" {
  expect warnings_with([(:shade, "x... x... xx.."), (:chill, "x... x... xx..")])
    == [:identical([:treatment(:shade), :treatment(:chill)])]
  expect warnings_with([(:shade, "x... x... xx.."), (:chill, "x... x... xx.x")]) == []
}

test "treatments that fill just one shelf are named with it, in one warning" {
  expect warnings_with([(:snails, ".... xxxx ...."), (:moonlight, ".... xxxx ....")])
    == [:identical([:treatment(:snails), :treatment(:moonlight), :shelf(:middle)])]
}

test "opposites can't be told apart either" {
  expect warnings_with([(:shade, left_half), (:chill, right_half)])
    == [:opposite(:treatment(:shade), :treatment(:chill))]
  expect warnings_with([(:chill, "xxxx xxxx ....")])
    == [:opposite(:treatment(:chill), :shelf(:bottom))]
}

test "a treatment in no tank or in every tank has nothing to be compared with" {
  expect warnings_with([(:shade, no_tank), (:chill, every_tank)])
    == [:unused(:shade), :everywhere(:chill)]
}

test "in an empty plan, all seven treatments are identical" {
  expect warnings(Plan {}) == [:identical(factors[..7])]
}

test "no tank or every tank is answered by one season that had some tanks but not all" {
  nowhere = changed(balanced, [(:snails, no_tank)])
  all_over = changed(balanced, [(:snails, every_tank)])
  tried = changed(balanced, [(:snails, each("x", ".... .... ...x", ".xxx xxxx xxxx", "xxxx"))])
  for plan in [nowhere, all_over] {
    expect warnings(plan).size == 1
    expect unanswered_warnings(plan, []) == warnings(plan)
    expect unanswered_warnings(plan, [nowhere, all_over]) == warnings(plan)
    expect unanswered_warnings(plan, [tried, plan]) == []
    expect unanswered_warnings(plan, [plan, tried]) == []
  }
}

test "opposites are answered by one season in which they were neither opposite nor identical" {
  plan = changed(balanced, [(:chill, "xxxx xxxx ....")])
  same = changed(balanced, [(:chill, ".... .... xxxx")])
  apart = changed(balanced, [(:chill, each("xxxx xxxx ...x", ".... .... xxx.", no_tank))])
  expect unanswered_warnings(plan, [plan, same]) == [:opposite(:treatment(:chill), :shelf(:bottom))]
  expect unanswered_warnings(plan, [apart, plan]) == []
  expect unanswered_warnings(plan, [same, apart]) == []
}

test "identical assignments are warned of, even once an earlier season has separated them" {
  row = each("x... x... xx..", ".... xxxx ....", no_tank, every_tank)
  plan = changed(balanced, [(:shade, row), (:chill, row)])
  expect warnings(plan) is [:identical(_)]
  expect unanswered_warnings(plan, [balanced]) == warnings(plan)
}

test "no tank and every tank are opposites once both are answered, until they're separated" {
  past = changed(balanced, [(:shade, left_half), (:chill, right_half)])
  plan = changed(balanced, [(:shade, no_tank), (:chill, every_tank)])
  expect unanswered_warnings(plan, [past]) == [:opposite(:treatment(:shade), :treatment(:chill))]
  expect unanswered_warnings(plan, [past, balanced]) == []

  // Shade has a twin here, so it has no warning of its own to be answered.
  twinned = changed(balanced, [(:shade, no_tank), (:snails, no_tank), (:chill, every_tank)])
  expect unanswered_warnings(twinned, [past])
    == [:identical([:treatment(:shade), :treatment(:snails)])]
}
