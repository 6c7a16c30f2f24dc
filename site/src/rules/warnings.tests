import ./examples { balanced, changed, every_tank, left_half, no_tank, right_half }

fn warnings_with(changes: [(Treatment, Str)]) -> List<Warning> {
  all_warnings(changed(balanced, changes))
}

test "a balanced plan has no warnings" { expect warnings_with([]) == [] }

test "two treatments in the same tanks are identical, until one tank differs" {
  expect warnings_with([(:shade, "x... x... xx.."), (:chill, "x... x... xx..")])
    == [:identical([:treatment(:shade), :treatment(:chill)])]
  expect warnings_with([(:shade, "x... x... xx.."), (:chill, "x... x... xx.x")]) == []
}

test "treatments that fill just one shelf are named with it, in one warning" {
  expect warnings_with([(:snails, ".... xxxx ...."), (:moonlight, ".... xxxx ....")])
    == [:identical([:treatment(:snails), :treatment(:moonlight), :shelf(:middle)])]
}

test "opposites can't be told apart either" {
  expect warnings_with([(:shade, left_half), (:chill, right_half)])
    == [:opposite(:treatment(:shade), :treatment(:chill))]
  expect warnings_with([(:chill, "xxxx xxxx ....")])
    == [:opposite(:treatment(:chill), :shelf(:bottom))]
}

test "a treatment in no tank or in every tank has nothing to be compared with" {
  expect warnings_with([(:shade, no_tank), (:chill, every_tank)])
    == [:unused(:shade), :opposite(:treatment(:shade), :treatment(:chill)), :everywhere(:chill)]
}

test "in an empty plan, all seven treatments are identical" {
  expect all_warnings(Plan {}) == [:identical(factors[..7])]
}
