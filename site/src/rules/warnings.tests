import ./examples { balanced_rows, plan_of }

// Starts from a plan that has no warnings, and gives some treatments other tanks.
fn warnings_with(changes: [(Treatment, Str)]) -> List<Warning> {
  var rows = balanced_rows
  for (treatment, row) in changes { rows[Int(treatment)] = row }
  warnings(plan_of(rows))
}

test "a balanced plan has no warnings" { expect warnings_with([]) == [] }

test "two treatments in the same tanks are identical, until one tank differs" {
  expect warnings_with([(:shade, "x... x... xx.."), (:chill, "x... x... xx..")])
    == [:identical([:treatment(:shade), :treatment(:chill)])]
  expect warnings_with([(:shade, "x... x... xx.."), (:chill, "x... x... xx.x")]) == []
}

test "treatments that fill just one shelf are named with it, in one warning" {
  expect warnings_with([(:snails, ".... xxxx ...."), (:moonlight, ".... xxxx ....")])
    == [:identical([:treatment(:snails), :treatment(:moonlight), :shelf(:middle)])]
}

test "opposites can't be told apart either" {
  expect warnings_with([(:shade, "xx.. xx.. xx.."), (:chill, "..xx ..xx ..xx")])
    == [:opposite(:treatment(:shade), :treatment(:chill))]
  expect warnings_with([(:chill, "xxxx xxxx ....")])
    == [:opposite(:treatment(:chill), :shelf(:bottom))]
}

test "a treatment in no tank or in every tank has nothing to be compared with" {
  expect warnings_with([(:shade, ""), (:chill, "xxxx xxxx xxxx")])
    == [:unused(:shade), :everywhere(:chill)]
}

test "in an empty plan, all seven treatments are identical" {
  expect warnings(Plan {}) == [:identical(factors[..7])]
}
