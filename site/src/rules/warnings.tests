import ./examples { balanced_rows, plan_of }

// Starts from a plan that has no warnings, and gives some treatments other tanks.
fn plan_with(changes: [(Treatment, Str)]) -> Plan {
  var rows = balanced_rows
  for (treatment, row) in changes { rows[Int(treatment)] = row }
  plan_of(rows)
}

fn warnings_with(changes: [(Treatment, Str)]) -> List<Warning> { warnings(plan_with(changes)) }

test "a balanced plan has no warnings" { expect warnings_with([]) == [] }

test "two treatments in the same tanks are identical, until one tank differs" {
  expect warnings_with([(:shade, "x... x... xx.."), (:chill, "x... x... xx..")])
    == [:identical([:treatment(:shade), :treatment(:chill)])]
  expect warnings_with([(:shade, "x... x... xx.."), (:chill, "x... x... xx.x")]) == []
}

test "treatments that fill just one shelf are named with it, in one warning" {
  expect warnings_with([(:snails, ".... xxxx ...."), (:moonlight, ".... xxxx ....")])
    == [:identical([:treatment(:snails), :treatment(:moonlight), :shelf(:middle)])]
}

test "opposites can't be told apart either" {
  expect warnings_with([(:shade, "xx.. xx.. xx.."), (:chill, "..xx ..xx ..xx")])
    == [:opposite(:treatment(:shade), :treatment(:chill))]
  expect warnings_with([(:chill, "xxxx xxxx ....")])
    == [:opposite(:treatment(:chill), :shelf(:bottom))]
}

test "a treatment in no tank or in every tank has nothing to be compared with" {
  expect warnings_with([(:shade, ""), (:chill, "xxxx xxxx xxxx")])
    == [:unused(:shade), :everywhere(:chill)]
}

test "in an empty plan, all seven treatments are identical" {
  expect warnings(Plan {}) == [:identical(factors[..7])]
}

test "no tank or every tank is answered by one season that had some tanks but not all" {
  nowhere = plan_with([(:snails, "")])
  all_over = plan_with([(:snails, "xxxx xxxx xxxx")])
  tried = plan_with([(:snails, each("x", ".... .... ...x", ".xxx xxxx xxxx", "xxxx"))])
  for plan in [nowhere, all_over] {
    expect warnings(plan).size == 1
    expect unanswered_warnings(plan, []) == warnings(plan)
    expect unanswered_warnings(plan, [nowhere, all_over]) == warnings(plan)
    expect unanswered_warnings(plan, [tried, plan]) == []
    expect unanswered_warnings(plan, [plan, tried]) == []
  }
}

test "opposites are answered by one season in which they were neither opposite nor identical" {
  plan = plan_with([(:chill, "xxxx xxxx ....")])
  same = plan_with([(:chill, ".... .... xxxx")])
  apart = plan_with([(:chill, each("xxxx xxxx ...x", ".... .... xxx.", ""))])
  expect unanswered_warnings(plan, [plan, same]) == [:opposite(:treatment(:chill), :shelf(:bottom))]
  expect unanswered_warnings(plan, [apart, plan]) == []
  expect unanswered_warnings(plan, [same, apart]) == []
}

test "identical assignments are warned of, even once an earlier season has separated them" {
  row = each("x... x... xx..", ".... xxxx ....", "", "xxxx xxxx xxxx")
  plan = plan_with([(:shade, row), (:chill, row)])
  expect warnings(plan) is [:identical(_)]
  expect unanswered_warnings(plan, [plan_with([])]) == warnings(plan)
}

test "no tank and every tank are opposites once both are answered, until they're separated" {
  past = plan_with([(:shade, "xx.. xx.. xx.."), (:chill, "..xx ..xx ..xx")])
  plan = plan_with([(:shade, ""), (:chill, "xxxx xxxx xxxx")])
  expect unanswered_warnings(plan, [past]) == [:opposite(:treatment(:shade), :treatment(:chill))]
  expect unanswered_warnings(plan, [past, plan_with([])]) == []

  // Shade has a twin here, so it has no warning of its own to be answered.
  twinned = plan_with([(:shade, ""), (:snails, ""), (:chill, "xxxx xxxx xxxx")])
  expect unanswered_warnings(twinned, [past])
    == [:identical([:treatment(:shade), :treatment(:snails)])]
}
