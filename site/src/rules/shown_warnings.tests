import ./examples { balanced, changed, every_tank, left_half, no_tank, right_half }

test "no tank or every tank is answered by one season that had some tanks but not all" {
  nowhere = changed(balanced, [(:snails, no_tank)])
  all_over = changed(balanced, [(:snails, every_tank)])
  tried = changed(balanced, [(:snails, each("x", ".... .... ...x", ".xxx xxxx xxxx", "xxxx"))])
  for plan in [nowhere, all_over] {
    expect all_warnings(plan).size == 1
    expect shown_warnings(plan, []) == all_warnings(plan)
    expect shown_warnings(plan, [nowhere, all_over]) == all_warnings(plan)
    expect shown_warnings(plan, [tried, plan]) == []
    expect shown_warnings(plan, [plan, tried]) == []
  }
}

test "opposites are answered by one season in which they were neither opposite nor identical" {
  plan = changed(balanced, [(:chill, "xxxx xxxx ....")])
  same = changed(balanced, [(:chill, ".... .... xxxx")])
  apart = changed(balanced, [(:chill, each("xxxx xxxx ...x", ".... .... xxx.", no_tank))])
  expect shown_warnings(plan, [plan, same]) == [:opposite(:treatment(:chill), :shelf(:bottom))]
  expect shown_warnings(plan, [apart, plan]) == []
  expect shown_warnings(plan, [same, apart]) == []
}

test "identical assignments are warned of, even once an earlier season has separated them" {
  row = each("x... x... xx..", ".... xxxx ....", no_tank, every_tank)
  plan = changed(balanced, [(:shade, row), (:chill, row)])
  expect all_warnings(plan) is [:identical(_)]
  expect shown_warnings(plan, [balanced]) == all_warnings(plan)
}

test "no tank and every tank aren't called opposites while they have warnings of their own" {
  plan = changed(balanced, [(:shade, no_tank), (:chill, every_tank)])
  expect shown_warnings(plan, []) == [:unused(:shade), :everywhere(:chill)]
}

test "no tank and every tank are opposites once both are answered, until they're separated" {
  past = changed(balanced, [(:shade, left_half), (:chill, right_half)])
  plan = changed(balanced, [(:shade, no_tank), (:chill, every_tank)])
  expect shown_warnings(plan, [past]) == [:opposite(:treatment(:shade), :treatment(:chill))]
  expect shown_warnings(plan, [past, balanced]) == []

  // Shade has a twin here, so it has no warning of its own to be answered.
  twinned = changed(balanced, [(:shade, no_tank), (:snails, no_tank), (:chill, every_tank)])
  expect shown_warnings(twinned, [past]) == [:identical([:treatment(:shade), :treatment(:snails)])]
}
