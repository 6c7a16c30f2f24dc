// Which of a plan's warnings the planner shows and Run asks about, given the earlier seasons.
import ./equipment { Factor, Treatment, factors, tank_count }
import ./plan { Plan }
import ./warnings { Warning, all_warnings, are_identical, are_opposite, has_twin }
import ./warnings_spec {
  answers, are_in_same_tanks, has_every_warning_about, is_in_some_but_not_all,
  is_named_for_all_or_none, names_just_the_identical, repeats_another, separates,
}

// `earlier` has the plans that have been run. This is given no result or verdict, so it can't give
// an answer away.
pub fn shown_warnings(plan: Plan, earlier: [Plan]) -> List<Warning> {
  // Just those that are answered or repeat another are left out, and the rest keep their order.
  claim result == all_warnings(plan).filter(warning => {
    not earlier.any(past => answers(past, warning)) and not repeats_another(plan, earlier, warning)
  })

  // The brief's rule holds of what's shown, whatever the earlier seasons were.
  claim names_just_the_identical(plan, result)

  all_warnings(plan).filter(warning => {
    not is_answered(warning, earlier) and not is_redundant(warning, plan, earlier)
  })
}

// Nobody gets the green note while there's a treatment that no season has compared.
pub proof fn untried_is_warned_of(plan: Plan, earlier: [Plan], treatment: Treatment) {
  require not is_in_some_but_not_all(plan, treatment)
  require every past in earlier { not is_in_some_but_not_all(past, treatment) }
  claim not shown_warnings(plan, earlier).is_empty()

  all_or_none_is_shown(plan, earlier, treatment)
}

// Nor while no season, counting this one, separates a treatment from another, or from a shelf.
pub proof fn unseparated_is_warned_of(
  plan: Plan,
  earlier: [Plan],
  treatment: Treatment,
  other: Factor,
) {
  spec factor = Factor.treatment(treatment)

  require other != factor
  require not separates(plan, factor, other)
  require every past in earlier { not separates(past, factor, other) }

  claim not shown_warnings(plan, earlier).is_empty()

  // Opposites are named once, in the order of the list of factors.
  if other is :treatment(first) and Int(first) < Int(treatment) {
    unseparated_in_order_is_shown(plan, earlier, first, factor)
  } else {
    unseparated_in_order_is_shown(plan, earlier, treatment, other)
  }
}

// The rules are the claims above. Those from here on only help to prove them.

fn is_answered(warning: Warning, earlier: [Plan]) -> Bool {
  claim result == earlier.any(past => answers(past, warning))

  match warning {
    // The brief has the planner warn whenever assignments are identical, in any season.
    :identical(_) => false
    :opposite(a, b) => were_separated(earlier, a, b)
    :unused(treatment) | :everywhere(treatment) => earlier.any(past => compares(past, treatment))
  }
}

// A treatment in no tank and one in every tank are exact opposites. That's worth saying only once
// neither of them is named in another warning.
fn is_redundant(warning: Warning, plan: Plan, earlier: [Plan]) -> Bool {
  claim result == repeats_another(plan, earlier, warning)

  :opposite(:treatment(a), :treatment(b)) = warning else return false
  [a, b].any(each => {
    not compares(plan, each)
      and (has_twin(plan, each) or not earlier.any(past => compares(past, each)))
  })
}

fn compares(plan: Plan, treatment: Treatment) -> Bool {
  claim result == is_in_some_but_not_all(plan, treatment)

  0 < plan.tanks_with(treatment) < tank_count
}

pub fn were_separated(plans: [Plan], a: Factor, b: Factor) -> Bool {
  claim result == plans.any(plan => separates(plan, a, b))

  plans.any(plan => not are_identical(plan, a, b) and not are_opposite(plan, a, b))
}

proof fn all_or_none_is_shown(plan: Plan, earlier: [Plan], treatment: Treatment) {
  require is_named_for_all_or_none(plan, earlier, treatment)
  claim not shown_warnings(plan, earlier).is_empty()

  prove has_every_warning_about(plan, treatment, all_warnings(plan))
}

proof fn unseparated_in_order_is_shown(
  plan: Plan,
  earlier: [Plan],
  treatment: Treatment,
  later: Factor,
) {
  spec factor = Factor.treatment(treatment)

  require factors[Int(treatment) + 1..].has(later) and later != factor
  require not separates(plan, factor, later)
  require every past in earlier { not separates(past, factor, later) }

  claim not shown_warnings(plan, earlier).is_empty()

  // If neither has a warning of its own, the one that names them both isn't left out.
  if is_named_for_all_or_none(plan, earlier, treatment) {
    all_or_none_is_shown(plan, earlier, treatment)
  } else if later is :treatment(second) and is_named_for_all_or_none(plan, earlier, second) {
    all_or_none_is_shown(plan, earlier, second)
  } else if not are_in_same_tanks(plan, factor, later) {
    prove has_every_warning_about(plan, treatment, all_warnings(plan))
    prove all_warnings(plan).has(:opposite(factor, later))
  }
}
