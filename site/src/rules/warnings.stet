// The planner's checks, which find the questions that a plan couldn't answer.
import ./equipment { Factor, Treatment, factors, tank_count }
import ./plan { Plan }

pub type Warning =
  | identical(List<Factor>)
  | opposite(Factor, Factor)
  | unused(Treatment)
  | everywhere(Treatment)

// This is the rule in the brief's terms. It shares no helper with the code that keeps it.
spec fn are_in_same_tanks(plan: Plan, a: Factor, b: Factor) -> Bool {
  every tank in 0..tank_count { is_in_tank(plan, a, tank) == is_in_tank(plan, b, tank) }
}

spec fn is_in_tank(plan: Plan, factor: Factor, tank: Int) -> Bool {
  match factor {
    :treatment(treatment) => plan.mixes[tank].given[Int(treatment)]
    :shelf(shelf) => tank / 4 == Int(shelf)
  }
}

spec fn is_true_of(plan: Plan, warning: Warning) -> Bool {
  match warning {
    :identical(group) => group.size > 1
    :opposite(a, b) => every tank in 0..tank_count {
      is_in_tank(plan, a, tank) != is_in_tank(plan, b, tank)
    }
    :unused(treatment) => every tank in 0..tank_count {
      not is_in_tank(plan, :treatment(treatment), tank)
    }
    :everywhere(treatment) => every tank in 0..tank_count {
      is_in_tank(plan, :treatment(treatment), tank)
    }
  }
}

// A treatment that's in no tank or in every tank is warned of, unless it's identical to something.
// Any other is named with each of its opposites that comes later in the list of factors.
spec fn is_covered(plan: Plan, treatment: Treatment, found: [Warning]) -> Bool {
  factor = Factor.treatment(treatment)
  has_twin = any other in factors { other != factor and are_in_same_tanks(plan, factor, other) }
  if is_true_of(plan, :unused(treatment)) {
    has_twin or found.has(:unused(treatment))
  } else if is_true_of(plan, :everywhere(treatment)) {
    has_twin or found.has(:everywhere(treatment))
  } else {
    every other in factors[Int(treatment) + 1..] {
      not is_true_of(plan, :opposite(factor, other)) or found.has(:opposite(factor, other))
    }
  }
}

pub fn warnings(plan: Plan) -> List<Warning> {
  // Two factors are called identical when they're in just the same tanks, and only then.
  claim every a in factors {
    every b in factors {
      a == b
        or are_in_same_tanks(plan, a, b)
          == result.any(warning => warning is :identical(group) and group.has(a) and group.has(b))
    }
  }

  // The other warnings are never false alarms, and none of them is missing.
  claim every warning in result { is_true_of(plan, warning) }
  claim every treatment: Treatment { is_covered(plan, treatment, result) }
  claim every warning in result { not is_all_against_none(plan, warning) }

  var found = List<Warning>()
  for done, factor in factors {
    invariant every warning in found {
      if warning is :identical(group) {
        every a in group {
          every b in group { are_in_same_tanks(plan, a, b) }
        }
      }
    }

    invariant every a in factors[..done] {
      twins_of(plan, a).size <= 1 or found.has(:identical(twins_of(plan, a)))
    }

    twins = twins_of(plan, factor)
    if twins.size > 1 and not found.has(:identical(twins)) { found.push(:identical(twins)) }
  }

  found + other_warnings(plan)
}

// The factors that are in the same tanks as this one, including itself.
fn twins_of(plan: Plan, factor: Factor) -> List<Factor> {
  claim every other in factors { result.has(other) == are_in_same_tanks(plan, factor, other) }
  claim every other in result { are_in_same_tanks(plan, factor, other) }

  factors.filter(other => are_identical(plan, factor, other))
}

fn are_identical(plan: Plan, a: Factor, b: Factor) -> Bool {
  claim result == are_in_same_tanks(plan, a, b)

  every tank in 0..tank_count { plan.assigns(a, tank) == plan.assigns(b, tank) }
}

fn are_opposite(plan: Plan, a: Factor, b: Factor) -> Bool {
  every tank in 0..tank_count { plan.assigns(a, tank) != plan.assigns(b, tank) }
}

fn other_warnings(plan: Plan) -> List<Warning> {
  claim result.all(warning => warning is not :identical(_))
  claim every warning in result { is_true_of(plan, warning) }
  claim every treatment: Treatment { is_covered(plan, treatment, result) }
  claim every warning in result { not is_all_against_none(plan, warning) }

  Treatment.all.flat_map(treatment => warnings_about(plan, treatment))
}

fn warnings_about(plan: Plan, treatment: Treatment) -> List<Warning> {
  claim result.all(warning => warning is not :identical(_))
  claim every warning in result { is_true_of(plan, warning) }
  claim is_covered(plan, treatment, result)
  claim every warning in result { not is_all_against_none(plan, warning) }

  factor = Factor.treatment(treatment)
  has_twin = twins_of(plan, factor).size > 1
  match plan.tanks_with(treatment) {
    0 => if has_twin { [] } else { [:unused(treatment)] }
    12 => if has_twin { [] } else { [:everywhere(treatment)] }
    else => factors[Int(treatment) + 1..]
      .filter(other => are_opposite(plan, factor, other))
      .map(other => Warning.opposite(factor, other))
  }
}

spec fn is_in_some_but_not_all(plan: Plan, treatment: Treatment) -> Bool {
  not is_true_of(plan, :unused(treatment)) and not is_true_of(plan, :everywhere(treatment))
}

spec fn separates(plan: Plan, a: Factor, b: Factor) -> Bool {
  not are_in_same_tanks(plan, a, b) and not is_true_of(plan, :opposite(a, b))
}

spec fn answers(past: Plan, warning: Warning) -> Bool {
  match warning {
    :identical(_) => false
    :opposite(a, b) => separates(past, a, b)
    :unused(treatment) | :everywhere(treatment) => is_in_some_but_not_all(past, treatment)
  }
}

// One of the two is in no tank and the other is in every tank. Both of those warnings are answered,
// and yet no season has separated the two.
spec fn is_still_opposite(plan: Plan, earlier: [Plan], warning: Warning) -> Bool {
  :opposite(:treatment(a), :treatment(b)) = warning else return false
  raised = warnings(plan)
  are_warned_of = (raised.has(:unused(a)) and raised.has(:everywhere(b)))
    or (raised.has(:everywhere(a)) and raised.has(:unused(b)))
  Int(a) < Int(b)
    and are_warned_of
    and earlier.any(past => is_in_some_but_not_all(past, a))
    and earlier.any(past => is_in_some_but_not_all(past, b))
    and not earlier.any(past => separates(past, :treatment(a), :treatment(b)))
}

// Whether this calls a treatment that's in no tank, or in every tank, the opposite of something.
spec fn is_all_against_none(plan: Plan, warning: Warning) -> Bool {
  warning is :opposite(:treatment(first), _) and not is_in_some_but_not_all(plan, first)
}

// The warnings that the planner shows and Run asks about. `earlier` has the plans that have been
// run. This is given no result or verdict, so it can't give an answer away.
pub fn unanswered_warnings(plan: Plan, earlier: [Plan]) -> List<Warning> {
  // Just the answered warnings are left out, and the others keep their order.
  claim result.filter(warning => not is_all_against_none(plan, warning))
    == warnings(plan).filter(warning => not earlier.any(past => answers(past, warning)))
  claim every warning in warnings(plan) {
    earlier.any(past => answers(past, warning)) or result.has(warning)
  }

  claim if earlier.is_empty() { result == warnings(plan) }

  // All that's added is a warning of no tank against every tank, just when they're still opposite.
  claim every warning in result {
    not is_all_against_none(plan, warning) or is_still_opposite(plan, earlier, warning)
  }

  claim every a: Treatment {
    every b: Treatment {
      spec warning = Warning.opposite(:treatment(a), :treatment(b))
      not is_still_opposite(plan, earlier, warning) or result.has(warning)
    }
  }

  // The brief's rule holds of what's shown, whatever the earlier seasons were.
  claim every a in factors {
    every b in factors {
      a == b
        or are_in_same_tanks(plan, a, b)
          == result.any(warning => warning is :identical(group) and group.has(a) and group.has(b))
    }
  }

  raised = warnings(plan)
  var shown = List<Warning>()
  for done, warning in raised {
    invariant shown.filter(each => not is_all_against_none(plan, each))
      == raised[..done].filter(each => not earlier.any(past => answers(past, each)))
    invariant if earlier.is_empty() { shown == raised[..done] }
    invariant every each in raised[..done] {
      earlier.any(past => answers(past, each)) or shown.has(each)
    }

    invariant every a: Treatment {
      every b: Treatment {
        spec opposite = Warning.opposite(:treatment(a), :treatment(b))
        spec is_done = raised[..done].has(:unused(a)) or raised[..done].has(:everywhere(a))
        not (is_done and is_still_opposite(plan, earlier, opposite)) or shown.has(opposite)
      }
    }

    if is_answered(warning, earlier) {
      opposites = opposites_behind(warning, plan, earlier)
      prove opposites.filter(each => not is_all_against_none(plan, each)).is_empty()
      shown.extend(opposites)
    } else {
      shown.push(warning)
    }
  }

  prove every warning in shown { warning is not :identical(_) or raised.has(warning) }
  prove every warning in raised { warning is not :identical(_) or shown.has(warning) }
  shown
}

// No tank and every tank are exact opposites, and answering each alone doesn't separate them. Like
// any opposites, they're named at the place of the earlier one, whose answered warning this is.
fn opposites_behind(answered: Warning, plan: Plan, earlier: [Plan]) -> List<Warning> {
  proved require warnings(plan).has(answered) and is_answered(answered, earlier)
  claim every warning in result {
    is_all_against_none(plan, warning) and is_still_opposite(plan, earlier, warning)
  }

  claim if answered is :unused(a) | :everywhere(a) {
    every b: Treatment {
      spec warning = Warning.opposite(:treatment(a), :treatment(b))
      not is_still_opposite(plan, earlier, warning) or result.has(warning)
    }
  }

  (:unused(first) | :everywhere(first)) = answered else return []
  raised = warnings(plan)
  prove not (raised.has(:unused(first)) and raised.has(:everywhere(first)))
  seconds = Treatment.all.filter(second => {
    converse: Warning = if answered is :unused(_) { :everywhere(second) } else { :unused(second) }
    Int(first) < Int(second)
      and raised.has(converse)
      and is_answered(converse, earlier)
      and not were_separated(earlier, :treatment(first), :treatment(second))
  })

  prove every b: Treatment {
    not is_still_opposite(plan, earlier, :opposite(:treatment(first), :treatment(b)))
      or seconds.has(b)
  }

  seconds.map(second => Warning.opposite(:treatment(first), :treatment(second)))
}

fn is_answered(warning: Warning, earlier: [Plan]) -> Bool {
  claim result == earlier.any(past => answers(past, warning))

  match warning {
    // The brief has the planner warn whenever assignments are identical, in any season.
    :identical(_) => false
    :opposite(a, b) => were_separated(earlier, a, b)
    :unused(treatment) | :everywhere(treatment) => {
      earlier.any(plan => 0 < plan.tanks_with(treatment) < tank_count)
    }
  }
}

pub fn were_separated(plans: [Plan], a: Factor, b: Factor) -> Bool {
  claim result == plans.any(plan => separates(plan, a, b))

  plans.any(plan => not are_identical(plan, a, b) and not are_opposite(plan, a, b))
}

// Nobody gets the green note while there's a treatment that no season has compared.
pub proof fn untried_is_warned_of(plan: Plan, earlier: [Plan], treatment: Treatment) {
  require not is_in_some_but_not_all(plan, treatment)
  require every past in earlier { not is_in_some_but_not_all(past, treatment) }
  claim not unanswered_warnings(plan, earlier).is_empty()

  prove is_covered(plan, treatment, warnings(plan))
}

// Nor while no season, counting this one, separates a treatment from another, or from a shelf.
pub proof fn tangled_is_warned_of(
  plan: Plan,
  earlier: [Plan],
  treatment: Treatment,
  other: Factor,
) {
  spec factor = Factor.treatment(treatment)

  require other != factor
  require not separates(plan, factor, other)
  require every past in earlier { not separates(past, factor, other) }

  claim not unanswered_warnings(plan, earlier).is_empty()

  if not is_in_some_but_not_all(plan, treatment) {
    prove is_covered(plan, treatment, warnings(plan))
    if other is :treatment(second) {
      prove is_covered(plan, second, warnings(plan))
      prove not is_in_some_but_not_all(plan, second)
      if unanswered_warnings(plan, earlier).is_empty() {
        prove earlier.any(past => is_in_some_but_not_all(past, treatment))
        prove earlier.any(past => is_in_some_but_not_all(past, second))
        prove every past in earlier { not separates(past, other, factor) }
        prove is_still_opposite(plan, earlier, :opposite(factor, other))
          or is_still_opposite(plan, earlier, :opposite(other, factor))
      }
    }
  } else if not are_in_same_tanks(plan, factor, other) {
    // Opposites are named once, in the order of the list of factors.
    if other is :treatment(first) and Int(first) < Int(treatment) {
      prove is_covered(plan, first, warnings(plan))
      prove factors[Int(first) + 1..].has(factor)
      prove warnings(plan).has(:opposite(other, factor))
      prove every past in earlier { not answers(past, :opposite(other, factor)) }
      prove unanswered_warnings(plan, earlier).has(:opposite(other, factor))
    } else {
      prove is_covered(plan, treatment, warnings(plan))
      prove factors[Int(treatment) + 1..].has(other)
      prove warnings(plan).has(:opposite(factor, other))
      prove unanswered_warnings(plan, earlier).has(:opposite(factor, other))
    }
  }
}
