// The terms in which the warnings' rules are claimed. They share no helper with the code.
import ./equipment { Factor, Treatment, factors, tank_count }
import ./plan { Plan }
import ./warnings { Warning }

spec fn is_in_tank(plan: Plan, factor: Factor, tank: Int) -> Bool {
  match factor {
    :treatment(treatment) => plan.mixes[tank].given[Int(treatment)]
    :shelf(shelf) => tank / 4 == Int(shelf)
  }
}

pub spec fn are_in_same_tanks(plan: Plan, a: Factor, b: Factor) -> Bool {
  every tank in 0..tank_count { is_in_tank(plan, a, tank) == is_in_tank(plan, b, tank) }
}

pub spec fn is_identical_to_another(plan: Plan, factor: Factor) -> Bool {
  any other in factors { other != factor and are_in_same_tanks(plan, factor, other) }
}

// This is the brief's rule. Two factors are called identical just when they're in the same tanks.
pub spec fn names_just_the_identical(plan: Plan, found: [Warning]) -> Bool {
  every a in factors {
    every b in factors {
      a == b
        or are_in_same_tanks(plan, a, b)
          == found.any(warning => warning is :identical(group) and group.has(a) and group.has(b))
    }
  }
}

spec fn is_true_of(plan: Plan, warning: Warning) -> Bool {
  match warning {
    :identical(group) => group.size > 1
    :opposite(a, b) => every tank in 0..tank_count {
      is_in_tank(plan, a, tank) != is_in_tank(plan, b, tank)
    }
    :unused(treatment) => every tank in 0..tank_count {
      not is_in_tank(plan, :treatment(treatment), tank)
    }
    :everywhere(treatment) => every tank in 0..tank_count {
      is_in_tank(plan, :treatment(treatment), tank)
    }
  }
}

// It's true, and if it calls two treatments opposites, it names the earlier one first.
pub spec fn is_warranted(plan: Plan, warning: Warning) -> Bool {
  is_true_of(plan, warning)
    and not (warning is :opposite(:treatment(a), :treatment(b)) and Int(a) >= Int(b))
}

// A treatment that's in no tank or in every tank is warned of, unless it's identical to something.
// Any treatment is named with each of its opposites that comes later in the list of factors.
pub spec fn has_every_warning_about(plan: Plan, treatment: Treatment, found: [Warning]) -> Bool {
  factor = Factor.treatment(treatment)
  (is_identical_to_another(plan, factor)
      or (has_if_true(plan, :unused(treatment), found)
        and has_if_true(plan, :everywhere(treatment), found)))
    and (every other in factors[Int(treatment) + 1..] {
      has_if_true(plan, :opposite(factor, other), found)
    })
}

spec fn has_if_true(plan: Plan, warning: Warning, found: [Warning]) -> Bool {
  not is_true_of(plan, warning) or found.has(warning)
}

pub spec fn is_in_some_but_not_all(plan: Plan, treatment: Treatment) -> Bool {
  not is_true_of(plan, :unused(treatment)) and not is_true_of(plan, :everywhere(treatment))
}

pub spec fn separates(plan: Plan, a: Factor, b: Factor) -> Bool {
  not are_in_same_tanks(plan, a, b) and not is_true_of(plan, :opposite(a, b))
}

pub spec fn answers(past: Plan, warning: Warning) -> Bool {
  match warning {
    :identical(_) => false
    :opposite(a, b) => separates(past, a, b)
    :unused(treatment) | :everywhere(treatment) => is_in_some_but_not_all(past, treatment)
  }
}

// It's in no tank or in every tank, and is still warned of for that, or as identical to another.
pub spec fn is_named_for_all_or_none(plan: Plan, earlier: [Plan], treatment: Treatment) -> Bool {
  not is_in_some_but_not_all(plan, treatment)
    and (is_identical_to_another(plan, :treatment(treatment))
      or not earlier.any(past => is_in_some_but_not_all(past, treatment)))
}

// It calls no tank and every tank opposites, while another warning names one of the two.
pub spec fn repeats_another(plan: Plan, earlier: [Plan], warning: Warning) -> Bool {
  warning is :opposite(:treatment(a), :treatment(b))
    and (is_named_for_all_or_none(plan, earlier, a) or is_named_for_all_or_none(plan, earlier, b))
}
