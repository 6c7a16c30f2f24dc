// The planner's checks, which find the questions that a plan couldn't answer.
import ./lab { Factor, Treatment, factors, tank_count }
import ./plan { Plan }

pub type Warning =
  | identical(List<Factor>)
  | opposite(Factor, Factor)
  | unused(Treatment)
  | everywhere(Treatment)

// This is the rule in the brief's terms. It shares no helper with the code that keeps it.
spec fn are_in_same_tanks(plan: Plan, a: Factor, b: Factor) -> Bool {
  every tank in 0..tank_count { is_in_tank(plan, a, tank) == is_in_tank(plan, b, tank) }
}

spec fn is_in_tank(plan: Plan, factor: Factor, tank: Int) -> Bool {
  match factor {
    :treatment(treatment) => plan.mixes[tank].given[Int(treatment)]
    :shelf(shelf) => tank / 4 == Int(shelf)
  }
}

spec fn is_true_of(plan: Plan, warning: Warning) -> Bool {
  match warning {
    :identical(group) => group.size > 1
    :opposite(a, b) => every tank in 0..tank_count {
      is_in_tank(plan, a, tank) != is_in_tank(plan, b, tank)
    }
    :unused(treatment) => every tank in 0..tank_count {
      not is_in_tank(plan, :treatment(treatment), tank)
    }
    :everywhere(treatment) => every tank in 0..tank_count {
      is_in_tank(plan, :treatment(treatment), tank)
    }
  }
}

pub fn warnings(plan: Plan) -> List<Warning> {
  // Two factors are called identical when they're in just the same tanks, and only then.
  claim every a in factors {
    every b in factors {
      a == b
        or are_in_same_tanks(plan, a, b)
          == result.any(warning => warning is :identical(group) and group.has(a) and group.has(b))
    }
  }

  // The other warnings are never false alarms.
  claim every warning in result { is_true_of(plan, warning) }

  var found = List<Warning>()
  for done, factor in factors {
    invariant every warning in found {
      if warning is :identical(group) {
        every a in group {
          every b in group { are_in_same_tanks(plan, a, b) }
        }
      }
    }

    invariant every a in factors[..done] {
      twins_of(plan, a).size <= 1 or found.has(:identical(twins_of(plan, a)))
    }

    twins = twins_of(plan, factor)
    if twins.size > 1 and not found.has(:identical(twins)) { found.push(:identical(twins)) }
  }

  found + other_warnings(plan)
}

// The factors that are in the same tanks as this one, including itself.
fn twins_of(plan: Plan, factor: Factor) -> List<Factor> {
  claim every other in factors { result.has(other) == are_in_same_tanks(plan, factor, other) }
  claim every other in result { are_in_same_tanks(plan, factor, other) }

  factors.filter(other => are_identical(plan, factor, other))
}

pub fn are_identical(plan: Plan, a: Factor, b: Factor) -> Bool {
  claim result == are_in_same_tanks(plan, a, b)

  every tank in 0..tank_count { plan.assigns(a, tank) == plan.assigns(b, tank) }
}

pub fn are_opposite(plan: Plan, a: Factor, b: Factor) -> Bool {
  every tank in 0..tank_count { plan.assigns(a, tank) != plan.assigns(b, tank) }
}

fn other_warnings(plan: Plan) -> List<Warning> {
  claim result.all(warning => warning is not :identical(_))
  claim every warning in result { is_true_of(plan, warning) }

  var found = List<Warning>()
  for treatment in Treatment.all {
    factor = Factor.treatment(treatment)
    has_twin = twins_of(plan, factor).size > 1
    match plan.tanks_with(treatment) {
      0 => if not has_twin { found.push(:unused(treatment)) }
      12 => if not has_twin { found.push(:everywhere(treatment)) }
      else => for other in factors[Int(treatment) + 1..] {
        invariant every warning in found { is_true_of(plan, warning) }

        if are_opposite(plan, factor, other) { found.push(:opposite(factor, other)) }
      }
    }
  }

  found
}
