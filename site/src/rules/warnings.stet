// Finds the questions that one plan couldn't answer by itself. shown_warnings.stet picks those that
// the player sees.
import ./equipment { Factor, Treatment, factors, tank_count }
import ./plan { Plan }
import ./warnings_spec {
  are_in_same_tanks, has_every_warning_about, is_identical_to_another, is_warranted,
  names_just_the_identical,
}

pub type Warning =
  | identical(List<Factor>)
  | opposite(Factor, Factor)
  | unused(Treatment)
  | everywhere(Treatment)

pub fn all_warnings(plan: Plan) -> List<Warning> {
  claim names_just_the_identical(plan, result)

  // The other warnings are never false alarms, and none of them is missing.
  claim every warning in result { is_warranted(plan, warning) }
  claim every treatment: Treatment { has_every_warning_about(plan, treatment, result) }

  identical_groups(plan) + warnings_by_treatment(plan)
}

// The rules are the claims above. Those from here on only help to prove them.

fn identical_groups(plan: Plan) -> List<Warning> {
  claim names_just_the_identical(plan, result)
  claim every warning in result { is_warranted(plan, warning) }

  var found = List<Warning>()
  for factor in factors {
    invariant every warning in found {
      if warning is :identical(group) {
        every a in group {
          every b in group { are_in_same_tanks(plan, a, b) }
        }
      }
    }

    twins = twins_of(plan, factor)
    if twins.size > 1 and not found.has(:identical(twins)) { found.push(:identical(twins)) }
  }

  found
}

fn warnings_by_treatment(plan: Plan) -> List<Warning> {
  claim every warning in result { warning is not :identical(_) and is_warranted(plan, warning) }
  claim every treatment: Treatment { has_every_warning_about(plan, treatment, result) }

  Treatment.all.flat_map(treatment => warnings_about(plan, treatment))
}

fn warnings_about(plan: Plan, treatment: Treatment) -> List<Warning> {
  claim every warning in result { warning is not :identical(_) and is_warranted(plan, warning) }
  claim has_every_warning_about(plan, treatment, result)

  all_or_none: List<Warning> = match plan.tanks_with(treatment) {
    0 if not has_twin(plan, treatment) => [:unused(treatment)]
    12 if not has_twin(plan, treatment) => [:everywhere(treatment)]
    else => []
  }

  factor = Factor.treatment(treatment)
  opposites = factors[Int(treatment) + 1..].filter(other => are_opposite(plan, factor, other))
  all_or_none + opposites.map(other => Warning.opposite(factor, other))
}

pub fn has_twin(plan: Plan, treatment: Treatment) -> Bool {
  claim result == is_identical_to_another(plan, :treatment(treatment))

  twins_of(plan, :treatment(treatment)).size > 1
}

// The factors that are in the same tanks as this one, including itself.
fn twins_of(plan: Plan, factor: Factor) -> List<Factor> {
  claim every other in factors { result.has(other) == are_in_same_tanks(plan, factor, other) }
  claim every other in result { are_in_same_tanks(plan, factor, other) }

  factors.filter(other => are_identical(plan, factor, other))
}

pub fn are_identical(plan: Plan, a: Factor, b: Factor) -> Bool {
  claim result == are_in_same_tanks(plan, a, b)

  every tank in 0..tank_count { plan.assigns(a, tank) == plan.assigns(b, tank) }
}

pub fn are_opposite(plan: Plan, a: Factor, b: Factor) -> Bool {
  every tank in 0..tank_count { plan.assigns(a, tank) != plan.assigns(b, tank) }
}
