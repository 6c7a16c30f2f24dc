// Turns what the rules find into sentences.
import ../rules/equipment { Factor }
import ../rules/plan { Plan }
import ../rules/shown_warnings { were_separated }
import ../rules/warnings { Warning }

pub fn join_with_and(names: [Text]) -> Text {
  last = names.last() else return ""
  if names.size == 1 { last } else { "{names[..names.size - 1].join(", ")} and {last}" }
}

pub fn factor_name(factor: Factor) -> Text {
  match factor {
    :treatment(treatment) => treatment.label
    :shelf(shelf) => "the {shelf.name} shelf"
  }
}

pub fn headline(warning: Warning) -> Text {
  match warning {
    :identical(group) => {
      "{join_with_and(group.map(factor => factor_name(factor)))} have identical assignments."
    }
    :opposite(a, b) => "{factor_name(a)} and {factor_name(b)} are exact opposites."
    :unused(treatment) => "{treatment.label} isn't in any tank."
    :everywhere(treatment) => "{treatment.label} is in every tank."
  }
}

// Why the warning matters. `earlier` has the plans that have already been run.
pub fn reason(warning: Warning, plan: Plan, earlier: [Plan]) -> Text {
  match warning {
    :identical([:treatment(first), ..]) if plan.tanks_with(first) == 0 => {
      "They aren't in any tank, so this season won't test them."
    }
    :identical(group) => {
      is_settled = group.all(a => { group.all(b => a == b or were_separated(earlier, a, b)) })

      "This season can't tell which of them changed the color." + reassurance(is_settled)
    }
    :opposite(_, _) => "If one helps, it will look as if the other harms."
    :unused(_) => "This season won't test it."
    :everywhere(_) => "This season has no tank without it to compare."
  }
}

fn reassurance(is_settled: Bool) -> Str {
  if is_settled { " An earlier season did separate them." } else { "" }
}

expect join_with_and(["a"]) == "a" and join_with_and(["a", "b", "c"]) == "a, b and c"

// Rounds to a whole number, with a true minus sign.
pub fn whole(value: F64) -> Text {
  rounded = value.round().to_int_clamped()
  if rounded < 0 { "−{rounded.abs()}" } else { "{rounded}" }
}

pub fn signed(value: F64) -> Text {
  if value >= 0.5 { "+{whole(value)}" } else { whole(value) }
}

expect [-11.6, -0.3, 0.4, 0.5].map(signed) == ["−12", "0", "0", "+1"]
