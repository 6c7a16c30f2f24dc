// What the planner has to say about a plan, before a season is spent on it.
import icons { Icon }
import math
import ../rules/equipment { Treatment, pairs, treatment_count }
import ../rules/plan { Plan, can_test }
import ../rules/shown_warnings { shown_warnings }
import ../rules/warnings { all_warnings }
import ./marks { icon_of }
import ./wording { headline, reason }

pub view Warnings(plan: Plan, earlier: List<Plan>) {
  live found = shown_warnings(plan, earlier)

  <div class="warnings" role="status">
    for index, warning in @found key index {
      <div class="caution">
        <Icon name={icons.triangle_alert}/>
        <p><b>{headline(warning)}</b> " " <span>{reason(warning, plan, earlier)}</span></p>
      </div>
    }
    if @found.is_empty() {
      <div class="clear">
        <Icon name={icons.circle_check}/>
        <p>
          <b>"No warnings."</b>
          if all_warnings(plan).is_empty() {
            " Each treatment has a pattern of its own."
          } else {
            " Earlier seasons answer what this one can't."
          }
        </p>
      </div>
    }
  </div>
}

// A line joins each two treatments whose teamwork the trials would be able to show.
pub view PairWeb(plan: Plan, earlier: List<Plan>) {
  live testable = pairs.filter(pair => can_test(earlier + [plan], pair))

  <figure class="web">
    <svg viewBox="-62 -63 124 120" aria-hidden="true">
      for pair in pairs key pair {
        (from, to) = (corner(pair.first), corner(pair.second))
        <line
          class.testable={@testable.has(pair)}
          class.earlier={can_test(earlier, pair)}
          x1={from.0}
          y1={from.1}
          x2={to.0}
          y2={to.1}
        />
      }
      for treatment in Treatment.all {
        (x, y) = corner(treatment)
        <g class={treatment.name} transform="translate({x} {y})">
          <circle r="11"/>
          <g transform="scale(0.6) translate(-12 -12)"><Icon name={icon_of(treatment)}/></g>
        </g>
      }
    </svg>
    <figcaption>
      <b>"{@testable.size} of {pairs.size} pairs"</b>
      if earlier.is_empty() {
        " can be tested."
      } else {
        " can be tested, counting earlier seasons."
      }
      " A pair needs tanks with both, with neither, and with each but not the other."
    </figcaption>
  </figure>
}

fn corner(treatment: Treatment) -> (F64, F64) {
  angle = math.tau * F64(Int(treatment)) / F64(treatment_count)
  (50.0 * angle.sin(), -50.0 * angle.cos())
}
