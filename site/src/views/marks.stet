// The small signs by which treatments are known all over the page.
import icons { Icon }
import ../rules/equipment { Mix, Treatment }

pub table icon_of(treatment: Treatment) -> icons.Drawing {
  :shade     => icons.umbrella
  :current   => icons.wind
  :snails    => icons.snail
  :plankton  => icons.shrimp
  :minerals  => icons.gem
  :chill     => icons.snowflake
  :moonlight => icons.moon
}

pub view Mark(treatment: Treatment) {
  <span class="mark {treatment.name}"><Icon name={icon_of(treatment)}/></span>
}

// Each treatment keeps its own place in the row, so that mixes can be compared at a glance.
pub view MixMarks(mix: Mix) {
  <span class="mix" aria-hidden="true">
    for treatment in Treatment.all {
      if mix.has(treatment) { <Mark treatment={treatment}/> } else { <span class="blank"></span> }
    }
  </span>
}

pub fn describe_mix(mix: Mix) -> Text {
  if mix.size() == 0 { return "untreated" }
  mix.treatments().map(treatment => treatment.label).join(", ")
}
