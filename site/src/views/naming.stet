// The controls with which the player states a theory.
import ../rules/equipment { Shelf, Treatment }
import ../rules/world { Role }
import ../session

pub view RolePicker(treatment: Treatment) {
  live role = session.theory.role_of(treatment)

  <select
    aria-label="Verdict on {treatment.label}"
    class.named={@role is not none}
    disabled={session.is_over}
    value={@role}
    on.change={session.name_role(treatment, value)}
  >
    <option value="">"Not sure"</option>
    for choice in Role.all {
      <option value={choice.name}>{choice.label}</option>
    }
  </select>
}

pub view SunnyPicker() {
  <select
    aria-label="Sunny shelf"
    class.named={session.theory.sunny is not none}
    disabled={session.is_over}
    value={session.theory.sunny}
    on.change={session.name_sunny(value)}
  >
    <option value="">"Not sure"</option>
    for shelf in Shelf.all {
      <option value={shelf.name}>{shelf.label}</option>
    }
  </select>
}

// How many of each role the player has named, out of the number that every reef has.
pub view Tally() {
  <ul class="tally">
    for role in Role.all {
      named = session.theory.named(role).size
      <li class.full={named == role.count} class.over={named > role.count}>
        "{role.label} " <b>"{named} of {role.count}"</b>
      </li>
    }
  </ul>
}
