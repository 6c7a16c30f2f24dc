// The tools that change many tanks at once.
import icons { Icon }
import random
import widgets/menus { Menu, MenuItem }
import ../rules/equipment { Treatment }
import ../rules/plan { Plan, one_at_a_time, scattered }
import ../session

fn new_dice() -> random.Rng { random.new(Random.below(1_000_000_000)) }

pub fn scatter(treatment: Treatment) {
  var plan = copy session.draft, dice = new_dice()
  plan.scatter(treatment, edit dice)
  session.set_draft(plan)
}

fn scatter_all() {
  var dice = new_dice()
  session.set_draft(scattered(edit dice))
}

pub view FillTools(held: Treatment) {
  <div class="row tools">
    <button
      class="small"
      data-tip="Put it in two random tanks on each shelf"
      data-tip-keys="S"
      on.click={scatter(held)}
    >
      <Icon name={icons.dices}/>"Scatter {held.label}"
    </button>
    <Menu class="small">
      view label() { "Fill" <Icon name={icons.chevron_down}/> }
      <MenuItem on.click={session.set_draft(one_at_a_time())}>"One treatment at a time"</MenuItem>
      <MenuItem on.click={scatter_all()}>"Scatter all seven"</MenuItem>
      if session.game.plans.last() is some(last) {
        <MenuItem on.click={session.set_draft(last)}>"Repeat last season"</MenuItem>
        <MenuItem on.click={session.set_draft(last.flipped())}>"Reverse last season"</MenuItem>
      }
      <MenuItem on.click={session.set_draft(Plan {})}>"Empty every tank"</MenuItem>
    </Menu>
    <button
      class="small icon"
      aria-label="Undo"
      data-tip="Undo"
      disabled={not session.can_undo}
      on.click={session.undo_draft()}
    >
      <Icon name={icons.undo_2}/>
    </button>
  </div>
}
