// The game in progress, which is saved in the browser and shared by all of its tabs.
import storage
import extra/undo
import widgets/toasts
import ./rules/equipment { Pair, Shelf, Tank, Treatment }
import ./rules/plan { Plan }
import ./rules/saved { Move, Outdated, Saved }
import ./rules/world { ReefNumber, Role }

var first_reef = random_reef()
var history = undo.History<Plan>.new()

live store = storage.slot("twelve-tanks", Saved(@first_reef), on.outside_change: @history.clear())

pub live saved = @store.value
pub live game = @saved.game
pub live trials = @game.trials()
pub live draft = @saved.draft
pub live is_damaged = @store.is_unreadable
pub live can_undo = @history.can_undo()

// Once the reef has been treated, these are the ones that were handed in.
pub live theory = @game.report?.theory else @saved.theory
pub live recipe = @game.report?.recipe else @saved.recipe
pub live is_over = @game.report is not none

// Without this, a reload before the first move would deal another reef.
task save_first_reef {
  if @store.found is none { play(:set_draft(@draft)) }
}

pub fn random_reef() -> ReefNumber { 1 + Random.below(9999) }

pub fn start_over(number: ReefNumber) {
  @history.clear()
  @store.set(Saved(number))
}

// Every other change to what's saved comes through here, as app.stet claims.
fn play(move: Move) {
  @store.change(newest => newest.play(move)) catch Outdated(_) {
    toasts.show(
      "Another tab has changed the game, so nothing was done.",
      kind: :warning,
      duration: 10s,
    )
  }
}

pub fn toggle(tank: Tank, treatment: Treatment) {
  var plan = copy @draft
  plan.toggle(tank, treatment)
  set_draft(plan)
}

pub fn set_draft(plan: Plan) {
  if plan != @draft { @history.record(@draft) }
  play(:set_draft(plan))
}

pub fn undo_draft() {
  var plan = @draft
  if @history.undo(edit plan) { play(:set_draft(plan)) }
}

pub fn run_season(seen: Saved) {
  @history.clear()
  play(:run_season(seen))
}

pub fn name_role(treatment: Treatment, role: Role?) { play(:name_role(treatment, role)) }

pub fn name_sunny(shelf: Shelf?) { play(:name_sunny(shelf)) }

pub fn name_pair(pair: Pair) { play(:name_pair(pair)) }

pub fn load(treatment: Treatment, is_loaded: Bool) { play(:load(treatment, is_loaded)) }

pub fn treat_reef(seen: Saved) { play(:treat_reef(seen)) }
