// The game in progress, which is saved in the browser and shared by all of its tabs.
import json { Json }
import storage
import extra/undo
import ./rules/game { Game, Report, recipe_limit }
import ./rules/lab { Mix, Pair, Season, Shelf, Tank, Treatment }
import ./rules/plan { Plan }
import ./rules/theory { Theory }
import ./rules/world { ReefNumber, Role, World }

data Saved { game: Game, draft: Plan = Plan {}, theory: Theory = Theory {}, recipe: Mix = Mix {} }
Saved is Json

var first_reef = random_reef()
var history = undo.History<Plan>.new()

live store = storage.slot(
  "twelve-tanks",
  Saved { game: Game(World(@first_reef)) },
  on.outside_change: @history.clear(),
)

pub live game = @store.value.game
pub live trials = @game.trials()
pub live draft = @store.value.draft
pub live can_undo = @history.can_undo()

// Once the reef has been treated, these are the ones that were handed in.
pub live theory = @game.report?.theory else @store.value.theory
pub live recipe = @game.report?.recipe else @store.value.recipe
pub live is_over = @game.report is not none

// Without this, a reload before the first move would deal another reef.
task save_first_reef {
  if @store.found is none { @store.set(@store.value) }
}

pub fn random_reef() -> ReefNumber { 1 + Random.below(9999) }

pub fn start_over(number: ReefNumber) {
  @history.clear()
  @store.set(Saved { game: Game(World(number)) })
}

pub fn toggle(tank: Tank, treatment: Treatment) {
  var plan = copy @draft
  plan.toggle(tank, treatment)
  set_draft(plan)
}

pub fn set_draft(plan: Plan) {
  if plan != @draft { @history.record(@draft) }
  @store.change(saved => saved.draft = plan)
}

pub fn undo_draft() {
  var plan = @draft
  if @history.undo(edit plan) { @store.change(saved => saved.draft = plan) }
}

// Does nothing if the season has been run meanwhile, as from another tab.
pub fn run_season(season: Season, plan: Plan) {
  @history.clear()
  @store.change(saved => {
    if saved.game.run_season(season, plan) { saved.draft = Plan {} }
  })
}

pub fn name_role(treatment: Treatment, role: Role?) {
  @store.change(saved => saved.theory.name(treatment, role))
}

pub fn name_sunny(shelf: Shelf?) { @store.change(saved => saved.theory.sunny = shelf) }

pub fn name_pair(pair: Pair) { @store.change(saved => saved.theory.name_pair(pair)) }

pub fn load(treatment: Treatment, is_loaded: Bool) {
  @store.change(saved => {
    if not is_loaded or saved.recipe.size() < recipe_limit {
      saved.recipe.set(treatment, is_loaded)
    }
  })
}

pub fn treat_reef(report: Report) {
  @store.change(saved => { _ = saved.game.treat_reef(report) })
}
