// The game in progress, which is saved in the browser and shared by all of its tabs.
import storage
import extra/undo
import ./rules/game { Game, Report }
import ./rules/lab { Pair, Season, Shelf, Tank, Treatment }
import ./rules/plan { Plan }
import ./rules/saved { Move, Saved }
import ./rules/world { ReefNumber, Role, World }

var first_reef = random_reef()
var history = undo.History<Plan>.new()

live store = storage.slot(
  "twelve-tanks",
  Saved { game: Game(World(@first_reef)) },
  on.outside_change: @history.clear(),
)

pub live game = @store.value.game
pub live trials = @game.trials()
pub live draft = @store.value.draft
pub live can_undo = @history.can_undo()

// Once the reef has been treated, these are the ones that were handed in.
pub live theory = @game.report?.theory else @store.value.theory
pub live recipe = @game.report?.recipe else @store.value.recipe
pub live is_over = @game.report is not none

// Without this, a reload before the first move would deal another reef.
task save_first_reef {
  if @store.found is none { play(:set_draft(@draft)) }
}

pub fn random_reef() -> ReefNumber { 1 + Random.below(9999) }

pub fn start_over(number: ReefNumber) {
  @history.clear()
  @store.set(Saved { game: Game(World(number)) })
}

// Every other change to what's saved comes through here, as app.stet claims.
fn play(move: Move) { @store.change(saved => saved.play(move)) }

pub fn toggle(tank: Tank, treatment: Treatment) {
  var plan = copy @draft
  plan.toggle(tank, treatment)
  set_draft(plan)
}

pub fn set_draft(plan: Plan) {
  if plan != @draft { @history.record(@draft) }
  play(:set_draft(plan))
}

pub fn undo_draft() {
  var plan = @draft
  if @history.undo(edit plan) { play(:set_draft(plan)) }
}

// Does nothing if another tab has meanwhile run the season, or left the reef.
pub fn run_season(reef: ReefNumber, season: Season, plan: Plan) {
  @history.clear()
  play(:run_season(reef, season, plan))
}

pub fn name_role(treatment: Treatment, role: Role?) { play(:name_role(treatment, role)) }

pub fn name_sunny(shelf: Shelf?) { play(:name_sunny(shelf)) }

pub fn name_pair(pair: Pair) { play(:name_pair(pair)) }

pub fn load(treatment: Treatment, is_loaded: Bool) { play(:load(treatment, is_loaded)) }

pub fn treat_reef(reef: ReefNumber, report: Report) { play(:treat_reef(reef, report)) }
