// What's kept in the browser, and every move that can change it short of starting a new reef.
import json { Json }
import ./game { Game, Report, continues, recipe_limit }
import ./lab { Mix, Pair, Season, Shelf, Treatment }
import ./plan { Plan }
import ./theory { Theory }
import ./world { ReefNumber, Role }

pub data Saved {
  game: Game,
  draft: Plan = Plan {},
  theory: Theory = Theory {},
  recipe: Mix = Mix {},
}

pub Saved is Json

// The two moves that can't be undone say which reef they mean. Another tab may start a new one
// while the player is being asked to confirm.
pub type Move =
  | set_draft(Plan)
  | run_season(ReefNumber, Season, Plan)
  | name_role(Treatment, Role?)
  | name_sunny(Shelf?)
  | name_pair(Pair)
  | load(Treatment, is_loaded: Bool)
  | treat_reef(ReefNumber, Report)

spec fn may_treat(game: Game, report: Report) -> Bool {
  game.report is none and game.plans.size > 0 and report.recipe.size() <= recipe_limit
}

pub fn Saved.play(edit self, move: Move) {
  claim continues(old @game, @game)

  // Only running a season or treating the reef touches the game, and each does so when it may.
  spec was = old @game
  claim match move {
    :run_season(reef, season, plan) if reef == was.world.number and was.next_season() == season => {
      @game.plans == was.plans + [plan] and @game.report is none
    }
    :treat_reef(reef, report) if reef == was.world.number and may_treat(was, report) => {
      @game.plans == was.plans and @game.report == report
    }
    else => identical(@game, was)
  }

  // A season is never spent on any plan but the one that's in the tanks, and a game never ends with
  // any verdicts or recipe but the player's latest.
  claim @game.plans == was.plans or @game.plans == was.plans + [old @draft]
  claim @game.report == was.report
    or @game.report == Report { theory: old @theory, recipe: old @recipe }

  // The boat is never overloaded.
  claim if old @recipe.size() <= recipe_limit { @recipe.size() <= recipe_limit }

  match move {
    :set_draft(plan) => @draft = plan
    :run_season(reef, season, plan) => {
      if reef == @game.world.number and @game.run_season(season, plan) { @draft = Plan {} }
    }
    :name_role(treatment, role) => @theory.name(treatment, role)
    :name_sunny(shelf) => @theory.sunny = shelf
    :name_pair(pair) => @theory.name_pair(pair)
    :load(treatment, is_loaded) => {
      if not is_loaded or @recipe.size() < recipe_limit { @recipe.set(treatment, is_loaded) }
    }
    :treat_reef(reef, report) => if reef == @game.world.number { _ = @game.treat_reef(report) }
  }
}
