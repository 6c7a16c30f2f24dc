// What's kept in the browser, and every move that can change it short of starting a new reef.
import json { Json }
import ./equipment { Mix, Pair, Shelf, Treatment }
import ./game { Game, Report, continues, recipe_limit }
import ./plan { Plan }
import ./theory { Theory }
import ./world { ReefNumber, Role, World }

pub type Saved {
  pub readonly game: Game,
  pub readonly draft: Plan = Plan {},
  pub readonly theory: Theory = Theory {},
  pub readonly recipe: Mix = Mix {},
}
  // The boat is never overloaded.
  claim @recipe.size() <= recipe_limit

pub Saved is Json

pub fn Saved.new(number: ReefNumber) -> Saved { Saved { game: Game(World(number)) } }

// The two moves that can't be undone bring the save that the player was looking at, since another
// tab may change it while they're being asked to confirm.
pub type Move =
  | set_draft(Plan)
  | run_season(seen: Saved)
  | name_role(Treatment, Role?)
  | name_sunny(Shelf?)
  | name_pair(Pair)
  | load(Treatment, is_loaded: Bool)
  | treat_reef(seen: Saved)

// The save is no longer the one that the player saw.
pub type Outdated {}

spec fn verdict_after(move: Move, treatment: Treatment, before: Role?) -> Role? {
  match move {
    :name_role(named, role) if named == treatment => role
    :name_pair(pair) if treatment == pair.first or treatment == pair.second => :partner
    :name_pair(_) if before == :partner => none
    else => before
  }
}

pub fn Saved.play(edit self, move: Move) {
  claim continues(old @game, @game)

  // A yes counts only for the save that it was about.
  claim fails == (move is :run_season(seen) | :treat_reef(seen) and seen != old self)
  claim if fails { identical(self, old self) }

  // Only running a season or treating the reef touches the game, and each does so when it may.
  spec was = old @game
  claim match move {
    :run_season(seen) if succeeds and was.next_season() is not none => {
      @game.plans == was.plans + [seen.draft] and @game.report is none
    }
    :treat_reef(_) if succeeds and was.report is none and was.plans.size > 0 => {
      @game.plans == was.plans and @game.report is not none
    }
    else => identical(@game, was)
  }

  // A season is never spent on any plan but the one that's in the tanks, and a game never ends with
  // any verdicts or recipe but the player's latest.
  claim @game.plans == was.plans or @game.plans == was.plans + [old @draft]
  claim @game.report == was.report
    or @game.report == Report { theory: old @theory, recipe: old @recipe }

  // Each move does what the player asked, and leaves the rest of their work alone.
  claim @draft == match move {
    :set_draft(plan) => plan
    else => if @game.plans == was.plans { old @draft } else { Plan {} }
  }

  claim @theory.sunny == if move is :name_sunny(shelf) { shelf } else { old @theory.sunny }
  claim every treatment: Treatment {
    @theory.role_of(treatment) == verdict_after(move, treatment, (old @theory).role_of(treatment))
  }

  claim every treatment: Treatment {
    @recipe.has(treatment) == match move {
      :load(chosen, false) if chosen == treatment => false
      :load(chosen, true) if chosen == treatment and old @recipe.size() < recipe_limit => true
      else => (old @recipe).has(treatment)
    }
  }

  match move {
    :run_season(seen) | :treat_reef(seen) if seen != self => fail Outdated {}
    :set_draft(plan) => @draft = plan
    :run_season(_) => {
      if @game.next_season() is some(season) and @game.run_season(season, @draft) {
        @draft = Plan {}
      }
    }
    :name_role(treatment, role) => @theory.name(treatment, role)
    :name_sunny(shelf) => @theory.sunny = shelf
    :name_pair(pair) => @theory.name_pair(pair)
    :load(treatment, is_loaded) => {
      if not is_loaded or @recipe.size() < recipe_limit { @recipe.set(treatment, is_loaded) }
    }
    :treat_reef(_) => _ = @game.treat_reef(Report { theory: @theory, recipe: @recipe })
  }
}
