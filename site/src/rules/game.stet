// One game: the seasons that have been run on a reef, and the report that ends it.
import json { Json }
import ./equipment { Factor, Mix, Season, Tank, season_count, tank_count }
import ./plan { Plan }
import ./theory { Theory }
import ./world { ReefNumber, World }

// The boat has room for this many treatments.
pub const recipe_limit = 4

// What one tank showed in one season.
pub data Trial { season: Season, tank: Tank, mix: Mix, color: Int }

pub fn Trial.has(self, factor: Factor) -> Bool { factor.applies(@tank, @mix) }

pub data Report { theory: Theory, recipe: Mix }

// Results aren't stored. They follow from the world and the plans, and neither of those changes.
pub type Game {
  // This is private, so that no view can draw from it by mistake while the game is on.
  world: World,
  pub readonly plans: List<Plan> = [],
  pub readonly report: Report? = none,
}
  claim @plans.size <= season_count
  claim if @report is some(report) { report.recipe.size() <= recipe_limit }
  claim @report is none or @plans.size > 0
  // The true effects stay fixed.
  claim every method { identical(@world, old @world) }
  // A season that has been run is never changed or taken back.
  claim every method {
    @plans.size >= old @plans.size and @plans[..old @plans.size] == old @plans
  }
  // Once the answers have been shown, nothing changes.
  claim every method {
    if old @report is not none { identical(self, old self) }
  }

pub Game is Json

pub fn Game.new(world: World) -> Game {
  claim identical(result.world, world) and result.plans.is_empty() and result.report is none

  Game { world }
}

pub fn Game.reef_number(self) -> ReefNumber { @world.number }

pub fn Game.answers(self) -> World? {
  // The truth is told once the reef has been treated, and no sooner.
  claim match result {
    none => @report is none
    some(world) => @report is not none and identical(world, @world)
  }

  if @report is none { none } else { @world }
}

// This is none once there's no season left to run.
pub fn Game.next_season(self) -> Season? {
  if @report is none { Season.of(@plans.size) } else { none }
}

// The caller says which season it means, so that a second press can't use up another.
pub fn Game.run_season(edit self, season: Season, plan: Plan) -> Bool {
  claim result == (old @report is none and season == old @plans.size)
  claim @plans == if result { old @plans + [plan] } else { old @plans }

  if @next_season() != season { return false }
  @plans.push(plan)
  true
}

pub fn Game.treat_reef(edit self, report: Report) -> Bool {
  claim result == (old @report is none and @plans.size > 0 and report.recipe.size() <= recipe_limit)
  claim @report == if result { report } else { old @report }

  if @report is not none or @plans.is_empty() or report.recipe.size() > recipe_limit {
    return false
  }

  @report = report
  true
}

pub fn Game.trials(self) -> List<Trial> {
  // Each tank gives exactly one result in each season that has been run.
  claim result.size == @plans.size * tank_count
  claim every index, trial in result {
    trial.season == index / tank_count
      and trial.tank == index % tank_count
      and trial.mix == @plans[trial.season].mixes[trial.tank]
      and trial.color == @world.tank_color(trial.season, trial.tank, trial.mix)
  }

  List.filled_by(@plans.size * tank_count, index => {
    (season, tank) = (index / tank_count, index % tank_count)
    mix = @plans[season].mixes[tank]
    Trial { season, tank, mix, color: @world.tank_color(season, tank, mix) }
  })
}

// Every reef can be fully restored in one trip.
pub proof fn best_recipe_fits_the_boat(world: World) {
  claim world.best_recipe().size() <= recipe_limit
}

// Whether `after` is still the same game: its reef and the seasons so far are as they were, and so
// is all the rest once it's over. Every method of Game keeps this.
pub spec fn continues(before: Game, after: Game) -> Bool {
  identical(after.world, before.world)
    and after.plans.size >= before.plans.size
    and after.plans[..before.plans.size] == before.plans
    and (before.report is none or identical(after, before))
}

// However a game goes on, its earlier results stay as they were.
pub proof fn results_never_change(before: Game, after: Game) {
  require continues(before, after)
  claim every index, trial in before.trials() { after.trials()[index] == trial }
}
