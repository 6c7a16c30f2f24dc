// A hundred other labs repeat a finished game, to tell its design from its luck.
import ./equipment { season_count, tank_count }
import ./game { Game }
import ./inference { Forecast, all_forecasts, conclude }
import ./plan { Plan, one_at_a_time, overlapping }
import ./theory { Theory }
import ./verdicts { Grade, Outcome, Question, grade, outcome }
import ./world { World }

pub const lab_count = 100

// A design is sound if at least this many labs solve the reef with it.
pub const sound_count = 80

pub table Design | label: Str {
  played         | "Your design"
  one_at_a_time  | "One treatment at a time"
  overlapping    | "Overlapping"
}

// Each design runs for as many seasons as the player's did.
fn Design.plans(self, played: [Plan]) -> List<Plan> {
  match self {
    :played => played
    :one_at_a_time => List.filled(played.size, one_at_a_time())
    :overlapping => List.filled_by(played.size, season => overlapping(season))
  }
}

// How many labs had solved the reef after each season, counting the earlier ones.
pub data Progress { design: Design, solved: List<Int> }

pub type Replication {
  pub readonly world: World,
  // What the player's own results point to.
  pub readonly own: Theory,
  // What each lab concludes, from lab 1 on. Their colors aren't kept, since those would give away
  // the luck of reefs 1 to 100.
  pub readonly labs: List<Theory>,
  pub readonly progress: List<Progress>,
}
  claim @labs.size == 100

pub fn replicate(game: Game) -> Replication? {
  claim (result is none) == (game.report is none)

  repeat_seasons(try game.answers(), game.plans)
}

// This is given the reef and the seasons alone, so the player's verdicts and boat can't sway it.
fn repeat_seasons(world: World, plans: [Plan]) -> Replication {
  labs = List.filled_by(lab_count, index => World { ..world, luck: World(index + 1).luck })
  forecasts = all_forecasts(plans)
  Replication {
    world,
    own: run_lab(world, plans, forecasts),
    labs: labs.map(lab => run_lab(lab, plans, forecasts)),
    progress: Design.all.map(design => {
      Progress { design, solved: solved_by_season(labs, design.plans(plans)) }
    }),
  }
}

fn run_lab(lab: World, plans: [Plan], forecasts: [Forecast]) -> Theory {
  colors = List.filled_by(plans.size * tank_count, index => {
    (season, tank) = (index / tank_count, index % tank_count)
    lab.tank_color(season, tank, plans[season].mixes[tank])
  })

  conclude(forecasts, colors)
}

fn solved_by_season(labs: [World], plans: [Plan]) -> List<Int> {
  forecasts = all_forecasts(plans)
  List.filled_by(plans.size, season => {
    labs.count(lab => outcome(lab, run_lab(lab, plans[..season + 1], forecasts)) == :solved)
  })
}

pub fn Replication.labs_that(self, fared: Outcome) -> Int {
  @labs.count(lab => outcome(@world, lab) == fared)
}

pub fn Replication.labs_with(self, question: Question, given: Grade) -> Int {
  @labs.count(lab => grade(@world, lab, question) == given)
}

pub table Appraisal | heading: Str {
  sound             | "A sound design"
  unlucky           | "A sound design, and bad luck"
  shaky             | "A shaky design"
  lucky             | "A shaky design, and good luck"
}

pub fn Replication.appraisal(self) -> Appraisal {
  claim (result is :sound | :unlucky) == (@labs_that(:solved) >= 80)
  claim (result is :sound | :lucky) == (outcome(@world, @own) == :solved)

  is_solved = outcome(@world, @own) == :solved
  if @labs_that(:solved) >= sound_count {
    if is_solved { :sound } else { :unlucky }
  } else {
    if is_solved { :lucky } else { :shaky }
  }
}

// Each lab is counted exactly once, overall and on each verdict.
pub proof fn every_lab_counts_once(found: Replication, question: Question) {
  claim found.labs_that(:solved) + found.labs_that(:unsure) + found.labs_that(:misled) == 100
  claim found.labs_with(question, :right)
      + found.labs_with(question, :open)
      + found.labs_with(question, :wrong)
    == 100
}

// Whatever two players said or loaded, the same seasons on the same reef give them the same labs.
pub proof fn same_for_everyone(mine: Game, yours: Game) {
  require mine.answers() is not none and identical(mine.answers(), yours.answers())
  require identical(mine.plans, yours.plans)
  claim identical(replicate(mine), replicate(yours))
}
