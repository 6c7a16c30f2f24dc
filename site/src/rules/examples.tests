// Plans and reefs that several files' tests share.
import ./game { Game, Report }
import ./lab { Mix, Pair, Treatment }
import ./plan { Plan, one_at_a_time }
import ./theory { Theory }
import ./world { World }

// Reads a row for each treatment in turn, with an x for each tank that gets it.
pub fn plan_of(rows: [Str]) -> Plan {
  var plan = Plan {}
  for index, row in rows {
    for tank, mark in row.replace(" ", "").bytes {
      if mark == 'x' { plan.toggle(tank, Treatment.all[index]) }
    }
  }

  plan
}

// Seven columns of Plackett and Burman's design. Any two treatments share exactly three tanks.
pub const balanced_rows: [Str; 7] = [
  "xx.x xx.. .x..",
  ".xx. xxx. ..x.",
  "x.xx .xxx ....",
  ".x.x x.xx x...",
  "..x. xx.x xx..",
  "...x .xx. xxx.",
  ".... x.xx .xxx",
]

// The tanks that one treatment gets. Random plans seldom have a warning, so tests draw each
// treatment's tanks from these few, which often coincide.
pub table Pattern | row: Str {
  nowhere         | ".... .... ...."
  everywhere      | "xxxx xxxx xxxx"
  top             | "xxxx .... ...."
  middle          | ".... xxxx ...."
  bottom          | ".... .... xxxx"
  not_top         | ".... xxxx xxxx"
  left            | "xx.. xx.. xx.."
  right           | "..xx ..xx ..xx"
  left_and_last   | "xx.. xx.. xx.x"
  left_but_first  | ".x.. xx.. xx.."
}

// Current adds 16, Chill adds 10, and Plankton takes away 12. Shade and Snails add 22 together,
// and the middle shelf is sunny. There's no luck, so tests can work their answers out by hand.
pub fn calm_world() -> World {
  World {
    number: 1,
    strong: :current,
    strong_gain: 16,
    mild: :chill,
    mild_gain: 10,
    harmful: :plankton,
    loss: 12,
    pair: Pair { first: :shade, second: :snails },
    pair_gain: 22,
    sunny: :middle,
    luck: [[0; 12]; 3],
  }
}

pub fn game_of(world: World, plans: [Plan]) -> Game {
  var game = Game(world)
  for season, plan in plans { _ = game.run_season(season, plan) }
  game
}

pub fn finished_game(world: World, plans: [Plan], theory: Theory = Theory {}) -> Game {
  var game = game_of(world, plans)
  _ = game.treat_reef(Report { theory, recipe: Mix {} })
  game
}

// This is the balanced plan, its reverse, and one treatment at a time.
pub fn three_plans() -> List<Plan> {
  [plan_of(balanced_rows), plan_of(balanced_rows).flipped(), one_at_a_time()]
}

pub fn true_theory(world: World) -> Theory {
  var theory = Theory { sunny: world.sunny }
  for treatment in Treatment.all { theory.name(treatment, world.role_of(treatment)) }
  theory
}
