// Plans and reefs that several files' tests share.
import random { Rng }
import ./equipment { Mix, Pair, Treatment }
import ./game { Game, Report }
import ./plan { Plan, one_at_a_time }
import ./theory { Theory }
import ./world { World }

// A row has an x for each tank that gets a treatment, from A1 on. It may stop short.
pub const no_tank = ".... .... ...."
pub const every_tank = "xxxx xxxx xxxx"
pub const left_half = "xx.. xx.. xx.."
pub const right_half = "..xx ..xx ..xx"

// The same plan, except that each of these treatments gets just the tanks in its row.
pub fn changed(take plan: Plan, changes: [(Treatment, Str)]) -> Plan {
  for (treatment, row) in changes {
    marks = row.replace(" ", "")
    for tank, edit mix in plan.mixes { mix.set(treatment, marks.bytes.get(tank) == 'x') }
  }

  plan
}

// Reads a row for each treatment in turn.
pub fn plan_of(rows: [Str]) -> Plan {
  changed(Plan {}, List.filled_by(rows.size, at => (Treatment.all[at], rows[at])))
}

// Seven columns of Plackett and Burman's design. Any two treatments share exactly three tanks.
pub const balanced = plan_of([
  "xx.x xx.. .x..",
  ".xx. xxx. ..x.",
  "x.xx .xxx ....",
  ".x.x x.xx x...",
  "..x. xx.x xx..",
  "...x .xx. xxx.",
  ".... x.xx .xxx",
])

// One treatment at a time. Like the balanced plan, it has no warnings.
pub const singly = plan_of(["x", ".x", "..x", "...x", ".... x", ".... .x", ".... ..x"])

// The tanks that one treatment gets. Random plans seldom have a warning, so tests draw each
// treatment's tanks from these few, which often coincide.
pub table Pattern | row: Str {
  nowhere         | ".... .... ...."
  everywhere      | "xxxx xxxx xxxx"
  top             | "xxxx .... ...."
  middle          | ".... xxxx ...."
  bottom          | ".... .... xxxx"
  not_top         | ".... xxxx xxxx"
  left            | "xx.. xx.. xx.."
  right           | "..xx ..xx ..xx"
  left_and_last   | "xx.. xx.. xx.x"
  left_but_first  | ".x.. xx.. xx.."
}

pub fn patterned_plan(patterns: [Pattern]) -> Plan { plan_of(patterns.map(pattern => pattern.row)) }

pub fn draw_pattern(edit rng: Rng) -> Pattern { Pattern.all[rng.below(Pattern.all.size)] }

// Draws a pattern for each treatment.
pub fn draw_patterns(edit rng: Rng) -> [Pattern; 7] {
  var patterns = [Pattern.nowhere; 7]
  for edit pattern in patterns { pattern = draw_pattern(edit rng) }
  patterns
}

// Current adds 16, Chill adds 10, and Plankton takes away 12. Shade and Snails add 22 together,
// and the middle shelf is sunny. There's no luck, so tests can work their answers out by hand.
pub fn calm_world() -> World {
  World {
    number: 1,
    strong: :current,
    strong_gain: 16,
    mild: :chill,
    mild_gain: 10,
    harmful: :plankton,
    loss: 12,
    pair: Pair { first: :shade, second: :snails },
    pair_gain: 22,
    sunny: :middle,
    luck: [[0; 12]; 3],
  }
}

pub fn game_of(world: World, plans: [Plan]) -> Game {
  var game = Game(world)
  for season, plan in plans { _ = game.run_season(season, plan) }
  game
}

pub fn finished_game(world: World, plans: [Plan], theory: Theory = Theory {}) -> Game {
  var game = game_of(world, plans)
  _ = game.treat_reef(Report { theory, recipe: Mix {} })
  game
}

// This is the balanced plan, its reverse, and one treatment at a time.
pub fn three_plans() -> List<Plan> { [balanced, balanced.flipped(), one_at_a_time()] }

pub fn true_theory(world: World) -> Theory {
  var theory = Theory { sunny: world.sunny }
  for treatment in Treatment.all { theory.name(treatment, world.role_of(treatment)) }
  theory
}
