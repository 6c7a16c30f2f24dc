// Whole games, played through the page, in which no result may change.
import random
import test_tabs { BrowserTab, css, open_tab }
import ./player { fill, give, name_all, open_game, start_reef }
import ./rules/equipment { tank_label }
import ./rules/examples { game_of, three_plans }
import ./rules/game { Game }
import ./rules/world { World }

with test_tabs

// What a season should show, by the README's rule, and with none of the rules' code.
fn model_scores(world: World, season: Int, plan: Plan) -> List<Text> {
  List.filled_by(12, tank => {
    given = plan.mixes[tank].given
    var color = 25 + world.luck[season][tank]
    if tank / 4 == Int(world.sunny) { color += 10 }
    if given[Int(world.strong)] { color += world.strong_gain }
    if given[Int(world.mild)] { color += world.mild_gain }
    if given[Int(world.harmful)] { color -= world.loss }
    if given[Int(world.pair.first)] and given[Int(world.pair.second)] { color += world.pair_gain }
    "{color}"
  })
}

// The rack has the results of just these plans on this reef, and so does the logbook.
fn expect_results(tab: BrowserTab, reef: ReefNumber, plans: [Plan]) {
  var all = List<Text>()
  tab.click("Tanks")
  for season, plan in plans {
    scores = model_scores(World(reef), season, plan)
    tab.click("Season {season + 1}")
    expect tab.texts(css(".score")) == scores
    all.extend(scores)
  }

  tab.click("Notebook")
  if not plans.is_empty() { tab.click("Logbook") }
  expect tab.texts(css(".swatch")) == all
}

fn use_the_planner(tab: BrowserTab) {
  give(tab, "Chill", "A1 B2")
  tab.click("Scatter Chill")
  tab.press("s")
  for choice in [
    "One treatment at a time",
    "Scatter all seven",
    "Repeat last season",
    "Reverse last season",
    "Empty every tank",
  ] {
    fill(tab, choice)
  }

  tab.click("Undo")
  tab.press("ctrl+z")
}

fn state_a_theory(tab: BrowserTab) {
  tab.click("Notebook")
  tab.click("In pairs")
  tab.click("Name these as the pair")
  tab.click("One by one")
  name_all(tab)
  tab.type("Verdict on Shade", "Not sure")
  tab.type("Sunny shelf", "Not sure")
  tab.click("Reef")
  for press in ["Load Chill", "Load Shade", "Load Chill", "Treat the reef", "Not yet"] {
    tab.click(press)
  }
}

fn look_around(tab: BrowserTab) {
  for press in [
    "Notebook", "Subtract my theory", "In pairs", "Logbook", "Color", "Download CSV", "Reef",
    "How to play", "Back to the game", "New reef", "Cancel",
  ] {
    tab.click(press)
  }
}

test "after any season, nothing but Run and New reef changes a result" {
  set_time_limit(120s)
  plans = three_plans()[..each(1, 2, 3)]
  tab = open_game(game_of(World(314), plans))
  if plans.size < 3 { use_the_planner(tab) }
  expect_results(tab, 314, plans)
  state_a_theory(tab)
  look_around(tab)
  expect_results(tab, 314, plans)

  tab.click("Tanks")
  for season, plan in plans {
    tab.click("Season {season + 1}")
    for press in ["Snails", "By color", "By Snails", "Chill", "By shelf"] {
      tab.click(press)
      expect tab.texts(css(".score")) == model_scores(World(314), season, plan)
    }
  }

  // Reef 314's Plankton adds 15 and its Shade adds 11, which is still loaded.
  player.treat_reef(tab, "Plankton")
  expect tab.is_visible("Its color went from 25 to 51. The best recipe gives 71.")
  look_around(tab)
  tab.reload()
  expect_results(tab, 314, plans)
}

type Step = press | run | treat | reload | new_reef

// A step is drawn from this list, so that most games get as far as their last season.
const steps: List<Step> = [:press, :press, :press, :run, :run, :run, :treat, :reload, :new_reef]

test "two tabs that take turns at random play one game, as a plain model does" {
  set_time_limit(120s)
  var rng = random.new(each(0..4))
  var reef: ReefNumber = 7, plans = List<Plan>(), next_plan = Plan {}, has_ended = false
  tabs = [open_game(Game(World(reef))), open_tab("/")]
  for _ in 0..20 {
    turn = rng.below(2)
    tab = tabs[turn]
    can_plan = not has_ended and plans.size < 3
    tab.click("Tanks")
    if can_plan { tab.click("Season {plans.size + 1}") }
    match steps[rng.below(steps.size)] {
      :press => if can_plan {
        (tank, treatment) = (rng.below(12), rng.below(7))
        give(tab, Treatment.all[treatment].label, tank_label(tank))
        next_plan.mixes[tank].given[treatment] = not next_plan.mixes[tank].given[treatment]
      }
      :run => if can_plan {
        tab.click("Run season {plans.size + 1}")
        if tab.is_visible("Run it anyway") { tab.click("Run it anyway") }
        plans.push(replace(edit next_plan, Plan {}))
      }
      :treat => if not has_ended and not plans.is_empty() {
        player.treat_reef(tab, "")
        has_ended = true
      }
      :reload => tab.reload()
      :new_reef => {
        (reef, plans, next_plan, has_ended) = (rng.between(1, 9999), [], Plan {}, false)
        start_reef(tab, "{reef}")
      }
    }

    other = tabs[1 - turn]
    expect_results(other, reef, plans)
    other.click("Reef")
    expect other.is_visible("Reef {reef} is waiting") == not has_ended
  }
}
