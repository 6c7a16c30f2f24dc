// The steps that page tests share.
import json
import test_tabs { BrowserTab, becomes_true, css, open_blank_tab }
import ./rules/equipment { Season, Treatment }
import ./rules/examples { calm_world, finished_game, game_of, plan_of, three_plans }
import ./rules/game { Game }
import ./rules/plan { Plan }
import ./rules/theory { Theory }
import ./rules/world { ReefNumber, World }

// This isn't taken from session.stet, since a new key there would lose everyone's saved game.
pub const save_key = "twelve-tanks"

pub fn stored_save(tab: BrowserTab) -> Text? { tab.stored(:local, save_key) }

// The page hears this as another tab's write.
pub fn store_save(tab: BrowserTab, text: Str) { tab.store(:local, save_key, text) }

// Opens the page on a game that was saved earlier.
pub fn open_game(game: Game) -> BrowserTab { open_save("\{\"game\":{json.encode(game)}}") }

data Planned { game: Game, draft: Plan }
Planned is json.Json

// Opens the calm reef with the seasons before this one run, and this plan ready in the tanks.
pub fn open_planned(season: Season, draft: Plan) -> BrowserTab {
  open_planned_after(three_plans()[..season], draft)
}

pub fn open_planned_after(earlier: [Plan], draft: Plan, world: World = calm_world()) -> BrowserTab {
  open_save(json.encode(Planned { game: game_of(world, earlier), draft }))
}

pub fn open_save(text: Str) -> BrowserTab {
  tab = open_blank_tab()
  tab.visit("/")
  store_save(tab, text)
  tab.reload()
  tab
}

pub fn open_calm_reef() -> BrowserTab { open_game(Game(calm_world())) }

// Opens the ending of a game that was finished earlier, with these verdicts.
pub fn open_ending(reef: ReefNumber, plans: [Plan], said: Theory = Theory {}) -> BrowserTab {
  tab = open_game(finished_game(World(reef), plans, theory: said))
  tab.click("Reef")
  wait_for_labs(tab)
  tab
}

pub fn wait_for_labs(tab: BrowserTab) {
  expect becomes_true(10s, () => tab.count(css(".labs")) == 1)
}

pub fn start_reef(tab: BrowserTab, number: Str) {
  tab.click("New reef")
  tab.type("Reef number", number)
  tab.click("Start")
}

pub fn give(tab: BrowserTab, treatment: Str, tanks: Str) {
  tab.click(treatment)
  for tank in tanks.words() { tab.click("Tank {tank}") }
}

pub fn mix_in(tab: BrowserTab, tank: Int) -> Text { tab.texts(css("#mix-{tank}"))[0] }

pub fn fill(tab: BrowserTab, choice: Str) {
  tab.click("Fill")
  tab.click(choice)
}

pub fn scores(tab: BrowserTab) -> List<Text> { tab.texts(css(".score")) }

// Runs season 1 with one treatment at a time, and returns its scores.
pub fn run_first_season(tab: BrowserTab) -> List<Text> {
  fill(tab, "One treatment at a time")
  tab.click("Run season 1")
  scores(tab)
}

pub fn reef_title(tab: BrowserTab) -> List<Text> {
  tab.click("Reef")
  tab.texts(css(".scene h2"))
}

// In this season, the calm reef gives these colors:
//   A1 Shade + Snails 47   A2 Shade 25      A3 Snails 25   A4 25
//   B1 Current 51          B2 Current 51    B3 Current 51  B4 Current 51
//   C1 Plankton 13         C2 Chill 35      C3 25          C4 25
pub fn open_notebook() -> BrowserTab {
  plan = plan_of(["xx", ".... xxxx", "x.x", ".... .... x", "", ".... .... .x"])
  tab = open_game(game_of(calm_world(), [plan]))
  tab.click("Notebook")
  tab
}

pub fn say(tab: BrowserTab, treatments: Str, verdict: Str) {
  for name in treatments.words() { tab.type("Verdict on {name}", verdict) }
}

// Gives the verdicts that are right for the calm reef.
pub fn name_all(tab: BrowserTab) {
  world = calm_world()
  for treatment in Treatment.all {
    tab.type("Verdict on {treatment.label}", world.role_of(treatment).label)
  }

  tab.type("Sunny shelf", world.sunny.label)
}

pub fn treat_reef(tab: BrowserTab, recipe: Str) {
  tab.click("Reef")
  for name in recipe.words() { tab.click("Load {name}") }
  tab.click("Treat the reef")
  tab.click("Yes, treat it")
}

// The number that an element's style gives to a CSS variable, such as "--life".
pub fn style_number(tab: BrowserTab, selector: Str, variable: Str) -> F64? {
  style = try tab.attribute(css(selector), "style")
  rest = try style.cut_text("{variable}:").1
  rest.cut(';').0.trim().to_float()
}
