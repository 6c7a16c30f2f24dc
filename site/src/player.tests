// The steps that page tests share.
import json
import test_tabs { BrowserTab, css, open_blank_tab }
import ./rules/examples { calm_world }
import ./rules/game { Game }

// Opens the page on a game that was saved earlier.
pub fn open_game(game: Game) -> BrowserTab {
  tab = open_blank_tab()
  tab.visit("/")
  tab.store(:local, "twelve-tanks", "\{\"game\":{json.encode(game)}}")
  tab.reload()
  tab
}

pub fn open_calm_reef() -> BrowserTab { open_game(Game(calm_world())) }

pub fn give(tab: BrowserTab, treatment: Str, tanks: Str) {
  tab.click(treatment)
  for tank in tanks.words() { tab.click("Tank {tank}") }
}

pub fn mix_in(tab: BrowserTab, tank: Int) -> Text { tab.texts(css("#mix-{tank}"))[0] }

pub fn fill(tab: BrowserTab, choice: Str) {
  tab.click("Fill")
  tab.click(choice)
}
