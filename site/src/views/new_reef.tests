import json
import test_tabs { BrowserTab, css, open_tab }
import ../player {
  fill, give, mix_in, open_calm_reef, open_game, open_notebook, open_save, save_key, start_reef,
  store_save, stored_save, treat_reef,
}
import ../rules/examples { calm_world, game_of, three_plans }
import ../rules/game { Game }

with test_tabs

fn first_season(tab: BrowserTab) -> List<Text> {
  fill(tab, "One treatment at a time")
  tab.click("Run season 1")
  tab.texts(css(".score"))
}

fn reef_title(tab: BrowserTab) -> List<Text> {
  tab.click("Reef")
  tab.texts(css(".scene h2"))
}

test "a reef's number always gives the same results, so starting over is no reroll" {
  tab = open_tab("/")
  start_reef(tab, "314")
  results = first_season(tab)
  start_reef(tab, "315")
  expect first_season(tab) != results
  start_reef(tab, " 314 ")
  expect first_season(tab) == results
}

// These are worked out by hand from reef 314's answers in rules/world.tests. Before its luck, each
// season would give 46 35 35 50 12, and 25 in the other tanks.
test "a class that enters 314 gets the results that their teacher prepared" {
  tab = open_tab("/")
  start_reef(tab, "314")
  for season, scores in [
    "43 38 40 44 16 26 22 23 26 16 26 20",
    "44 37 37 61 15 27 28 25 27 30 25 27",
    "40 39 36 45 8 27 21 29 34 29 25 17",
  ] {
    tab.click("Season {season + 1}")
    fill(tab, "One treatment at a time")
    tab.click("Run season {season + 1}")
    expect tab.texts(css(".score")).join(" ") == scores
  }
}

test "the first and the last reef can be chosen" {
  tab = open_calm_reef()
  number = each("1", "9999")
  start_reef(tab, "314")
  start_reef(tab, number)
  expect reef_title(tab) == ["Reef {number} is waiting"]
}

test "a bad number is refused, and canceling keeps the game" {
  tab = open_calm_reef()
  give(tab, "Chill", "A1")
  start_reef(tab, each("0", "10000", "coral", "1.5"))
  expect tab.is_visible("Use a whole number from 1 to 9999, or leave it blank.")
  tab.click("Cancel")
  expect mix_in(tab, 0) == "Chill"
}

test "another reef starts with nothing from the last" {
  tab = open_notebook()
  tab.type("Verdict on Chill", "Harms")
  treat_reef(tab, "Chill")
  tab.click("Try another reef")
  tab.click("Start")
  expect tab.is_visible("Run season 1") and tab.count(css(".gear")) == 0
  tab.click("Reef")
  expect tab.value("Verdict on Chill") == "" and not tab.is_checked("Load Chill")
}

test "a yes to running a season doesn't spend one on a reef that another tab has started" {
  slow = open_calm_reef()
  slow.click("Run season 1")
  quick = open_tab("/")
  start_reef(quick, "314")
  give(quick, "Chill", "A1")
  slow.click("Run it anyway")
  for tab in [slow, quick] {
    expect tab.is_visible("Run season 1") and mix_in(tab, 0) == "Chill"
    expect reef_title(tab) == ["Reef 314 is waiting"]
  }
}

test "a yes to treating the reef doesn't end a game that another tab has started" {
  slow = open_notebook()
  slow.click("Reef")
  slow.click("Treat the reef")
  quick = open_tab("/")
  start_reef(quick, "314")
  expect first_season(quick).size == 12
  slow.click("Yes, treat it")
  for tab in [slow, quick] { expect reef_title(tab) == ["Reef 314 is waiting"] }
}

test "a reload before the first move keeps the reef" {
  tab = open_tab("/")
  title = reef_title(tab)
  expect stored_save(tab) is not none
  tab.reload()
  expect reef_title(tab) == title
}

test "a damaged save gives way to a new game" {
  tab = open_tab("/")
  store_save(tab, `{"game":{"world":7}}`)
  tab.reload()
  results = first_season(tab)
  expect results.size == 12
  tab.reload()
  tab.click("Season 1")
  expect tab.texts(css(".score")) == results
  expect tab.stored(:local, "{save_key}.unread") == `{"game":{"world":7}}`
}

test "a save that has ended without a season counts as damaged" {
  unplayed = json.encode(Game(calm_world())).cut_text(`,"plans"`).0
  tab = open_save(`{"game":` + unplayed + `,"report":{"theory":{},"recipe":{}}}}`)
  expect first_season(tab).size == 12
}

test "a save that has five treatments on the boat counts as damaged" {
  game = json.encode(game_of(calm_world(), three_plans()))
  tab = open_save(`{"game":` + game + `,"recipe":{"given":[true,true,true,true,true,false,false]}}`)
  tab.click("Reef")
  expect tab.count(css(".crate")) == 0 and tab.is_disabled("Treat the reef")
}

test "pressing Enter twice on New reef doesn't erase the game" {
  tab = open_notebook()
  tab.press_in("New reef", "enter")
  tab.press("enter")
  expect tab.has_text(css("dialog"), "You're on reef 1.")
}

test "a reef can be chosen from the keyboard" {
  tab = open_notebook()
  tab.press_in("New reef", "enter")
  for key in ["tab", "3", "1", "4", "enter"] { tab.press(key) }
  expect reef_title(tab) == ["Reef 314 is waiting"]
}

test "New reef warns that the game will be lost, at every stage of it" {
  tab = open_game(game_of(calm_world(), three_plans()[..each(1, 3)]))
  if each(false, true) { treat_reef(tab, "Chill") }
  tab.click("New reef")
  expect tab.has_text(css("dialog"), "You're on reef 1. Your work on it will be lost.")
}

fn says_save_is_damaged(tab: BrowserTab) -> Bool {
  tab.is_visible(
    "Your saved game couldn't be read, so this is a new reef. It's saved from your first move."
  )
}

test "the player is told when a damaged save has given way to a new game" {
  expect says_save_is_damaged(open_save(`{"game":{"world":7}}`))
}

test "whatever the damage, the player is told, and the text is kept, until they move" {
  good = `{"game":` + json.encode(game_of(calm_world(), three_plans()[..1])) + "}"
  damaged = each(
    "",
    good.first_bytes(good.size / 2),
    good.replace(`"number":1,`, `"number":0,`),
    good.replace(`"mild":"chill"`, `"mild":"current"`),
    good.replace(`"middle"`, `"attic"`),
  )

  tab = open_save(good)
  expect not says_save_is_damaged(tab)
  store_save(tab, damaged)
  expect says_save_is_damaged(tab)
  tab.reload()
  expect says_save_is_damaged(tab) and stored_save(tab) == damaged

  give(tab, "Chill", "A1")
  expect not says_save_is_damaged(tab)
  title = reef_title(tab)
  tab.reload()
  expect reef_title(tab) == title
}
