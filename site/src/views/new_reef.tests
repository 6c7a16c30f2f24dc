import test_tabs { css, open_tab }
import ../player {
  fill, give, mix_in, open_calm_reef, open_game, open_notebook, reef_title, run_first_season,
  start_reef, treat_reef,
}
import ../rules/examples { calm_world, game_of, three_plans }

with test_tabs

test "a reef's number always gives the same results, so starting over is no reroll" {
  tab = open_tab("/")
  start_reef(tab, "314")
  results = run_first_season(tab)
  start_reef(tab, "315")
  expect run_first_season(tab) != results
  start_reef(tab, " 314 ")
  expect run_first_season(tab) == results
}

// These are worked out by hand from reef 314's answers in rules/world.tests. Before its luck, each
// season would give 46 35 35 50 12, and 25 in the other tanks.
test "a class that enters 314 gets the results that their teacher prepared" {
  tab = open_tab("/")
  start_reef(tab, "314")
  for season, scores in [
    "43 38 40 44 16 26 22 23 26 16 26 20",
    "44 37 37 61 15 27 28 25 27 30 25 27",
    "40 39 36 45 8 27 21 29 34 29 25 17",
  ] {
    tab.click("Season {season + 1}")
    fill(tab, "One treatment at a time")
    tab.click("Run season {season + 1}")
    expect tab.texts(css(".score")).join(" ") == scores
  }
}

test "the first and the last reef can be chosen" {
  tab = open_calm_reef()
  number = each("1", "9999")
  start_reef(tab, "314")
  start_reef(tab, number)
  expect reef_title(tab) == ["Reef {number} is waiting"]
}

test "a bad number is refused, and canceling keeps the game" {
  tab = open_calm_reef()
  give(tab, "Chill", "A1")
  start_reef(tab, each("0", "10000", "coral", "1.5"))
  expect tab.is_visible("Use a whole number from 1 to 9999, or leave it blank.")
  tab.click("Cancel")
  expect mix_in(tab, 0) == "Chill"
}

test "another reef starts with nothing from the last" {
  tab = open_notebook()
  tab.type("Verdict on Chill", "Harms")
  treat_reef(tab, "Chill")
  tab.click("Try another reef")
  tab.click("Start")
  expect tab.is_visible("Run season 1") and tab.count(css(".gear")) == 0
  tab.click("Reef")
  expect tab.value("Verdict on Chill") == "" and not tab.is_checked("Load Chill")
}

test "pressing Enter twice on New reef doesn't erase the game" {
  tab = open_notebook()
  tab.press_in("New reef", "enter")
  tab.press("enter")
  expect tab.has_text(css("dialog"), "You're on reef 1.")
}

test "a reef can be chosen from the keyboard" {
  tab = open_notebook()
  tab.press_in("New reef", "enter")
  for key in ["tab", "3", "1", "4", "enter"] { tab.press(key) }
  expect reef_title(tab) == ["Reef 314 is waiting"]
}

test "New reef warns that the game will be lost, at every stage of it" {
  tab = open_game(game_of(calm_world(), three_plans()[..each(1, 3)]))
  if each(false, true) { treat_reef(tab, "Chill") }
  tab.click("New reef")
  expect tab.has_text(css("dialog"), "You're on reef 1. Your work on it will be lost.")
}
