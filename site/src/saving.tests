// What the page does when there's no save, no room for one, or one that can't be read.
import json
import test_tabs { BrowserTab, css, open_tab }
import ./player {
  fill, give, open_calm_reef, open_save, reef_title, run_first_season, save_key, store_save,
  stored_save,
}
import ./rules/examples { calm_world, game_of, three_plans }
import ./rules/game { Game }

with test_tabs

test "a reload before the first move keeps the reef" {
  tab = open_tab("/")
  title = reef_title(tab)
  expect stored_save(tab) is not none
  tab.reload()
  expect reef_title(tab) == title
}

test "the game can be played in a browser that won't save it" {
  tab = open_calm_reef()
  tab.set_storage_full(true)
  fill(tab, "One treatment at a time")
  tab.click("Run season 1")
  tab.click("Plan season 2")
  tab.click("Season 1")
  expect tab.texts(css(".score")).join(" ") == "25 41 25 13 35 45 35 35 25 25 25 25"
}

test "a damaged save gives way to a new game" {
  tab = open_tab("/")
  store_save(tab, `{"game":{"world":7}}`)
  tab.reload()
  results = run_first_season(tab)
  expect results.size == 12
  tab.reload()
  tab.click("Season 1")
  expect tab.texts(css(".score")) == results
  expect tab.stored(:local, "{save_key}.unread") == `{"game":{"world":7}}`
}

test "a save that has ended without a season counts as damaged" {
  unplayed = json.encode(Game(calm_world())).cut_text(`,"plans"`).0
  tab = open_save(`{"game":` + unplayed + `,"report":{"theory":{},"recipe":{}}}}`)
  expect run_first_season(tab).size == 12
}

test "a save that has five treatments on the boat counts as damaged" {
  game = json.encode(game_of(calm_world(), three_plans()))
  tab = open_save(`{"game":` + game + `,"recipe":{"given":[true,true,true,true,true,false,false]}}`)
  tab.click("Reef")
  expect tab.count(css(".crate")) == 0 and tab.is_disabled("Treat the reef")
}

fn says_save_is_damaged(tab: BrowserTab) -> Bool {
  tab.is_visible(
    "Your saved game couldn't be read, so this is a new reef. It's saved from your first move."
  )
}

test "the player is told when a damaged save has given way to a new game" {
  expect says_save_is_damaged(open_save(`{"game":{"world":7}}`))
}

test "whatever the damage, the player is told, and the text is kept, until they move" {
  good = `{"game":` + json.encode(game_of(calm_world(), three_plans()[..1])) + "}"
  damaged = each(
    "",
    good.first_bytes(good.size / 2),
    good.replace(`"number":1,`, `"number":0,`),
    good.replace(`"mild":"chill"`, `"mild":"current"`),
    good.replace(`"middle"`, `"attic"`),
  )

  tab = open_save(good)
  expect not says_save_is_damaged(tab)
  store_save(tab, damaged)
  expect says_save_is_damaged(tab)
  tab.reload()
  expect says_save_is_damaged(tab) and stored_save(tab) == damaged

  give(tab, "Chill", "A1")
  expect not says_save_is_damaged(tab)
  title = reef_title(tab)
  tab.reload()
  expect reef_title(tab) == title
}
