import random
import test_tabs { css }
import ../player { name_all, open_game, open_notebook, style_number }
import ../rules/examples { calm_world, game_of, plan_of }
import ../rules/plan { scattered }
import ../rules/world { World }

with test_tabs

test "the pair with the largest bonus is shown first, with its four averages" {
  tab = open_notebook()
  tab.click("In pairs")
  expect tab.texts(css(".closeup h3")) == ["Shade + Snails"]
  expect tab.texts(css(".corner b")) == ["36", "25", "25", "47"]
  expect tab.texts(css(".corner small:last-child")) == ["9 tanks", "1 tank", "1 tank", "1 tank"]
  expect tab.texts(css(".closeup .hint"))
    == ["If their effects just added up, both would give about 14. That makes their bonus +33."]
  expect tab.texts(css(".tile:not(.untested)")) == ["+33"]
}

test "a pair that never shared a tank has no bonus" {
  tab = open_notebook()
  tab.click("In pairs")
  tab.click("Plankton + Chill: untested")
  expect tab.texts(css(".corner small:first-child"))
    == ["Neither", "Plankton only", "Chill only", "Both"]
  expect tab.texts(css(".corner b")) == ["38", "13", "35", "?"]
  expect tab.has_text(css(".closeup"), "you need at least one tank of each")
}

test "naming a pair replaces the one before" {
  tab = open_notebook()
  tab.type("Verdict on Chill", "Needs a partner")
  tab.click("In pairs")
  tab.click("Name these as the pair")
  expect tab.is_disabled("This is your pair")
  tab.click("One by one")
  expect ["Shade", "Snails", "Chill"].map(name => tab.value("Verdict on {name}"))
    == ["partner", "partner", ""]
}

test "subtracting the theory evens out Current, and leaves the named pair's bonus" {
  // Current is in one tank with both of the pair, and in one with neither.
  plan = plan_of(["xx.. xx.. xx..", "x..x .... ....", "x.x. x.x. x.x."])
  tab = open_game(game_of(calm_world(), [plan]))
  tab.click("Notebook")
  name_all(tab)
  tab.click("In pairs")

  // Current's 16 is shared among three tanks at each end, which adds 32/3 to the true 22.
  expect tab.is_visible("Shade + Snails: +33")

  // With the pair left out, the fit gives Current 16 + 22/3, and two thirds of that come off.
  tab.click("Subtract my theory")
  expect tab.texts(css(".closeup h3")) == ["Shade + Snails"]
  expect tab.is_visible("Shade + Snails: +17")
}

test "a tile lies under one treatment and beside the other, and corals match their averages" {
  tab = open_notebook()
  tab.click("In pairs")
  expect style_number(tab, ".tile:not(.untested)", "--column") == 1.0
  expect style_number(tab, ".tile:not(.untested)", "--row") == 3.0
  expect style_number(tab, ".corner:last-child .coral", "--life") == (47.0 - 14.0) / 64.0
}

test "the pair with the largest bonus is shown first, even if another is less than a point behind" {
  var rng = random.new(77)
  tab = open_game(game_of(World(77), List.filled_by(2, _ => scattered(edit rng))))
  tab.click("Notebook")
  tab.click("In pairs")
  expect tab.texts(css(".tile")).filter_map(bonus => bonus.to_int()).max() == 18
  expect tab.texts(css(".tile[aria-pressed=true]")) == ["+18"]
}
