import test_tabs { css }
import ../player { open_game, open_notebook }
import ../rules/examples { calm_world, game_of, three_plans }

with test_tabs

test "the pair with the largest bonus is shown first, with its four averages" {
  tab = open_notebook()
  tab.click("In pairs")
  expect tab.texts(css(".closeup h3")) == ["Shade + Snails"]
  expect tab.texts(css(".corner b")) == ["36", "25", "25", "47"]
  expect tab.texts(css(".corner small:last-child")) == ["9 tanks", "1 tank", "1 tank", "1 tank"]
  expect tab.texts(css(".closeup .hint"))
    == ["If their effects just added up, both would give about 14. That makes their bonus +33."]
  expect tab.texts(css(".tile:not(.untested)")) == ["+33"]
}

test "a pair that never shared a tank has no bonus" {
  tab = open_notebook()
  tab.click("In pairs")
  tab.click("Plankton + Chill: untested")
  expect tab.texts(css(".corner small:first-child"))
    == ["Neither", "Plankton only", "Chill only", "Both"]
  expect tab.texts(css(".corner b")) == ["38", "13", "35", "?"]
  expect tab.has_text(css(".closeup"), "you need at least one tank of each")
}

test "naming a pair replaces the one before" {
  tab = open_notebook()
  tab.type("Verdict on Chill", "Needs a partner")
  tab.click("In pairs")
  tab.click("Name these as the pair")
  expect tab.is_disabled("This is your pair")
  tab.click("One by one")
  expect ["Shade", "Snails", "Chill"].map(name => tab.value("Verdict on {name}"))
    == ["partner", "partner", ""]
}

test "the named pair stays in view, though subtracting it takes away its lead" {
  tab = open_game(game_of(calm_world(), three_plans()))
  tab.click("Notebook")
  tab.click("In pairs")
  tab.click("Subtract my theory")
  tab.click("Name these as the pair")
  expect tab.texts(css(".closeup h3")) == ["Shade + Snails"]
}
