import random
import test_tabs { BrowserTab, css }
import ../player { name_all, open_game, open_notebook, say, style_number }
import ../rules/examples { calm_world, game_of, plan_of }
import ../rules/plan { one_at_a_time, overlapping, scattered }
import ../rules/world { World }

with test_tabs

test "the pair with the largest bonus is shown first, with its four averages" {
  tab = open_notebook()
  tab.click("In pairs")
  expect tab.texts(css(".closeup h3")) == ["Shade + Snails"]
  expect tab.texts(css(".corner b")) == ["36", "25", "25", "47"]
  expect tab.texts(css(".corner small:last-child")) == ["9 tanks", "1 tank", "1 tank", "1 tank"]
  expect tab.texts(css(".closeup .hint"))
    == ["If their effects just added up, both would give about 14. That makes their bonus +33."]
  expect tab.texts(css(".tile:not(.untested)")) == ["+33"]
}

test "a pair that never shared a tank has no bonus" {
  tab = open_notebook()
  tab.click("In pairs")
  tab.click("Plankton + Chill: untested")
  expect tab.texts(css(".corner small:first-child"))
    == ["Neither", "Plankton only", "Chill only", "Both"]
  expect tab.texts(css(".corner b")) == ["38", "13", "35", "?"]
  expect tab.has_text(css(".closeup"), "you need at least one tank of each")
}

test "naming a pair replaces the one before" {
  tab = open_notebook()
  tab.type("Verdict on Chill", "Needs a partner")
  tab.click("In pairs")
  tab.click("Name these as the pair")
  expect tab.is_disabled("This is your pair")
  tab.click("One by one")
  expect ["Shade", "Snails", "Chill"].map(name => tab.value("Verdict on {name}"))
    == ["partner", "partner", ""]
}

test "subtracting the theory evens out Current, and leaves the named pair's bonus" {
  // Current is in one tank with both of the pair, and in one with neither.
  plan = plan_of(["xx.. xx.. xx..", "x..x .... ....", "x.x. x.x. x.x."])
  tab = open_game(game_of(calm_world(), [plan]))
  tab.click("Notebook")
  name_all(tab)
  tab.click("In pairs")

  // Current's 16 is shared among three tanks at each end, which adds 32/3 to the true 22.
  expect tab.is_visible("Shade + Snails: +33")

  tab.click("Subtract my theory")
  expect tab.texts(css(".closeup h3")) == ["Shade + Snails"]
  expect tab.is_visible("Shade + Snails: +22")
  expect tab.texts(css(".corner b")) == ["25", "25", "25", "47"]
  expect tab.texts(css(".closeup .hint"))
    == ["If their effects just added up, both would give about 25. That makes their bonus +22."]
  expect tab.has_text(
    css(".notebook section > .hint"),
    "With few results, a false pair can still lead.",
  )
}

const masked_words = "So far, this pair's bonus can't be told apart from the effects that you've named. Those could explain the same tanks."

test "a pair that a named effect could stand in for has no figures, and the close-up says why" {
  // Current is in just the tanks that have both of the pair.
  tab = open_game(game_of(calm_world(), [
    plan_of(["xx.. xx.. xx..", "x... x... x...", "x.x. x.x. x.x."]),
  ]))
  tab.click("Notebook")
  name_all(tab)
  tab.click("In pairs")
  expect tab.is_visible("Shade + Snails: +38")

  tab.click("Subtract my theory")
  expect tab.texts("Shade + Snails: can't tell") == ["?"]
  expect tab.texts(css(".corner b")) == ["?", "?", "?", "?"]
  expect tab.texts(css(".corner small:last-child")) == List.filled(4, "3 tanks")
  expect tab.texts(css(".closeup .hint")) == [masked_words]

  // Current was never without Shade, and Plankton is in no tank.
  tab.click("Shade + Current: untested")
  expect tab.has_text(css(".closeup .hint"), "{masked_words} To test a pair, you need")
  tab.click("Shade + Plankton: untested")
  expect tab.texts(css(".closeup .hint"))
    == ["To test a pair, you need at least one tank of each of these four kinds."]
}

test "effects that can't be told from each other still come off, and leave the pair's bonus" {
  // Current fills the sunny shelf.
  tab = open_notebook()
  name_all(tab)
  tab.click("In pairs")
  tab.click("Subtract my theory")
  expect tab.is_visible("Shade + Snails: +22")
  expect tab.texts(css(".corner b")) == ["25", "25", "25", "47"]
}

test "a tile lies under one treatment and beside the other, and corals match their averages" {
  tab = open_notebook()
  tab.click("In pairs")
  expect style_number(tab, ".tile:not(.untested)", "--column") == 1.0
  expect style_number(tab, ".tile:not(.untested)", "--row") == 3.0
  expect style_number(tab, ".corner:last-child .coral", "--life") == (47.0 - 14.0) / 64.0
}

test "the pair with the largest bonus is shown first, even if another is less than a point behind" {
  var rng = random.new(77)
  tab = open_game(game_of(World(77), List.filled_by(2, _ => scattered(edit rng))))
  tab.click("Notebook")
  tab.click("In pairs")
  expect tab.texts(css(".tile")).filter_map(bonus => bonus.to_int()).max() == 18
  expect tab.texts(css(".tile[aria-pressed=true]")) == ["+18"]
}

// Opens reef 74 after Overlapping's first plans, with the true helpers, harmer and shelf named.
fn open_reef_74(seasons: Int) -> BrowserTab {
  tab = open_game(game_of(World(74), List.filled_by(seasons, season => overlapping(season))))
  tab.click("Notebook")
  say(tab, "Current Chill", "Helps alone")
  tab.type("Verdict on Plankton", "Harms")
  tab.type("Sunny shelf", "Bottom shelf")
  tab
}

test "with every verdict right, the pair's subtracted tile has its bonus, named or not" {
  tab = open_reef_74(1)
  say(tab, "Snails Minerals", "Needs a partner")
  say(tab, "Shade Moonlight", "Does nothing")
  tab.click("In pairs")
  expect tab.is_visible("Snails + Minerals: +45")

  tab.click("Subtract my theory")
  expect tab.is_visible("Snails + Minerals: +25")
  expect tab.has_text(css(".closeup .hint"), "That makes their bonus +25.")
  expect tab.is_visible("Shade + Plankton: +27") and tab.is_visible("Shade + Chill: +17")
  expect tab.texts("Plankton + Chill: can't tell") == ["?"]
  expect tab.texts(css(".estimates li"))
    == ["Current +13", "Plankton −11", "Chill +7", "Snails + Minerals +25", "Bottom shelf +10"]

  named = tab.texts(css(".tile"))
  tab.click("One by one")
  say(tab, "Snails Minerals", "Not sure")
  tab.click("In pairs")
  expect named.size == 21 and tab.texts(css(".tile")) == named
}

test "subtracting the clear effects puts the true pair in the lead" {
  tab = open_reef_74(2)
  tab.click("In pairs")
  tab.click("Subtract my theory")
  expect tab.is_visible("Snails + Minerals: +22") and tab.is_visible("Current + Moonlight: +7")
  expect tab.texts(css(".closeup h3")) == ["Snails + Minerals"]

  bonuses = tab.texts(css(".tile")).filter_map(text => text.replace("−", "-").to_int()).sorted()
  expect bonuses.size == 21 and bonuses[19..] == [7, 22]
}

fn open_with_three_partners() -> BrowserTab {
  tab = open_game(game_of(World(2718), [overlapping(0), overlapping(1)]))
  tab.click("Notebook")
  say(tab, "Plankton Moonlight", "Helps alone")
  say(tab, "Snails", "Harms")
  tab.type("Sunny shelf", "Bottom shelf")
  say(tab, "Shade Minerals Chill", "Needs a partner")
  tab.click("In pairs")
  tab
}

test "three partners make no pair, so the close-up follows the leading tile" {
  tab = open_with_three_partners()
  expect tab.texts(css(".tally .over")) == ["Needs a partner 3 of 2"]
  expect tab.texts(css(".miss b")) == ["11.9"]
  expect tab.texts(css(".estimates li"))
    == ["Snails −15", "Plankton +8", "Moonlight +12", "Bottom shelf +9"]
  expect tab.texts(css(".closeup h3")) == ["Shade + Minerals"]
  expect tab.is_visible("Shade + Minerals: +27") and tab.is_visible("Minerals + Chill: +10")

  tab.click("Subtract my theory")
  expect tab.is_visible("Snails + Minerals: +25") and tab.is_visible("Minerals + Chill: +25")
  expect tab.texts(css(".closeup h3")) == ["Snails + Minerals"]
}

test "the close-up stays on a tile that was pressed, and its figures follow the switch" {
  tab = open_with_three_partners()
  tab.click("Subtract my theory")
  tab.click("Shade + Current: −13")
  expect tab.has_text(css(".closeup"), "both would give about 47. That makes their bonus −13.")
  tab.click("Subtract my theory")
  expect tab.texts(css(".closeup h3")) == ["Shade + Current"]
  expect tab.has_text(css(".closeup"), "both would give about 51. That makes their bonus −16.")
}

test "any bonus leads a tile that has none, and if none has one the first pair is shown" {
  // Chill and Moonlight share only C1, and apart they're on the sunny shelf.
  (plan, tile) = each(
    (plan_of(["", "", "", "", "", ".... x... x", ".... .x.. x"]), "Chill + Moonlight: −18"),
    (one_at_a_time(), "Shade + Current: untested"),
  )

  tab = open_game(game_of(calm_world(), [plan]))
  for press in ["Notebook", "In pairs"] { tab.click(press) }
  expect tab.attribute(css(".tile[aria-pressed=true]"), "aria-label") == tile
}
