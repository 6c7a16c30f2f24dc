import test_tabs { css }
import ../player { open_calm_reef, open_game, open_notebook, say, style_number, treat_reef }
import ../rules/examples { game_of }
import ../rules/plan { overlapping }
import ../rules/world { World }

with test_tabs

test "the reef can't be treated before any season" {
  tab = open_calm_reef()
  tab.click("Reef")
  expect tab.is_disabled("Treat the reef")
  expect tab.is_visible("Run at least one season in the tanks first.")
}

test "the boat holds four treatments" {
  tab = open_notebook()
  tab.click("Reef")
  for name in ["Shade", "Current", "Snails", "Plankton"] { tab.click("Load {name}") }
  expect tab.is_disabled("Load Chill") and tab.count(css(".crate")) == 4
  tab.click("Load Plankton")
  expect tab.is_visible("There's room for 1 more treatment.") and not tab.is_disabled("Load Chill")
}

test "the boat's form and the answers have the same eight cards, each in its own color" {
  tab = open_notebook()
  for press in ["Reef", "Load Chill"] { tab.click(press) }
  expect tab.texts(css(".loaded > b")) == ["Chill"]
  if each(false, true) { treat_reef(tab, "") }

  names: List<Text> = ["Shade", "Current", "Snails", "Plankton", "Minerals", "Chill", "Moonlight"]
  expect tab.texts(css(".panel > .cards b")) == names + ["Sunny shelf"]
  for name in names {
    expect tab.texts(css("li.{name.lower_ascii()} > b")) == [name]
  }

  expect tab.texts(css("li.sun > b")) == ["Sunny shelf"]
}

test "the reef gets the recipe's true effect" {
  (recipe, title, score, fish) = each(
    ("Shade Current Snails Chill", "The reef is fully restored", 73, 22),
    ("Shade Current Chill", "The reef is 54% restored", 51, 11),
    ("Snails", "The reef hasn't changed", 25, 0),
    ("Plankton", "The reef is paler than before", 13, 0),
  )

  tab = open_notebook()
  treat_reef(tab, recipe)
  expect tab.texts(css(".scene h2")) == [title]
  expect tab.is_visible("Its color went from 25 to {score}. The best recipe gives 73.")
  expect tab.count(css(".fish")) == fish
}

test "the player is told what they'd give up, and can turn back" {
  tab = open_notebook()
  tab.type("Sunny shelf", "Top shelf")
  tab.click("Reef")
  tab.click("Treat the reef")
  expect tab.has_text(
    css("dialog"),
    "The boat is empty. You still have 2 seasons to use. You've left 7 verdicts open.",
  )
  tab.click("Not yet")
  expect tab.is_visible("Reef 1 is waiting")
}

test "once the reef is treated, no season or verdict can be added" {
  tab = open_notebook()
  treat_reef(tab, "Current")
  tab.reload()
  tab.click("Tanks")
  expect tab.is_disabled("Season 2") and tab.is_visible("Season 1 is in")
  tab.click("Notebook")
  expect tab.is_disabled("Verdict on Shade") and tab.is_disabled("Sunny shelf")
}

test "the reef's corals are white until they're treated, and then take its color" {
  coral = ".depth-2 .coral:first-child"
  tab = open_notebook()
  tab.click("Reef")
  expect style_number(tab, coral, "--life") == 0.0
  treat_reef(tab, "Shade Current Chill")

  // A colony is within 4 of the reef's 51.
  life = style_number(tab, coral, "--life") else panic("the coral has no color")
  expect 47.0 <= 14.0 + 64.0 * life <= 55.0
}

test "a game that's ended early and partly right is summed up, marked and closed" {
  tab = open_game(game_of(World(2718), [overlapping(0), overlapping(1)]))
  tab.click("Reef")
  say(tab, "Shade", "Does nothing")
  say(tab, "Current Plankton", "Helps alone")
  say(tab, "Snails", "Harms")
  say(tab, "Minerals Chill", "Needs a partner")
  tab.type("Sunny shelf", "Top shelf")
  for name in ["Chill", "Current", "Minerals", "Plankton"] { tab.click("Load {name}") }
  tab.click("Treat the reef")
  expect tab.is_visible(
    "The boat has Current, Plankton, Minerals, Chill. You still have 1 season to use. You've left 1 verdict open. This ends the game, and shows the answers."
  )

  tab.click("Yes, treat it")
  expect tab.is_visible("The reef is 67% restored")
  expect tab.is_visible("Its color went from 25 to 58. The best recipe gives 74.")
  expect tab.is_visible("You got 5 of 8 verdicts right")
  expect tab.texts(css(".guess")) == [
    "Right",
    "You said: Helps alone",
    "Right",
    "Right",
    "Right",
    "Right",
    "Left open",
    "You said: Top shelf",
  ]

  for screen in ["Tanks", "Notebook"] {
    tab.click(screen)
    expect tab.is_visible("Go to the reef") and not tab.is_visible("Plan season 3")
  }
}
