import test_tabs { css }
import ../player { fill, name_all, open_calm_reef, open_notebook, treat_reef }

with test_tabs

test "the answers give each true effect, and mark the player's verdicts" {
  tab = open_notebook()
  name_all(tab)
  tab.type("Verdict on Chill", "Does nothing")
  tab.type("Verdict on Minerals", "Not sure")
  treat_reef(tab, "Current")
  expect tab.is_visible("You got 6 of 8 verdicts right")
  expect tab.texts(css(".truth")) == [
    "Needs a partner +22 with Snails",
    "Helps alone +16",
    "Needs a partner +22 with Shade",
    "Harms −12",
    "Does nothing 0",
    "Helps alone +10",
    "Does nothing 0",
    "Middle shelf +10",
  ]
  expect tab.texts(css(".guess:not(.right)")) == ["Left open", "You said: Does nothing"]
  expect tab.texts(css(".lessons li")) == [
    "Shade and Snails shared 1 tank and were tried apart too, so their teamwork could show.",
    "You never compared tanks with and without Minerals and Moonlight.",
    "Current and the middle shelf changed in step in every season, so no result could tell them apart.",
    "The sunny shelf made Current look 10 points better than it is. Spreading a treatment evenly over the shelves cancels that out.",
  ]
}

test "someone who changed one thing at a time is told why they missed the pair" {
  tab = open_calm_reef()
  for season in 1..=3 {
    tab.click("Season {season}")
    fill(tab, "One treatment at a time")
    tab.click("Run season {season}")
  }

  tab.click("Study the results")
  tab.click("Go to the reef")
  treat_reef(tab, "Current Chill")
  expect tab.has_text(css(".lessons"), "Shade and Snails never shared a tank")
}

test "the sun shows on the rack only after the game" {
  tab = open_notebook()
  tab.click("Tanks")
  tab.click("Season 1")
  expect tab.count(css(".sunbeams")) == 0 and tab.is_visible("Middle shelf")
  treat_reef(tab, "")
  tab.click("See your tanks in the sun")
  expect tab.texts(css(".tank:has(.sunbeams) b")) == ["B1", "B2", "B3", "B4"]
  expect tab.is_visible("Middle shelf, in the sun")
}
