import test_tabs { BrowserTab, css, wait }
import ../player { name_all, open_game, open_notebook }
import ../rules/examples { calm_world, game_of, three_plans }

with test_tabs

fn open_full_notebook() -> BrowserTab {
  tab = open_game(game_of(calm_world(), three_plans()))
  tab.click("Notebook")
  tab
}

test "the true theory shows the true effects, and puts the dots on the line" {
  tab = open_full_notebook()
  name_all(tab)
  expect tab.texts(css(".estimates li"))
    == ["Current +16", "Plankton −12", "Chill +10", "Shade + Snails +22", "Middle shelf +10"]
  expect tab.texts(css(".miss.close b")) == ["0.0"]
  expect tab.is_visible("It fits. What's left over looks like natural variation.")

  // In season 1, tank A1 has Shade and Snails, so its color is 47.
  dot = css(".predictions circle:first-of-type")
  expect tab.attribute(dot, "cx") == "47.0" and tab.attribute(dot, "cy") == "53"
}

test "a verdict that the results contradict is marked" {
  tab = open_full_notebook()
  name_all(tab)
  tab.type("Verdict on Plankton", "Helps alone")
  tab.type("Verdict on Minerals", "Harms")
  expect tab.texts(css(".doubtful")) == ["Plankton −12", "Minerals 0"]
  expect tab.is_visible("The results don't back up the verdicts in yellow.")
}

test "a theory that lacks the pair leaves something unexplained" {
  tab = open_full_notebook()
  name_all(tab)
  tab.type("Verdict on Shade", "Does nothing")
  expect tab.is_visible("A pair counts only when exactly two treatments need a partner.")
  tab.type("Verdict on Snails", "Does nothing")
  expect tab.has_text(css(".advice"), "Something may still be unexplained.")
  expect tab.count(css(".miss.close")) == 0
}

test "tangled causes get no size" {
  tab = open_notebook()
  name_all(tab)
  expect tab.texts(css(".doubtful")) == ["Current can't tell", "Middle shelf can't tell"]
}

test "subtracting the true theory leaves no differences, and changes no result" {
  tab = open_full_notebook()
  name_all(tab)
  before = tab.texts(css(".difference b"))
  tab.click("Subtract my theory")
  expect tab.texts(css(".difference b")).join(" ") == "0 0 0 0 0 0 0 0 0 0"
  expect tab.texts(css(".heading text")) == ["−20", "−10", "0", "10", "20"]
  tab.click("Subtract my theory")
  expect tab.texts(css(".difference b")) == before
}

test "a partial theory's dots show its predictions and its leftovers" {
  tab = open_notebook()
  tab.type("Verdict on Current", "Helps alone")

  // The tanks without Current average 27.5. A1 is one of them.
  expect tab.attribute(css(".predictions circle:first-of-type"), "cx") == "27.5"
  tab.click("Subtract my theory")

  // The top shelf averages 30.5, so its leftover is 3, on an axis from −20 to 20.
  expect tab.attribute(css("#strip-top .having .mean"), "x1") == "57.5%"
}

test "the keyboard's focus brings up the tip for Subtract my theory" {
  tab = open_notebook()
  tab.press_in("One by one", "tab")
  expect tab.is_focused("Subtract my theory")
  wait(1s)
  expect tab.is_visible("Take away the effects that you've named, to see what they were hiding")
}
