import test_tabs { BrowserTab, css, open_tab }
import ../player { fill, give, mix_in, open_calm_reef, open_notebook }

with test_tabs

fn headlines(tab: BrowserTab) -> List<Text> { tab.texts(css(".warnings b")) }

test "the planner warns about identical treatments as soon as they are, and no longer" {
  tab = open_calm_reef()
  fill(tab, "One treatment at a time")
  expect headlines(tab) == ["No warnings."]
  give(tab, "Shade", "A2")
  give(tab, "Current", "A1")
  expect headlines(tab) == ["Shade and Current have identical assignments."]
  expect tab.is_visible("This season can't tell which of them changed the color.")
  tab.click("Tank C4")
  expect headlines(tab) == ["No warnings."]
}

test "the planner warns about a treatment that fills a shelf, or avoids one" {
  tab = open_calm_reef()
  fill(tab, "One treatment at a time")
  give(tab, "Shade", "A2 A3 A4")
  expect headlines(tab) == ["Shade and the top shelf have identical assignments."]
  give(tab, "Shade", "B1 B2 B3 B4")
  expect headlines(tab) == ["Shade and the bottom shelf are exact opposites."]
  give(tab, "Shade", "C1 C2 C3 C4")
  give(tab, "Current", "A2")
  expect headlines(tab) == ["Shade is in every tank.", "Current isn't in any tank."]
}

test "treatments that are in no tank are identical too" {
  tab = open_calm_reef()
  for index, name in ["Shade", "Current", "Snails", "Plankton"] { give(tab, name, "A{index + 1}") }
  expect headlines(tab) == ["Minerals, Chill and Moonlight have identical assignments."]
  expect tab.is_visible("They aren't in any tank, so this season won't test them.")
}

test "the web counts the pairs that overlap" {
  tab = open_calm_reef()
  fill(tab, "One treatment at a time")
  expect tab.texts(css(".web b")) == ["0 of 21 pairs"]
  for name in ["Shade", "Snails", "Chill"] { give(tab, name, "C4") }
  expect tab.texts(css(".web b")) == ["3 of 21 pairs"]
  expect tab.count(css(".web line.testable")) == 3
}

test "undo takes back a scatter or a fill in one step" {
  tab = open_calm_reef()
  expect tab.is_disabled("Undo")
  give(tab, "Chill", "A1")
  tab.click("Scatter Chill")
  expect tab.count(css(".holds")) == 6
  fill(tab, "Empty every tank")
  expect tab.count(css(".gear")) == 0
  tab.click("Undo")
  expect tab.count(css(".gear")) == 6
  tab.click("Undo")
  expect tab.count(css(".gear")) == 1 and mix_in(tab, 0) == "Chill"
}

test "undo can't erase another tab's work" {
  first = open_calm_reef()
  give(first, "Chill", "A1")
  give(open_tab("/"), "Shade", "A2")
  expect mix_in(first, 1) == "Shade" and first.is_disabled("Undo")
}

test "the web counts the pairs that earlier seasons tried" {
  tab = open_notebook()
  tab.click("Tanks")
  expect tab.texts(css(".web b")) == ["1 of 21 pairs"]
  give(tab, "Plankton", "A1")
  give(tab, "Chill", "A1")
  expect tab.texts(css(".web b")) == ["2 of 21 pairs"]
  expect tab.count(css(".web line.earlier")) == 1
}
