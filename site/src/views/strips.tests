import test_tabs { css }
import ../player { fill, open_calm_reef, open_game, open_notebook }
import ../rules/examples { calm_world, game_of, plan_of }

with test_tabs

test "the notebook is empty until a season has been run" {
  tab = open_calm_reef()
  tab.click("Notebook")
  expect tab.is_visible("Nothing to study yet")
  tab.click("Plan season 1")
  expect tab.is_visible("Run season 1")
}

test "each difference is the average with, less the average without" {
  tab = open_notebook()
  expect tab.texts(css(".difference b")) == ["+1", "+24", "+1", "−24", "0", "−7", "+24", "−16"]
  expect tab.texts(css("#strip-current .difference")) == ["+24 ± 10"]
  expect tab.texts(css("#strip-minerals .difference")) == ["Never tried"]
  expect tab.has_text(css(".notebook section > .hint"), "The ± is two standard errors")
}

test "the dots and bars stand at their colors" {
  tab = open_notebook()
  expect tab.count(css("#strip-shade .having circle")) == 2
  expect tab.count(css("#strip-shade .lacking circle")) == 10
  expect tab.attribute(css("#strip-plankton .having circle"), "cx") == "13.0%"
  expect tab.attribute(css("#strip-current .having .mean"), "x1") == "51.0%"
  expect tab.attribute(css("#strip-current .lacking .mean"), "x1") == "27.5%"
}

test "a treatment that's everywhere has no difference, and a large leftover widens the axis" {
  // With no theory, A1's 63 is about 31 above the average.
  tab = open_game(game_of(calm_world(), [plan_of(["x", "x", "x", "", "xxxx xxxx xxxx"])]))
  tab.click("Notebook")
  expect tab.texts(css("#strip-minerals .difference")) == ["In every tank"]
  tab.click("Subtract my theory")
  expect tab.texts(css(".heading text")) == ["−40", "−20", "0", "20", "40"]
}

test "a treatment that has only ever filled one shelf is marked as tangled" {
  expect open_notebook().texts(css(".tangle")) == [
    "So far, this can't be told apart from the middle shelf.",
    "So far, this can't be told apart from Current.",
  ]
}

test "the notebook pools the seasons, and the rack's summary doesn't" {
  tab = open_notebook()
  tab.click("Tanks")
  fill(tab, "One treatment at a time")
  tab.click("Run season 2")
  tab.click("Current")
  expect tab.is_visible("With it: 1 tank, averaging 41. Without it: 11 tanks, averaging 28.")
  tab.click("Study the results")
  expect tab.attribute(css("#strip-current .plot"), "aria-label")
    == "With it: 5 tanks, averaging 49. Without it: 19 tanks, averaging 28."
}

test "verdicts are tallied, kept, and can be taken back" {
  tab = open_notebook()
  tab.type("Verdict on Plankton", "Harms")
  tab.type("Verdict on Shade", "Harms")
  tab.type("Sunny shelf", "Top shelf")
  expect tab.texts(css(".tally .over")) == ["Harms 2 of 1"]
  tab.type("Verdict on Shade", "Not sure")
  tab.reload()
  tab.click("Notebook")
  expect tab.texts(css(".tally .full")) == ["Harms 1 of 1"]
  expect tab.value("Sunny shelf") == "top"
}

test "the sunny shelf is picked beside its question, and in no shelf's row" {
  tab = open_notebook()
  expect tab.count(css(".strip.shelf")) == 3 and tab.count(css(".strip.shelf select")) == 0
  expect tab.texts(css("#strip-sunny .name")) == ["Which shelf is sunny?"]
  expect tab.attribute(css("#strip-sunny select"), "aria-label") == "Sunny shelf"
}
