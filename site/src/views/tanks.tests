import test_tabs { BrowserTab, becomes_true, css, open_tab }
import ../player { fill, give, mix_in, open_calm_reef, open_game, scores, style_number }
import ../rules/game { Game }
import ../rules/world { World }

with test_tabs

test "a press adds the held treatment to a tank, and another removes it" {
  tab = open_calm_reef()
  give(tab, "Snails", "A1 B2 C4")
  give(tab, "Shade", "B2 A1 A1")
  expect [mix_in(tab, 0), mix_in(tab, 1), mix_in(tab, 5)]
    == ["Snails", "untreated", "Shade, Snails"]
  expect tab.texts(css(".tray small"))[..3] == ["1 of 12 tanks", "0 of 12 tanks", "3 of 12 tanks"]
  expect tab.texts(css(".holds b")) == ["B2"]
  expect tab.count(css("#tank-5 .gear")) == 2 and tab.count(css("#tank-5 .gear.snails")) == 1
}

test "a half-made plan is still there after a reload, and in another tab" {
  tab = open_tab("/")
  give(tab, "Chill", "C1")
  tab.reload()
  expect mix_in(tab, 8) == "Chill"
  expect mix_in(open_tab("/"), 8) == "Chill"
}

// The tanks' labels, in the order in which they stand on the screen.
fn standing_order(tab: BrowserTab) -> Text {
  places = List.filled_by(12, tank => {
    box = tab.bounding_box(css("#tank-{tank}"))
    (box.y, box.x, tab.texts(css("#tank-{tank} b"))[0])
  })

  places.sorted().map(place => place.2).join(" ")
}

test "a season gives each tank its color, and then its plan can't be changed" {
  tab = open_calm_reef()
  fill(tab, "One treatment at a time")
  give(tab, "Shade", "C1")
  give(tab, "Snails", "C1")
  expect scores(tab) == [] and tab.count(css(".tank button")) == 12
  tab.click("Run season 1")
  expect scores(tab).join(" ") == "25 41 25 13 35 45 35 35 47 25 25 25"
  expect tab.count(css(".tank button")) == 0

  // A score of 41 is 27 of the 64 steps from white to vivid.
  expect style_number(tab, "#tank-1 .coral", "--life") == 27.0 / 64.0
}

test "rearranging moves the tanks, and they keep their results" {
  tab = open_calm_reef()
  fill(tab, "One treatment at a time")
  give(tab, "Plankton", "B4")
  tab.click("Run season 1")
  before = scores(tab)

  tab.click("By color")
  expect becomes_true(2s, () => standing_order(tab) == "B2 A2 B1 B3 A1 A3 C1 C2 C3 C4 B4 A4")
  expect not tab.is_visible("Top shelf")
  tab.click("By Plankton")
  expect becomes_true(2s, () => standing_order(tab) == "B4 A4 B2 A2 B1 B3 A1 A3 C1 C2 C3 C4")
  expect scores(tab) == before
  tab.click("By shelf")
  expect tab.is_visible("Top shelf")
}

test "results outlast a reload and later seasons, though a repeat has its own luck" {
  tab = open_game(Game(World(42)))
  fill(tab, "One treatment at a time")
  tab.click("Run season 1")
  first = scores(tab)
  tab.reload()
  expect tab.is_disabled("Season 3") and tab.count(css(".gear")) == 0

  fill(tab, "Repeat last season")
  tab.click("Run season 2")
  expect scores(tab).size == 12 and scores(tab) != first and mix_in(tab, 2) == "Snails"
  tab.click("Season 1")
  expect scores(tab) == first
}

test "a plan with a warning is run only if the player insists" {
  tab = open_calm_reef()
  give(tab, "Shade", "A1 A2 A3 A4")
  tab.click("Run season 1")
  expect tab.is_visible("Run season 1 despite 2 warnings?")
  expect tab.has_text(css("dialog"), "Shade and the top shelf have identical assignments. Current,")
  tab.click("Keep planning")
  expect scores(tab) == []
  tab.click("Run season 1")
  tab.click("Run it anyway")
  expect scores(tab).size == 12
}

test "the planner says when an earlier season separated two treatments" {
  tab = open_calm_reef()
  fill(tab, "One treatment at a time")
  tab.click("Run season 1")
  tab.click("Plan season 2")
  expect tab.is_disabled("Undo")
  fill(tab, "Reverse last season")
  expect mix_in(tab, 0) == "Current, Snails, Plankton, Minerals, Chill, Moonlight"
  give(tab, "Shade", "A2")
  give(tab, "Current", "A1")
  expect tab.has_text(css(".warnings"), "An earlier season did separate them.")
}

test "a double click on Run uses one season, and stays to watch it" {
  tab = open_calm_reef()
  fill(tab, "One treatment at a time")
  tab.double_click("Run season 1")
  expect tab.is_visible("Season 1 is in") and tab.is_disabled("Season 3")
}

test "in a narrow window, the tray doesn't hide a tank that has the keyboard's focus" {
  tab = open_calm_reef()
  tab.resize(360, 640)
  tab.focus("Tank B1")
  tab.scroll_by(css("html"), 0.0, tab.bounding_box("Tank A4").y)
  tab.press("shift+tab")
  expect tab.is_focused("Tank A4")
  expect not tab.bounding_box("Tank A4").overlaps(tab.bounding_box(css(".tray")))
}

test "at each size where the tray sticks, the keyboard brings any control out from under it" {
  set_time_limit(120s)
  (width, height) = each((360, 400), (683, 384), (1000, 400))
  tab = open_calm_reef()
  tab.resize(width, height)
  for control in ["Season 1", "Scatter Shade", "Fill", "Tank A1", "Tank B4", "Tank C3"] {
    tab.press_in(control, "tab")
    tab.scroll_by(css("html"), 0.0, tab.bounding_box(control).y)
    tab.press("shift+tab")
    expect tab.is_focused(control)
    expect not tab.bounding_box(control).overlaps(tab.bounding_box(css(".tray")))
  }
}
