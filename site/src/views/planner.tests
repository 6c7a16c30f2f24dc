import random
import test_tabs { BrowserTab, css, open_tab }
import ../player {
  fill, give, mix_in, name_all, open_calm_reef, open_notebook, open_planned, open_planned_after,
  start_reef, treat_reef,
}
import ../rules/equipment { Season }
import ../rules/examples {
  Pattern, balanced, changed, draw_pattern, draw_patterns, every_tank, left_half, no_tank,
  patterned_plan, plan_of, right_half, singly,
}
import ../rules/warnings_model { model_headlines }
import ../rules/world { World }

with test_tabs

fn headlines(tab: BrowserTab) -> List<Text> { tab.texts(css(".warnings b")) }

test "the planner warns about identical treatments as soon as they are, and no longer" {
  tab = open_calm_reef()
  fill(tab, "One treatment at a time")
  expect headlines(tab) == ["No warnings."]
  give(tab, "Shade", "A2")
  give(tab, "Current", "A1")
  expect headlines(tab) == ["Shade and Current have identical assignments."]
  expect tab.is_visible("This season can't tell which of them changed the color.")
  tab.click("Tank C4")
  expect headlines(tab) == ["No warnings."]
}

test "the planner warns about a treatment that fills a shelf, or avoids one" {
  tab = open_calm_reef()
  fill(tab, "One treatment at a time")
  give(tab, "Shade", "A2 A3 A4")
  expect headlines(tab) == ["Shade and the top shelf have identical assignments."]
  give(tab, "Shade", "B1 B2 B3 B4")
  expect headlines(tab) == ["Shade and the bottom shelf are exact opposites."]
  give(tab, "Shade", "C1 C2 C3 C4")
  give(tab, "Current", "A2")
  expect headlines(tab) == ["Shade is in every tank.", "Current isn't in any tank."]
}

test "treatments that are in no tank are identical too" {
  tab = open_calm_reef()
  for index, name in ["Shade", "Current", "Snails", "Plankton"] { give(tab, name, "A{index + 1}") }
  expect headlines(tab) == ["Minerals, Chill and Moonlight have identical assignments."]
  expect tab.is_visible("They aren't in any tank, so this season won't test them.")
}

// The planner shows just these warnings, and Run asks about all of them before it runs anything.
fn expect_warnings(tab: BrowserTab, season: Season, expected: List<Text>) {
  expect headlines(tab) == if expected.is_empty() { ["No warnings."] } else { expected }
  tab.click("Run season {season + 1}")
  if not expected.is_empty() {
    count = expected.size.with_noun("warning", "warnings")
    expect tab.is_visible("Run season {season + 1} despite {count}?")
    expect tab.is_visible("{expected.join(" ")} A season can't be run again.")
    tab.click("Keep planning")
    expect tab.count(css(".score")) == 0
    tab.click("Run season {season + 1}")
    tab.click("Run it anyway")
  }

  expect tab.is_visible("Season {season + 1} is in") and tab.count(css(".score")) == 12
}

test "in every season, each of five identical groups is shown and asked about" {
  season = each(0, 1, 2)
  plan = plan_of(["xxxx", ".... xxxx", ".... .... xxxx", "x", "x", ".x", ".x"])
  expect_warnings(open_planned(season, plan), season, [
    "Shade and the top shelf have identical assignments.",
    "Current and the middle shelf have identical assignments.",
    "Snails and the bottom shelf have identical assignments.",
    "Plankton and Minerals have identical assignments.",
    "Chill and Moonlight have identical assignments.",
  ])
}

test "in every season, a sound plan is run at once, and one warning is enough to ask" {
  season = each(0, 1, 2)
  expect_warnings(open_planned(season, balanced), season, [])

  // After season 1, the earlier seasons have separated these two. They're identical all the same.
  chills_row = "...x .xx. xxx."
  expect_warnings(open_planned(season, changed(balanced, [(:moonlight, chills_row)])), season, [
    "Chill and Moonlight have identical assignments.",
  ])
}

test "in every season, the page shows and asks about what the model says" {
  set_time_limit(120s)
  season = each(0, 1, 2)
  var rng = random.stream(each(0..8), season)
  patterns = draw_patterns(edit rng)

  // Each earlier season differs in a few treatments, so it answers some warnings and not others.
  var earlier = List.filled(season, patterns)
  for edit then in earlier {
    for _ in 0..3 { then[rng.below(7)] = draw_pattern(edit rng) }
  }

  tab = open_planned_after(earlier.map(then => patterned_plan(then)), patterned_plan(patterns))
  expect_warnings(tab, season, model_headlines(patterns, earlier))
}

test "a very long list of warnings is shown in full" {
  patterns: [Pattern; 7] = [:top, :top, :top, :not_top, :not_top, :not_top, :not_top]
  expected = model_headlines(patterns, [patterns, patterns])
  expect expected.size == 18
  plan = patterned_plan(patterns)
  expect_warnings(open_planned_after([plan, plan], plan), 2, expected)
}

const answered_note = "No warnings. Earlier seasons answer what this one can't."

fn notes(tab: BrowserTab) -> List<Text> { tab.texts(css(".warnings p")) }

test "a treatment that season 1 tried can be left out of season 2 with no question" {
  tab = open_calm_reef()
  fill(tab, "One treatment at a time")
  tab.click("Run season 1")
  tab.click("Plan season 2")
  fill(tab, "One treatment at a time")
  give(tab, "Snails", "A3")
  expect notes(tab) == [answered_note] and tab.count(css(".warnings .clear")) == 1
  tab.click("Tank A3")
  expect notes(tab) == ["No warnings. Each treatment has a pattern of its own."]
  tab.click("Tank A3")
  expect_warnings(tab, 1, [])
}

test "no tank and every tank stay answered after a reload, and in a second tab" {
  plan = changed(singly, [(:snails, no_tank), (:moonlight, every_tank)])
  tabs = [open_planned_after([singly], plan), open_tab("/")]
  expect notes(tabs[0]) == [answered_note]
  tabs[0].reload()
  tab = tabs[each(0, 1)]
  expect notes(tab) == [answered_note]
  expect_warnings(tab, 1, [])
}

test "opposites that season 1 separated aren't warned of" {
  plan = changed(singly, [(:shade, "xxxx xxxx"), (:minerals, left_half), (:chill, right_half)])
  expect shown_warnings(plan, []).map(headline) == [
    "Shade and the bottom shelf are exact opposites.",
    "Minerals and Chill are exact opposites.",
  ]
  tab = open_planned_after([singly], plan)
  expect notes(tab) == [answered_note]
  expect_warnings(tab, 1, [])
}

test "Run counts and asks about only the warning that's unanswered" {
  tab = open_planned_after([], changed(singly, [(:snails, no_tank)]))
  expect_warnings(tab, 0, ["Snails isn't in any tank."])
  tab.click("Plan season 2")
  fill(tab, "Repeat last season")
  give(tab, "Moonlight", "A1 A2 A3 A4 B1 B2 B4 C1 C2 C3 C4")
  expect tab.count(css(".gear.moonlight")) == 12
  expect notes(tab) == ["Snails isn't in any tank. This season won't test it."]
  expect_warnings(tab, 1, ["Snails isn't in any tank."])
}

test "opposites that no season has separated are still warned of" {
  plan = changed(singly, [(:shade, "xxxx xxxx")])
  tab = open_planned_after([plan], plan)
  warning = "Shade and the bottom shelf are exact opposites."
  expect notes(tab) == ["{warning} If one helps, it will look as if the other harms."]
  expect_warnings(tab, 1, [warning])
}

test "no tank and every tank are exact opposites, if no season has separated the two" {
  (shade, chill) = each((left_half, right_half), (".... .x", ".... .x"))
  (now_shade, now_chill) = each((no_tank, every_tank), (every_tank, no_tank))
  past = changed(singly, [(:shade, shade), (:chill, chill)])
  tab = open_planned_after([past], changed(singly, [(:shade, now_shade), (:chill, now_chill)]))

  warning = "Shade and Chill are exact opposites."
  expect notes(tab) == ["{warning} If one helps, it will look as if the other harms."]
  expect_warnings(tab, 1, [warning])
}

test "no tank and every tank aren't called opposites in season 1, or once they've been separated" {
  plan = changed(singly, [(:shade, no_tank), (:chill, every_tank)])
  tab = open_planned_after([singly], plan)
  expect notes(tab) == [answered_note]
  expect_warnings(tab, 1, [])
  expect_warnings(open_planned_after([], plan), 0, [
    "Shade isn't in any tank.",
    "Chill is in every tank.",
  ])
}

test "no tank against every tank keeps its place among the other warnings" {
  past = changed(singly, [
    (:shade, "xxxx xxxx ...."),
    (:moonlight, ".... xxxx xxxx"),
    (:current, left_half),
    (:chill, right_half),
  ])

  plan = changed(past, [(:current, every_tank), (:chill, no_tank), (:plankton, "..x")])
  expect_warnings(open_planned_after([past], plan, world: World(2718)), 1, [
    "Snails and Plankton have identical assignments.",
    "Shade and the bottom shelf are exact opposites.",
    "Current and Chill are exact opposites.",
    "Moonlight and the top shelf are exact opposites.",
  ])
}

test "an identical season and an opposite one answer no warning, though the notebook pools them" {
  same = changed(singly, [(:shade, left_half), (:chill, left_half)])
  opposite = changed(same, [(:chill, right_half)])
  tab = open_planned_after([same, opposite], opposite, world: World(2718))
  expect headlines(tab) == ["Shade and Chill are exact opposites."]
  tab.click("Notebook")
  expect tab.is_visible("Which shelf is sunny?")
    and not tab.screen().contains("can't be told apart")
  treat_reef(tab, "")
  expect not tab.texts(css(".lessons"))[0].contains("changed in step")
}

test "a season with a treatment in every tank doesn't answer one with it in none" {
  tab = open_planned_after([changed(singly, [(:snails, every_tank)])], changed(singly, [
    (:snails, no_tank),
  ]))
  expect_warnings(tab, 1, ["Snails isn't in any tank."])
}

test "season 1 answers for season 3, but not for a new game on the same reef" {
  tab = open_planned_after([singly], changed(singly, [(:snails, no_tank)]))
  expect_warnings(tab, 1, [])
  tab.click("Plan season 3")
  fill(tab, "Repeat last season")
  expect notes(tab) == [answered_note]
  expect_warnings(tab, 2, [])

  expect tab.is_visible("Reef 1")
  start_reef(tab, "1")
  fill(tab, "One treatment at a time")
  give(tab, "Snails", "A3")
  expect_warnings(tab, 0, ["Snails isn't in any tank."])
}

test "two treatments that are left out are still identical, though season 1 tried both" {
  plan = changed(singly, [(:snails, no_tank), (:chill, no_tank), (:moonlight, every_tank)])
  tab = open_planned_after([singly], plan)
  expect_warnings(tab, 1, ["Snails and Chill have identical assignments."])
}

test "verdicts neither answer a warning nor bring one back" {
  plan = changed(singly, [(:snails, no_tank), (:moonlight, every_tank)])
  tab = open_planned_after([changed(singly, [(:snails, no_tank)])], plan)
  tab.click("Notebook")
  name_all(tab)
  tab.type("Verdict on Moonlight", each("Not sure", "Harms"))
  tab.click("Tanks")
  expect_warnings(tab, 1, ["Snails isn't in any tank."])
}

test "the web counts the pairs that overlap" {
  tab = open_calm_reef()
  fill(tab, "One treatment at a time")
  expect tab.texts(css(".web b")) == ["0 of 21 pairs"]
  for name in ["Shade", "Snails", "Chill"] { give(tab, name, "C4") }
  expect tab.texts(css(".web b")) == ["3 of 21 pairs"]
  expect tab.count(css(".web line.testable")) == 3
}

test "undo takes back a scatter or a fill in one step" {
  tab = open_calm_reef()
  expect tab.is_disabled("Undo")
  give(tab, "Chill", "A1")
  tab.click("Scatter Chill")
  expect tab.count(css(".holds")) == 6
  fill(tab, "Empty every tank")
  expect tab.count(css(".gear")) == 0
  tab.click("Undo")
  expect tab.count(css(".gear")) == 6
  tab.click("Undo")
  expect tab.count(css(".gear")) == 1 and mix_in(tab, 0) == "Chill"
}

test "undo can't erase another tab's work" {
  first = open_calm_reef()
  give(first, "Chill", "A1")
  give(open_tab("/"), "Shade", "A2")
  expect mix_in(first, 1) == "Shade" and first.is_disabled("Undo")
}

test "the web counts the pairs that earlier seasons tried" {
  tab = open_notebook()
  tab.click("Tanks")
  expect tab.texts(css(".web b")) == ["1 of 21 pairs"]
  give(tab, "Plankton", "A1")
  give(tab, "Chill", "A1")
  expect tab.texts(css(".web b")) == ["2 of 21 pairs"]
  expect tab.count(css(".web line.earlier")) == 1
}
