import test_tabs { css }
import ../player { fill, open_ending, open_game, stored_save, treat_reef, wait_for_labs }
import ../rules/examples { game_of }
import ../rules/plan { Plan, one_at_a_time, overlapping }
import ../rules/world { World }

with test_tabs

test "the picture has every lab once, and agrees with the three counts" {
  (reef, plan, seasons, counts) = each(
    (2718, one_at_a_time(), 3, [0, 98, 2]),
    (2718, Plan {}, 1, [0, 100, 0]),
    (6, overlapping(0), 1, [80, 0, 20]),
    (15, overlapping(0), 1, [54, 1, 45]),
    (54, overlapping(0), 1, [97, 0, 3]),
  )

  tab = open_ending(reef, List.filled(seasons, plan))
  expect tab.texts(css(".counts li"))
    == ["{counts[0]} solved", "{counts[1]} unsure", "{counts[2]} misled"]
  expect tab.count(css(".picture button")) == 100
  for at, name in ["solved", "unsure", "misled"] {
    expect tab.count(css(".picture .{name}")) == counts[at]
  }
}

test "pressing a lab shows its verdicts and no more, and a plan that wasn't run doesn't count" {
  tab = open_game(game_of(World(2718), [one_at_a_time()]))
  fill(tab, "Scatter all seven")
  treat_reef(tab, "")
  saved = stored_save(tab)
  wait_for_labs(tab)
  expect tab.texts(css(".counts li")) == ["0 solved", "80 unsure", "20 misled"]

  tab.click("Lab 2: misled")
  lines = [
    "Lab 2 is misled",
    "Shade Can't tell Open",
    "Current Can't tell Open",
    "Snails Can't tell Open",
    "Plankton {World(2718).role_of(:plankton).label} Right",
    "Minerals Can't tell Open",
    "Chill Harms Wrong",
    "Moonlight Helps alone Right",
    "Sunny shelf Bottom shelf Right",
  ]

  expect tab.texts(css(".chosen")) == [lines.join(" ")]
  expect stored_save(tab) == saved
}

test "the lab that has this reef's luck says what the player's own results do" {
  tab = open_ending(54, [overlapping(0)])
  tab.click("Lab 54: misled")
  expect tab.texts(css(".chosen li")) == tab.texts(css(".own li"))
}

test "the keys choose a lab, and stop at the picture's edges" {
  tab = open_ending(2718, [Plan {}])
  tab.focus("Lab 1: unsure")
  for (key, lab) in [
    ("up", 1), ("right", 2), ("down", 12), ("left", 11), ("left", 11), ("end", 20), ("up", 10),
    ("ctrl+end", 100), ("down", 100), ("right", 100), ("home", 91),
  ] {
    tab.press(key)
    expect tab.is_focused("Lab {lab}: unsure")
    expect tab.texts(css(".chosen h3")) == ["Lab {lab} is unsure"]
  }
}

test "Tab passes the picture in one stop, which is the chosen lab" {
  tab = open_ending(2718, [Plan {}])
  tab.click("Lab 45: unsure")
  tab.press_in("Try another reef", "tab")
  expect tab.is_focused("Lab 45: unsure")
  tab.press("tab")
  expect tab.count(css(".picture :focus")) == 0
}
