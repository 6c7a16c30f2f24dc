import test_tabs { css }
import ../player { fill, open_ending, open_game, treat_reef, wait_for_labs }
import ../rules/examples { game_of }
import ../rules/plan { Plan, one_at_a_time }
import ../rules/world { World }

with test_tabs

test "three seasons of one treatment at a time are counted by verdict, and by season" {
  tab = open_ending(2718, List.filled(3, one_at_a_time()))
  verdicts = tab.texts(css(".by-verdict tr"))
  expect verdicts.size == 9 and verdicts[0] == "Verdict Right Open Wrong"
  expect verdicts[3] == "Snails 97 3 0" and verdicts[5] == "Minerals 0 99 1"
  expect tab.texts(css(".by-season tr")) == [
    "Design Season 1 Season 2 Season 3",
    "Your design 0 0 0",
    "One treatment at a time 0 0 0",
    "Overlapping 90 100 100",
  ]
}

test "only the seasons that were run are compared" {
  tab = open_game(game_of(World(2718), [one_at_a_time()]))
  fill(tab, "One treatment at a time")
  treat_reef(tab, "")
  wait_for_labs(tab)
  expect tab.texts(css(".by-season tr"))
    == ["Design Season 1", "Your design 0", "One treatment at a time 0", "Overlapping 90"]
}

test "empty tanks leave each treatment open in every lab" {
  expect open_ending(2718, [Plan {}]).texts(css(".by-verdict tbody tr"))
    == Treatment.all.map(treatment => "{treatment.label} 0 100 0") + ["Sunny shelf 100 0 0"]
}

test "a second season adds to what the first one showed" {
  one = open_ending(15, [overlapping(0)])
  expect one.texts(css(".by-verdict tr")).last() == "Sunny shelf 58 1 41"
  one.close()
  two = open_ending(15, [overlapping(0), overlapping(1)])
  expect two.texts(css(".by-season tr"))[1] == "Your design 54 100"
}

test "all three of Overlapping's plans can be looked at" {
  tab = open_ending(2718, [Plan {}])
  expect not tab.is_visible(css(".plans"))
  tab.click("See Overlapping's plans")
  rows = tab.texts(css(".plans tbody tr"))
  expect rows.size == 7
  expect rows[0] == "Shade A2 A3 B2 B3 C2 C3 A1 A3 B3 B4 C1 C4 A3 A4 B2 B4 C1 C2"
  expect rows[6] == "Moonlight A2 A4 B2 B3 C1 C4 A2 A3 B2 B3 C2 C3 A1 A3 B3 B4 C1 C4"
}

test "the labs fit a phone, with no table to scroll sideways" {
  set_time_limit(120s)
  tab = open_ending(2718, List.filled(3, one_at_a_time()))
  tab.resize(360, 740)
  tab.click("See Overlapping's plans")
  expect not tab.overflows_horizontally(css("html, .labs, .figures, .picture, .labs .cards li"))
}
