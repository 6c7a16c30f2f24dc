import test_tabs { css }
import ../player { fill, open_ending, open_game, treat_reef }
import ../rules/examples { finished_game, game_of, true_theory }
import ../rules/plan { one_at_a_time, overlapping }
import ../rules/world { World }

with test_tabs

test "the heading judges the design, and then the player's luck" {
  (reef, seasons, heading, solved) = each(
    (6, 1, "A sound design", 80),
    (15, 1, "A shaky design, and good luck", 54),
    (15, 2, "A sound design", 100),
    (54, 1, "A sound design, and bad luck", 97),
  )

  tab = open_ending(reef, List.filled_by(seasons, season => overlapping(season)))
  expect tab.texts(css(".labs h2")) == [heading]
  expect tab.has_text(
    css(".labs hgroup"),
    "reef {reef}, each with its own luck, and {solved} solved",
  )
}

test "three seasons of one treatment at a time are a shaky design" {
  tab = open_game(game_of(World(2718), List.filled(3, one_at_a_time())))
  treat_reef(tab, "Snails")
  expect tab.texts(css(".labs h2")) == ["A shaky design"]
}

test "the player is told of the answers that their results held" {
  tab = open_game(game_of(World(2718), [one_at_a_time()]))
  fill(tab, "Scatter all seven")
  tab.click("Reef")
  tab.type("Verdict on Moonlight", "Helps alone")
  tab.type("Verdict on Snails", "Helps alone")
  treat_reef(tab, "")
  expect tab.has_text(css(".own"), "get nothing wrong, but don't settle everything.")
  expect tab.texts(css(".own .grade")).join(" ") == "Open Open Right Right Open Open Right Right"
  expect tab.texts(css(".overlooked")) == [
    "Your results held the answers for Snails, Plankton and the sunny shelf, which you got wrong or left open.",
  ]
}

test "a player who missed one answer is told of one, and one who missed none isn't told" {
  sunny = each(none, some(World(6).sunny))
  said = Theory { ..true_theory(World(6)), sunny }
  tab = open_game(finished_game(World(6), [overlapping(0)], theory: said))
  tab.click("Reef")
  expect tab.has_text(css(".own"), "your results solve the reef.")
  if sunny is none {
    expect tab.has_text(css(".overlooked"), "held the answer for the sunny shelf, which")
  } else {
    expect tab.count(css(".overlooked")) == 0
  }
}

test "misleading results are shown as they point, and not as the truth is" {
  tab = open_ending(54, [overlapping(0)])
  expect tab.has_text(css(".own"), "your results are misleading.")
  expect tab.texts(css(".own li:has(.wrong)"))
    == ["Snails Needs a partner Wrong", "Chill Helps alone Wrong"]
}
