import json
import test_tabs { BrowserTab, css, open_tab, wait }
import ../player {
  fill, open_ending, open_game, open_save, run_first_season, start_reef, store_save, stored_save,
  treat_reef, wait_for_labs,
}
import ../rules/examples { finished_game, game_of, true_theory }
import ../rules/plan { one_at_a_time, overlapping }
import ../rules/world { World }

with test_tabs

test "the heading judges the design, and then the player's luck" {
  (reef, seasons, heading, solved) = each(
    (6, 1, "A sound design", 80),
    (15, 1, "A shaky design, and good luck", 54),
    (15, 2, "A sound design", 100),
    (54, 1, "A sound design, and bad luck", 97),
  )

  tab = open_ending(reef, List.filled_by(seasons, season => overlapping(season)))
  expect tab.texts(css(".labs h2")) == [heading]
  expect tab.has_text(
    css(".labs hgroup"),
    "reef {reef}, each with its own luck, and {solved} solved",
  )
}

test "three seasons of one treatment at a time are a shaky design" {
  tab = open_game(game_of(World(2718), List.filled(3, one_at_a_time())))
  treat_reef(tab, "Snails")
  wait_for_labs(tab)
  expect tab.texts(css(".labs h2")) == ["A shaky design"]
}

test "the player is told of the answers that their results held" {
  tab = open_game(game_of(World(2718), [one_at_a_time()]))
  fill(tab, "Scatter all seven")
  tab.click("Reef")
  tab.type("Verdict on Moonlight", "Helps alone")
  tab.type("Verdict on Snails", "Helps alone")
  treat_reef(tab, "")
  wait_for_labs(tab)
  expect tab.has_text(css(".own"), "get nothing wrong, but don't settle everything.")
  expect tab.texts(css(".own .grade")).join(" ") == "Open Open Right Right Open Open Right Right"
  expect tab.texts(css(".overlooked")) == [
    "Your results held the answers for Snails, Plankton and the sunny shelf, which you got wrong or left open.",
  ]
}

test "a player who missed one answer is told of one, and one who missed none isn't told" {
  sunny = each(none, some(World(6).sunny))
  said = Theory { ..true_theory(World(6)), sunny }
  tab = open_ending(6, [overlapping(0)], said: said)
  expect tab.has_text(css(".own"), "your results solve the reef.")
  if sunny is none {
    expect tab.has_text(css(".overlooked"), "held the answer for the sunny shelf, which")
  } else {
    expect tab.count(css(".overlooked")) == 0
  }
}

test "misleading results are shown as they point, and not as the truth is" {
  tab = open_ending(54, [overlapping(0)])
  expect tab.has_text(css(".own"), "your results are misleading.")
  expect tab.texts(css(".own li:has(.wrong)"))
    == ["Snails Needs a partner Wrong", "Chill Helps alone Wrong"]
}

// The save is read before the yes, since the labs set to work as soon as the ending opens.
test "once the labs have shown, the save differs only by the verdicts and recipe handed in" {
  tab = open_game(Game(World(2718)))
  _ = run_first_season(tab)
  before = stored_save(tab)
  treat_reef(tab, "")
  wait_for_labs(tab)

  no_verdicts = `"theory":{"roles":[null,null,null,null,null,null,null]}`
  empty_boat = `"recipe":{"given":[false,false,false,false,false,false,false]}`
  report = `,"report":{` + no_verdicts + "," + empty_boat + "}"
  after = stored_save(tab) else panic("the game was saved")
  expect after.contains(report) and after.replace(report, "") == before
  expect after.ends_with(empty_boat + "}")
}

fn mentions_labs(tab: BrowserTab) -> Bool { tab.screen().contains("labs") }

test "two tabs show the same labs, also after a reload, and a new reef takes them from both" {
  set_time_limit(120s)
  first = open_ending(2718, List.filled(3, one_at_a_time()))
  (shown, saved) = (first.texts(css(".labs")), stored_save(first))
  second = open_tab("/")
  first.reload()
  for tab in [first, second] {
    tab.click("Reef")
    wait_for_labs(tab)
    expect tab.texts(css(".labs")) == shown and mentions_labs(tab)
  }

  expect stored_save(first) == saved
  start_reef(second, "2718")
  always(
    () => not mentions_labs(first) and not mentions_labs(second),
    () => {
      fill(second, "One treatment at a time")
      for press in ["Run season 1", "Notebook", "Reef", "Treat the reef"] { second.click(press) }
      wait(1s)
    },
  )

  second.click("Yes, treat it")
  for tab in [first, second] { wait_for_labs(tab) }
  expect first.texts(css(".labs")) == second.texts(css(".labs"))
}

test "labs that are still at work when a new reef starts never show" {
  tab = open_game(finished_game(World(6), [overlapping(0)]))
  tab.click("Reef")
  expect tab.is_visible("A hundred labs are repeating your seasons…")
  start_reef(open_tab("/"), "6")
  always(() => not mentions_labs(tab), () => wait(1s))
}

// That's what a tab sees if it was asleep while another played a whole game.
test "when one ending takes the place of another, the old labs go at once" {
  tab = open_ending(6, [overlapping(0)])
  next = json.encode(finished_game(World(15), [overlapping(0)]))
  always(
    () => not (tab.is_visible("Reef 15") and tab.is_visible("A sound design")),
    () => {
      store_save(tab, "\{\"game\":{next}}")
      wait(1s)
    },
  )

  expect tab.texts(css(".labs h2")) == ["A shaky design, and good luck"]
}

test "the labs run even if the network has gone" {
  tab = open_game(game_of(World(6), [overlapping(0)]))
  tab.set_network(:offline)
  treat_reef(tab, "")
  wait_for_labs(tab)
  expect tab.texts(css(".labs h2")) == ["A sound design"]
}

// The page wrote this before it had any labs. Its player named only Plankton.
const earlier_save: [u8] = embed "../rules/sample_save.json"

test "a game that was finished before there were labs gets the same ones as a game played today" {
  tab = open_save(earlier_save.utf8_lossy())
  tab.click("Reef")
  wait_for_labs(tab)
  shown = tab.texts(css(".labs"))

  start_reef(tab, "314")
  fill(tab, "One treatment at a time")
  for press in ["Run season 1", "Reef"] { tab.click(press) }
  tab.type("Verdict on Plankton", "Helps alone")
  treat_reef(tab, "")
  wait_for_labs(tab)
  expect tab.texts(css(".labs")) == shown
}
