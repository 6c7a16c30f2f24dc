// One tab is asked to confirm a move, and another changes the game before the first says yes.
import test_tabs { BrowserTab, open_tab }
import ./player {
  fill, give, mix_in, open_calm_reef, open_game, open_notebook, reef_title, run_first_season,
  scores, start_reef, stored_save, treat_reef,
}
import ./rules/examples { game_of, three_plans }
import ./rules/world { World }

with test_tabs

type Asked = run(season: Int) | treat

// `slow` is asked, a second tab does `meanwhile`, and then `slow` says yes. That has to leave the
// save alone, and say why. This returns the second tab.
fn say_yes_too_late(slow: BrowserTab, asked: Asked, meanwhile: fn(BrowserTab)) -> BrowserTab {
  slow.click(if asked == :treat { "Reef" } else { "Tanks" })
  slow.click(if asked is :run(season) { "Run season {season}" } else { "Treat the reef" })
  quick = open_tab("/")
  meanwhile(quick)

  before = stored_save(quick)
  slow.click(if asked == :treat { "Yes, treat it" } else { "Run it anyway" })
  expect stored_save(quick) == before
  expect slow.is_visible("Another tab has changed the game, so nothing was done.")
  quick
}

fn open_reef_314(seasons: Int) -> BrowserTab {
  open_game(game_of(World(314), three_plans()[..seasons]))
}

type Change = plan | run | verdict | shelf | load | treat | same_reef | other_reef

fn make(tab: BrowserTab, change: Change) {
  if change is :verdict | :shelf | :load { tab.click("Reef") }
  match change {
    :plan => give(tab, "Chill", "A1")
    :run => {
      fill(tab, "One treatment at a time")
      tab.click("Run season 2")
    }
    :verdict => tab.type("Verdict on Chill", "Harms")
    :shelf => tab.type("Sunny shelf", "Top shelf")
    :load => tab.click("Load Chill")
    :treat => treat_reef(tab, "Shade")
    :same_reef | :other_reef => {
      start_reef(tab, if change == :same_reef { "314" } else { "315" })
      tab.click("Run season 1")
      tab.click("Run it anyway")
    }
  }
}

test "whatever another tab does during a question, a yes changes nothing, and says why" {
  set_time_limit(120s)
  asked = each(Asked.run(2), Asked.treat)
  change = Change.all[each(0..Change.all.size)]
  _ = say_yes_too_late(open_reef_314(1), asked, tab => make(tab, change))
}

// The rest start from other stages of a game, and read back what the tabs then show.

test "a yes to running a season doesn't erase the plan that another tab has made since" {
  quick = say_yes_too_late(open_reef_314(0), :run(1), tab => fill(tab, "One treatment at a time"))
  expect quick.is_visible("Run season 1") and mix_in(quick, 0) == "Shade"
}

test "a season that another tab has just run isn't run again" {
  slow = open_calm_reef()
  quick = say_yes_too_late(slow, :run(1), tab => { _ = run_first_season(tab) })
  expect scores(slow) == scores(quick) and mix_in(slow, 0) == "Shade"
  expect slow.is_visible("Plan season 2")
}

test "a yes to running a season doesn't spend one on a reef that another tab has started" {
  slow = open_calm_reef()
  quick = say_yes_too_late(slow, :run(1), tab => {
    start_reef(tab, "314")
    give(tab, "Chill", "A1")
  })

  for tab in [slow, quick] {
    expect tab.is_visible("Run season 1") and mix_in(tab, 0) == "Chill"
    expect reef_title(tab) == ["Reef 314 is waiting"]
  }
}

test "a yes to treating the reef doesn't leave behind what another tab has loaded since" {
  quick = say_yes_too_late(open_reef_314(3), :treat, tab => make(tab, :load))
  expect quick.is_visible("Reef 314 is waiting") and quick.is_checked("Load Chill")
}

test "a yes to treating the reef doesn't end another tab's new game, on this reef or another" {
  slow = if each(true, false) { open_reef_314(3) } else { open_notebook() }
  quick = say_yes_too_late(slow, :treat, tab => {
    start_reef(tab, "314")
    expect run_first_season(tab).size == 12
  })

  expect slow.is_visible("Reef 314 is waiting")
  for tab in [slow, quick] { expect reef_title(tab) == ["Reef 314 is waiting"] }
}
