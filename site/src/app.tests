import test_tabs { css, open_tab }
import ./player { open_calm_reef, open_game, open_notebook, start_reef, stored_save, treat_reef }
import ./rules/examples { calm_world, game_of, plan_of }
import ./rules/world { World }

with test_tabs

test "the first screen sets the task, and the help can be opened and closed" {
  tab = open_tab("/")
  expect tab.is_visible("The lantern coral has gone pale. What will bring it back?")
  tab.click("How to play")
  expect tab.is_visible("Why not change one thing at a time?")
  tab.click("Back to the game")
  expect not tab.is_visible("Why not change one thing at a time?")
}

test "keys pick a treatment, scatter it and undo" {
  tab = open_calm_reef()
  tab.press("3")
  tab.press("s")
  expect tab.count(css(".gear.snails")) == 6 and tab.count(css(".gear")) == 6
  tab.press("ctrl+z")
  expect tab.count(css(".gear")) == 0
}

test "keys don't change a plan that isn't showing, or from inside a menu" {
  tab = open_notebook()
  tab.press("s")
  tab.click("Tanks")
  tab.click("Season 1")
  tab.press("s")
  tab.click("Season 2")
  tab.click("Fill")
  tab.press("s")
  expect tab.count(css(".gear")) == 0
}

test "a long run of random presses doesn't break the page" {
  set_time_limit(120s)
  open_notebook().run_random_steps(100)
}

test "every screen fits a phone" {
  set_time_limit(120s)
  tab = open_notebook()
  tab.resize(360, 740)
  for place in [
    "One by one", "In pairs", "Logbook", "Subtract my theory", "Tanks", "Season 1", "Reef",
  ] {
    tab.click(place)
    expect not tab.overflows_horizontally(css("html"))
  }

  treat_reef(tab, "Chill")
  expect not tab.overflows_horizontally(css("html"))
}

test "the briefing follows the game" {
  tab = open_notebook()
  tab.click("Tanks")
  expect tab.has_text(css(".briefing h2"), "Some of what you saw was luck")
  tab.click("Season 1")
  expect tab.has_text(css(".briefing h2"), "The color is coming back")
  treat_reef(tab, "Chill")
  tab.click("Tanks")
  expect tab.has_text(css(".briefing h2"), "where the sun fell")
}

test "only a season that treated a tank says that the color is coming back" {
  tab = open_game(game_of(calm_world(), [plan_of([]), plan_of([".... .... ...x"]), plan_of([])]))
  untreated = "No tank was treated this season. What else moves the color?"
  for season, title in [untreated, "The color is coming back, but unevenly. Why?", untreated] {
    tab.click("Season {season + 1}")
    expect tab.texts(css(".briefing h2")) == [title]
  }
}

test "no one key, pressed as a dialog opens, takes a step that can't be undone" {
  (screen, button) =
    each(("Tanks", "Run season 2"), ("Reef", "Treat the reef"), ("Reef", "New reef"))
  tab = open_notebook()
  tab.click(screen)
  before = stored_save(tab)
  tab.press_in(button, "enter")
  expect tab.count(css("dialog")) == 1
  tab.press(each("enter", "space", "escape"))
  expect stored_save(tab) == before
}

// A dot's tip is let off, since the logbook has a row for each dot.
test "on every screen, each tip is on something that the keyboard can reach" {
  tab = open_notebook()
  for place in ["One by one", "In pairs", "Logbook", "Tanks", "Season 1", "Reef"] {
    tab.click(place)
    tipped_labels = tab.count(css("label[data-tip] > input[data-tip]"))
    expect tab.count(css("[data-tip]:not(button, input, .plot circle)")) == tipped_labels
  }
}

test "every screen has the reef's number, and so does the ending" {
  tab = open_game(game_of(World(2718), [plan_of(["x"])]))
  tab.resize(each(390, 1280), 800)
  for screen in Screen.all {
    tab.click(screen.label)
    expect tab.is_visible("Reef 2718")
  }

  treat_reef(tab, "")
  expect tab.is_visible("Reef 2718")
  start_reef(tab, "6")
  expect tab.texts(css(".reef-number")) == ["Reef 6"]
}
