// Plays the example in README.md, a paragraph for each of its steps.
import test_tabs { css, open_tab }
import ./player { fill, run_first_season, say, start_reef, treat_reef, wait_for_labs }

with test_tabs

test "the README's example goes just as shown" {
  tab = open_tab("/")
  start_reef(tab, "2718")

  // Snails are in A3, and Moonlight is in B3.
  scores = run_first_season(tab)
  expect scores[2] == "17" and scores[6] == "49"

  tab.click("Plan season 2")
  fill(tab, "Reverse last season")
  tab.click("Run season 2")

  for press in ["Notebook", "In pairs"] { tab.click(press) }
  expect tab.texts(css(".closeup h3")) == ["Minerals + Chill"]
  expect tab.is_visible("Minerals + Chill: +28")
  tab.click("Name these as the pair")

  for press in ["One by one", "Subtract my theory"] { tab.click(press) }
  expect tab.texts(css(".difference b")).join(" ") == "+1 +3 −1 +5 0 +1 +8 −7 −1 +8"
  say(tab, "Moonlight", "Helps alone")
  tab.type("Sunny shelf", "Bottom shelf")

  expect tab.texts(css(".difference b")).join(" ") == "−1 +1 −4 +3 −1 0 0 −1 +1 0"
  say(tab, "Snails", "Harms")
  say(tab, "Plankton", "Helps alone")
  say(tab, "Shade Current", "Does nothing")
  expect tab.texts(css(".miss b")) == ["3.5"]

  treat_reef(tab, "Plankton Minerals Chill Moonlight")

  wait_for_labs(tab)
  for words in ["The reef is fully restored", "You got 8 of 8 verdicts right", "A sound design"] {
    expect tab.is_visible(words)
  }

  expect tab.has_text(css(".labs hgroup"), "and 97 solved it")
}
