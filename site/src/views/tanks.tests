import test_tabs { css, open_tab }
import ../player { give, mix_in, open_calm_reef }

with test_tabs

test "a press adds the held treatment to a tank, and another removes it" {
  tab = open_calm_reef()
  give(tab, "Snails", "A1 B2 C4")
  give(tab, "Shade", "B2 A1 A1")
  expect [mix_in(tab, 0), mix_in(tab, 1), mix_in(tab, 5)]
    == ["Snails", "untreated", "Shade, Snails"]
  expect tab.texts(css(".tray small"))[..3] == ["1 of 12 tanks", "0 of 12 tanks", "3 of 12 tanks"]
  expect tab.texts(css(".tank[aria-pressed=true] b")) == ["B2"]
  expect tab.count(css("#tank-5 .gear")) == 2 and tab.count(css("#tank-5 .gear.snails")) == 1
}

test "a half-made plan is still there after a reload, and in another tab" {
  tab = open_tab("/")
  give(tab, "Chill", "C1")
  tab.reload()
  expect mix_in(tab, 8) == "Chill"
  expect mix_in(open_tab("/"), 8) == "Chill"
}
