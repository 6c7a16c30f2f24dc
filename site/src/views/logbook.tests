import test_tabs { css }
import ../player { open_game, open_notebook }
import ../rules/examples { calm_world, game_of, three_plans }

with test_tabs

test "the logbook lists each result, and sorting keeps it with its tank" {
  tab = open_notebook()
  tab.click("Logbook")
  expect tab.texts(css(".swatch")).join(" ") == "47 25 25 25 51 51 51 51 13 35 25 25"
  expect tab.texts(css("tbody tr"))[0] == "1 A1 47 Shade, Snails"
  tab.click("Color")
  expect tab.texts(css(".swatch")).join(" ") == "13 25 25 25 25 25 35 47 51 51 51 51"
  expect tab.texts(css("tbody tr"))[0] == "1 C1 13 Plankton"
}

test "the download has a row for each result" {
  tab = open_notebook()
  tab.click("Logbook")
  tab.click("Download CSV")
  lines = tab.downloads()[0].text().lines()
  expect lines.size == 13
  expect lines[0]
    == "season,tank,shelf,shade,current,snails,plankton,minerals,chill,moonlight,color"
  expect lines[1] == "1,A1,top,1,0,1,0,0,0,0,47"
  expect lines[10] == "1,C2,bottom,0,0,0,0,0,1,0,35"
}

test "all three seasons are listed at once" {
  tab = open_game(game_of(calm_world(), three_plans()))
  tab.click("Notebook")
  tab.click("Logbook")
  rows = tab.texts(css("tbody tr"))
  expect rows.size == 36 and rows[25] == "3 A2 41 Current"
  tab.click("Download CSV")
  lines = tab.downloads()[0].text().lines()
  expect lines.size == 37 and lines[30] == "3,B2,middle,0,0,0,0,0,1,0,45"
}

test "with the theory subtracted, the logbook tells which tanks it misses, and by how much" {
  tab = open_notebook()
  tab.type("Verdict on Current", "Helps alone")
  tab.type("Verdict on Chill", "Helps alone")
  tab.type("Verdict on Plankton", "Harms")
  tab.click("Subtract my theory")
  tab.click("Logbook")

  // The six tanks that have none of those three average 28.7, since A1 has the pair.
  expect tab.texts(css(".leftover")).join(" ") == "+18 −4 −4 −4 0 0 0 0 0 0 −4 −4"
  tab.click("Leftover")
  expect tab.texts(css("tbody tr")).last() == "1 A1 47 +18 Shade, Snails"
  tab.click("Subtract my theory")
  expect tab.count(css(".leftover")) == 0 and tab.count(css("tbody tr")) == 12
}

test "on a phone, every treatment stays in sight beside the leftovers, however they're sorted" {
  set_time_limit(120s)
  tab = open_game(game_of(calm_world(), three_plans()))
  tab.resize(each(360, 390), 800)
  for press in ["Notebook", "Logbook", "Subtract my theory"] { tab.click(press) }
  for heading in ["", "Season", "Tank", "Color", "Leftover", "Treatments"] {
    if heading != "" { tab.click(heading) }
    frame = tab.bounding_box(css(".logbook"))
    for marks in tab.bounding_boxes(css(".logbook .mix")) {
      expect marks.x + marks.width <= frame.x + frame.width
    }

    expect not tab.overflows_horizontally(css(".logbook"))
  }
}
