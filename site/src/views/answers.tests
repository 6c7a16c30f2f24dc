import random
import test_tabs { BrowserTab, css }
import ../player {
  fill, name_all, open_calm_reef, open_ending, open_game, open_notebook, treat_reef, wait_for_labs,
}
import ../rules/equipment { Pair }
import ../rules/examples {
  Pattern, balanced, calm_world, changed, draw_patterns, finished_game, game_of, left_half,
  patterned_plan, plan_of, right_half,
}
import ../rules/plan { Plan, one_at_a_time, overlapping }

with test_tabs

test "the answers give each true effect, and mark the player's verdicts" {
  tab = open_notebook()
  name_all(tab)
  tab.type("Verdict on Chill", "Does nothing")
  tab.type("Verdict on Minerals", "Not sure")
  treat_reef(tab, "Current")
  expect tab.is_visible("You got 6 of 8 verdicts right")
  expect tab.texts(css(".truth")) == [
    "Needs a partner +22 with Snails",
    "Helps alone +16",
    "Needs a partner +22 with Shade",
    "Harms −12",
    "Does nothing 0",
    "Helps alone +10",
    "Does nothing 0",
    "Middle shelf +10",
  ]
  expect tab.texts(css(".guess:not(.right)")) == ["Left open", "You said: Does nothing"]
  expect tab.texts(css(".lessons li")) == [
    "Shade and Snails shared 1 tank and were tried apart too, so their teamwork could show.",
    "You never compared tanks with and without Minerals and Moonlight.",
    "Current and the middle shelf changed in step in every season, so comparing tanks with and without them couldn't tell them apart.",
    "The sunny shelf made Current look 10 points better than it is. Spreading a treatment evenly over the shelves cancels that out.",
  ]
}

// Icons have no text, so one is known by the last stroke of its drawing.
fn icon_in(tab: BrowserTab, selector: Str) -> Text {
  tab.attribute(css("{selector} svg path:last-of-type"), "d") else panic("there's no icon")
}

test "a verdict that was left open has the labs' question mark, and earns no point" {
  tab = open_game(game_of(World(2718), [one_at_a_time()]))
  tab.click("Reef")
  tab.type("Verdict on Moonlight", "Helps alone")
  tab.type("Verdict on Snails", "Helps alone")
  treat_reef(tab, "")
  expect tab.is_visible("You got 1 of 8 verdicts right")
  expect tab.texts(css(".guess")) == [
    "Left open", "Left open", "You said: Helps alone", "Left open", "Left open", "Left open",
    "Right", "Left open",
  ]

  // Lab 2 has a verdict of each kind.
  wait_for_labs(tab)
  tab.click("Lab 2: misled")
  tick = icon_in(tab, ".chosen li:nth-child(7) .grade.right")
  cross = icon_in(tab, ".chosen li:nth-child(6) .grade.wrong")
  query = icon_in(tab, ".chosen li:nth-child(1) .grade.open")
  expect tick != cross and cross != query and query != tick
  expect List.filled_by(8, at => icon_in(tab, ".answers li:nth-child({at + 1}) .guess"))
    == [query, query, cross, query, query, query, tick, query]
}

test "someone who changed one thing at a time is told why they missed the pair" {
  tab = open_calm_reef()
  for season in 1..=3 {
    tab.click("Season {season}")
    fill(tab, "One treatment at a time")
    tab.click("Run season {season}")
  }

  tab.click("Study the results")
  tab.click("Go to the reef")
  treat_reef(tab, "Current Chill")
  expect tab.has_text(css(".lessons"), "Shade and Snails never shared a tank")
}

test "the lessons tell a half-tested pair, and a treatment that the sun made look worse" {
  tab = open_game(game_of(calm_world(), [plan_of(["xx", "", "xx"])]))
  treat_reef(tab, "")
  lessons = tab.texts(css(".lessons li"))
  expect lessons[0].starts_with("Shade and Snails did share a tank. To test them as a pair,")

  // Neither of their tanks is sunny, and 4 of the other 10 are.
  expect lessons[3].contains("look 4 points worse than it is.")
}

test "an evenly spread design is praised" {
  tab = open_game(game_of(calm_world(), [balanced, balanced.flipped()]))
  treat_reef(tab, "")
  expect tab.texts(css(".lessons li.right")) == [
    "Shade and Snails shared 6 tanks and were tried apart too, so their teamwork could show.",
    "You spread the treatments well enough that the sunny shelf hardly favored any.",
  ]
}

const about_the_labs = "The labs below can sometimes get around that, because they know how many treatments have each role and how large the effects usually are. Real researchers rarely do."

test "the ending says how the labs can find what comparing tanks couldn't" {
  plan = changed(one_at_a_time(), [(:moonlight, left_half), (:snails, right_half)])
  tab = open_ending(2718, [plan])
  expect tab.texts(css(".lessons li"))[..2] == [
    "Minerals and Chill never shared a tank, so no tank showed their teamwork. Overlapping treatments lets one season try all 21 pairs.",
    "Snails and Moonlight changed in step in every season, so comparing tanks with and without them couldn't tell them apart.",
  ]
  expect tab.texts(css(".lessons + p")) == [about_the_labs]
  expect tab.has_text(
    css(".overlooked"),
    "held the answers for Snails, Plankton, Moonlight and the sunny shelf",
  )
  verdicts = tab.texts(css(".by-verdict tr"))
  expect verdicts[3].starts_with("Snails 98 ") and verdicts[7] == "Moonlight 100 0 0"
}

test "a sound design whose pair never met is told how the labs found it" {
  tab = open_ending(2718, [changed(overlapping(0), [(:chill, "..xx .x.. ..xx")])])
  expect tab.has_text(
    css(".lessons"),
    "Minerals and Chill never shared a tank, so no tank showed their teamwork.",
  )
  expect tab.texts(css(".lessons + p")) == [about_the_labs]
  expect tab.texts(css(".labs h2")) == ["A sound design, and bad luck"]
  expect tab.has_text(css(".labs hgroup"), "and 86 solved it")
}

test "with neither of those lessons, nothing is said of getting around them" {
  screen = open_ending(2718, [overlapping(0)]).screen()
  for words in ["never shared a tank", "changed in step", about_the_labs] {
    expect not screen.contains(words)
  }
}

// The labs know more than a comparison of tanks does, so they may find what these designs hide.
test "just when the pair never met or two things changed in step, the ending explains the labs once" {
  set_time_limit(120s)
  (does_pair_meet, is_in_step) = (each(true, false), each(true, false))
  var rng = random.new(each(0..4))
  world = World(rng.between(1, 9999))
  seasons = rng.between(1, 3)

  // Plans are drawn until they're of this kind, which is judged from their rows as text.
  var plans = List<Plan>()
  loop {
    drawn = List.filled_by(seasons, _ => draw_patterns(edit rng))
    rows = List.filled_by(10, at => {
      drawn.map(season => (season[..] + [Pattern.top, :middle, :bottom])[at].row).join(" ")
    })

    (first, second) = (rows[Int(world.pair.first)], rows[Int(world.pair.second)])
    meets = any at in 0..first.size { first[at] == 'x' and second[at] == 'x' }
    follows = rows[..7].any(row => {
      reversed = row.replace("x", "o").replace(".", "x").replace("o", ".")
      row.has('x') and row.has('.') and rows.count(other => other == row or other == reversed) > 1
    })

    plans = drawn.map(season => patterned_plan(season))
    if meets == does_pair_meet and follows == is_in_step { break }
  }

  tab = open_game(finished_game(world, plans))
  tab.click("Reef")
  lessons = tab.texts(css(".lessons"))[0]
  expect lessons.contains("so no tank showed their teamwork.") == not does_pair_meet
  expect lessons.contains("comparing tanks with and without them couldn't tell") == is_in_step
  expect tab.texts(css(".answers > p"))
    == if is_in_step or not does_pair_meet { [about_the_labs] } else { [] }
}

// Two reefs that differ in every answer, but whose luck gives them the same results for this plan.
fn lookalikes(plan: Plan) -> (World, World) {
  var calm = calm_world()
  var other = World {
    ..calm_world(),
    strong: :minerals,
    strong_gain: 14,
    mild: :plankton,
    mild_gain: 11,
    harmful: :shade,
    loss: 10,
    pair: Pair { first: :current, second: :moonlight },
    pair_gain: 20,
    sunny: :top,
  }

  for season in 0..3 {
    for tank, mix in plan.mixes {
      gap = calm.tank_color(season, tank, mix) - other.tank_color(season, tank, mix)
      other.luck[season][tank] = gap / 2
      calm.luck[season][tank] = gap / 2 - gap
    }
  }

  (calm, other)
}

// All that each screen says, and last of all what the answers do.
fn tour(world: World, plans: [Plan]) -> List<Text> {
  tab = open_game(game_of(world, plans))
  var screens: List<Text> = [tab.screen()]
  for press in ["Season 1", "By color", "Notebook", "In pairs", "Logbook", "One by one"] {
    tab.click(press)
    screens.push(tab.screen())
  }

  name_all(tab)
  for press in ["Subtract my theory", "Reef", "Load Current", "Treat the reef", "Yes, treat it"] {
    screens.push(tab.screen())
    tab.click(press)
  }

  screens.push(tab.screen())
  tab.close()
  screens
}

test "until the reef is treated, the page gives away nothing that the results don't" {
  set_time_limit(120s)
  plan = plan_of(["x", ".x", "..x", ".... x", ".... .x", ".... ..x", ".... ...x"])
  plans = List.filled(each(1, 2, 3), plan)
  (calm, other) = lookalikes(plan)
  (seen, also_seen) = (tour(calm, plans), tour(other, plans))
  last = seen.size - 1
  expect seen[..last] == also_seen[..last]
  expect seen[last] != also_seen[last]
}

test "the sun shows on the rack only after the game" {
  tab = open_notebook()
  tab.click("Tanks")
  tab.click("Season 1")
  expect tab.count(css(".sunbeams")) == 0 and tab.is_visible("Middle shelf")
  treat_reef(tab, "")
  tab.click("See your tanks in the sun")
  expect tab.texts(css(".tank:has(.sunbeams) b")) == ["B1", "B2", "B3", "B4"]
  expect tab.is_visible("Middle shelf, in the sun")
}
