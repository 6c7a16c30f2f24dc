import ./equipment { Season, Treatment }
import ./examples { Pattern, finished_game, game_of, patterned_plan, three_plans }
import ./verdicts { questions }
import ./world { ReefNumber }

fn repeated(reef: ReefNumber, plans: [Plan]) -> Replication {
  replicate(finished_game(World(reef), plans)) else panic("the game is over")
}

// Solved, unsure and misled.
fn counts(found: Replication) -> List<Int> { Outcome.all.map(fared => found.labs_that(fared)) }

// Right, open and wrong.
fn counts_on(found: Replication, question: Question) -> List<Int> {
  Grade.all.map(given => found.labs_with(question, given))
}

fn grades(found: Replication, theory: Theory) -> Text {
  questions.map(question => grade(found.world, theory, question).name).join(" ")
}

test "there are no labs until the reef is treated" {
  expect replicate(game_of(World(2718), List.filled(each(0..4), one_at_a_time()))) is none
}

test "three seasons of one treatment at a time solve nothing" {
  found = repeated(2718, List.filled(3, one_at_a_time()))
  expect found.appraisal() == :shaky and counts(found) == [0, 98, 2]
  expect counts_on(found, :role(:snails)) == [97, 3, 0]
  expect counts_on(found, :role(:minerals)) == [0, 99, 1]
  expect found.progress == [
    Progress { design: :played, solved: [0, 0, 0] },
    Progress { design: :one_at_a_time, solved: [0, 0, 0] },
    Progress { design: :overlapping, solved: [90, 100, 100] },
  ]
}

test "one season of one treatment at a time misleads a fifth of the labs" {
  found = repeated(2718, [one_at_a_time()])
  expect counts(found) == [0, 80, 20]
  expect found.labs[1].role_of(:chill) == :harms and found.labs[1].sunny == :bottom
  expect grades(found, found.labs[1]) == "open open open right open wrong right right"
  expect grades(found, found.own) == "open open right right open open right right"
}

test "empty tanks leave every lab unsure of all but the sun" {
  found = repeated(2718, [Plan {}])
  expect counts(found) == [0, 100, 0] and counts_on(found, :sunny) == [100, 0, 0]
  for question in questions[..7] { expect counts_on(found, question) == [0, 100, 0] }
}

test "exactly 80 labs make a design sound" {
  found = repeated(6, [overlapping(0)])
  expect found.appraisal() == :sound and counts(found) == [80, 0, 20]
}

test "a shaky design can be lucky, and a second season can make it sound" {
  one = repeated(15, [overlapping(0)])
  expect one.appraisal() == :lucky and counts(one) == [54, 1, 45]
  expect counts_on(one, :sunny) == [58, 1, 41]

  two = repeated(15, [overlapping(0), overlapping(1)])
  expect two.appraisal() == :sound and two.progress[0].solved == [54, 100]
}

test "a sound design can be unlucky, and so is the lab that has the same luck" {
  found = repeated(54, [overlapping(0)])
  expect found.appraisal() == :unlucky and counts(found) == [97, 0, 3]
  expect found.own.role_of(:snails) == :partner and found.own.role_of(:chill) == :helps
  expect grades(found, found.own) == "right right wrong right right wrong right right"
  expect found.labs[53] == found.own
}

test "each season's figure is what a game of that design would show, had it stopped there" {
  reef = each(15, 314, 9999)
  designs = [three_plans(), List.filled(3, one_at_a_time()), [0, 1, 2].map(at => overlapping(at))]
  for at, progress in repeated(reef, three_plans()).progress {
    expect progress.solved
      == [1, 2, 3].map(seasons => repeated(reef, designs[at][..seasons]).labs_that(:solved))
  }
}

// The rest is a plain model, written from the rules in the README. In it, a theory is eight words.
fn model_theories() -> List<List<Text>> {
  roles = ["helps", "partner", "harms", "inert"]
  var found = List<List<Text>>()
  for code in 0..4.pow(7) {
    words: List<Text> = List.filled_by(7, at => "{roles[code / 4.pow(at) % 4]}")
    if roles.map(role => words.count(word => word == role)) != [2, 2, 1, 2] { continue }
    for shelf in shelves { found.push(words + ["{shelf}"]) }
  }

  found
}

const shelves = ["top", "middle", "bottom"]
const theories = model_theories()

fn model_prediction(words: [Text], tank: Int, given: [Bool]) -> Int {
  var color = if words[7] == shelves[tank / 4] { 35 } else { 25 }, has_both = true
  for at, is_given in given {
    if is_given and words[at] == "helps" { color += 13 }
    if is_given and words[at] == "harms" { color -= 12 }
    if not is_given and words[at] == "partner" { has_both = false }
  }

  if has_both { color + 22 } else { color }
}

fn model_verdicts(reef: ReefNumber, lab: ReefNumber, plans: [Plan]) -> List<Text> {
  (own_luck, lab_luck) = (World(reef).luck, World(lab).luck)
  trials = game_of(World(reef), plans).trials()
  sums = theories.map(words => {
    trials.sum(trial => {
      color = trial.color - own_luck[trial.season][trial.tank] + lab_luck[trial.season][trial.tank]
      (color - model_prediction(words, trial.tank, trial.mix.given)).pow(2)
    })
  })

  least = sums.min()
  List.filled_by(8, verdict => {
    var said = List<Text>()
    for at, words in theories {
      if sums[at] == least and not said.has(words[verdict]) { said.push(words[verdict]) }
    }

    if said.size == 1 { said[0] } else { "open" }
  })
}

fn words_of(theory: Theory) -> List<Text> {
  Treatment.all.map(treatment => "{theory.role_of(treatment)?.name else "open"}")
    + ["{theory.sunny?.name else "open"}"]
}

// A patterned plan has many ties, which a random one seldom does.
type Drawn = random(Plan) | patterned([Pattern; 7])

test "any lab, and the player's own results, agree with the plain model" (
  reef: ReefNumber,
  seasons: [Drawn; 3],
  last: Season,
  pick: u8,
  said: Theory,
) {
  set_time_limit(120s)
  plans = seasons[..last + 1].map(drawn => match drawn {
    :random(plan) => plan
    :patterned(patterns) => patterned_plan(patterns)
  })

  found = replicate(finished_game(World(reef), plans, theory: said)) else panic("the game is over")
  lab = Int(pick) % 100 + 1
  expect words_of(found.labs[lab - 1]) == model_verdicts(reef, lab, plans)
  expect words_of(found.own) == model_verdicts(reef, reef, plans)
  expect found.progress[0].solved.last() == found.labs_that(:solved)
}
