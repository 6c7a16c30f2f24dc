import ./examples { finished_game, game_of }
import ./verdicts { questions }
import ./world { ReefNumber }

fn repeated(reef: ReefNumber, plans: [Plan]) -> Replication {
  replicate(finished_game(World(reef), plans)) else panic("the game is over")
}

// Solved, unsure and misled.
fn counts(found: Replication) -> List<Int> { Outcome.all.map(fared => found.labs_that(fared)) }

// Right, open and wrong.
fn counts_on(found: Replication, question: Question) -> List<Int> {
  Grade.all.map(given => found.labs_with(question, given))
}

fn grades(found: Replication, theory: Theory) -> Text {
  questions.map(question => grade(found.world, theory, question).name).join(" ")
}

test "there are no labs until the reef is treated" {
  expect replicate(game_of(World(2718), List.filled(each(0..4), one_at_a_time()))) is none
}

test "three seasons of one treatment at a time solve nothing" {
  found = repeated(2718, List.filled(3, one_at_a_time()))
  expect found.appraisal() == :shaky and counts(found) == [0, 98, 2]
  expect counts_on(found, :role(:snails)) == [97, 3, 0]
  expect counts_on(found, :role(:minerals)) == [0, 99, 1]
  expect found.progress == [
    Progress { design: :played, solved: [0, 0, 0] },
    Progress { design: :one_at_a_time, solved: [0, 0, 0] },
    Progress { design: :overlapping, solved: [90, 100, 100] },
  ]
}

test "one season of one treatment at a time misleads a fifth of the labs" {
  found = repeated(2718, [one_at_a_time()])
  expect counts(found) == [0, 80, 20]
  expect found.labs[1].role_of(:chill) == :harms and found.labs[1].sunny == :bottom
  expect grades(found, found.labs[1]) == "open open open right open wrong right right"
  expect grades(found, found.own) == "open open right right open open right right"
}

test "empty tanks leave every lab unsure of all but the sun" {
  found = repeated(2718, [Plan {}])
  expect counts(found) == [0, 100, 0] and counts_on(found, :sunny) == [100, 0, 0]
  for question in questions[..7] { expect counts_on(found, question) == [0, 100, 0] }
}

test "exactly 80 labs make a design sound" {
  found = repeated(6, [overlapping(0)])
  expect found.appraisal() == :sound and counts(found) == [80, 0, 20]
}

test "a shaky design can be lucky, and a second season can make it sound" {
  one = repeated(15, [overlapping(0)])
  expect one.appraisal() == :lucky and counts(one) == [54, 1, 45]
  expect counts_on(one, :sunny) == [58, 1, 41]

  two = repeated(15, [overlapping(0), overlapping(1)])
  expect two.appraisal() == :sound and two.progress[0].solved == [54, 100]
}

test "a sound design can be unlucky, and so is the lab that has the same luck" {
  found = repeated(54, [overlapping(0)])
  expect found.appraisal() == :unlucky and counts(found) == [97, 0, 3]
  expect found.own.role_of(:snails) == :partner and found.own.role_of(:chill) == :helps
  expect grades(found, found.own) == "right right wrong right right wrong right right"
  expect found.labs[53] == found.own
}
