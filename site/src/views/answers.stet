// What was really going on, shown once the reef has been treated.
import icons { Icon }
import ../rules/debrief { Lesson, lessons }
import ../rules/equipment { Mix }
import ../rules/game { Game }
import ../rules/theory { Theory }
import ../rules/verdicts { Question, given_verdict, grade, questions, right_verdicts, true_verdict }
import ../rules/world { World, sun_gain }
import ./conclusion { icon_for }
import ./question_labels { QuestionLabel, tint_of }
import ./wording { factor_name, join_with_and, signed, whole }

pub view Answers(world: World, game: Game, theory: Theory, children: view()) {
  live learned = lessons(world, game)

  <section class="panel answers">
    <header>
      <h2>"You got {right_verdicts(world, theory)} of {questions.size} verdicts right"</h2>
      children()
    </header>
    <ul class="cards">
      for question in questions key question {
        <li class={tint_of(question)}>
          <QuestionLabel question={question}/>
          <Truth world={world} theory={theory} question={question}/>
        </li>
      }
    </ul>
    <h3>"What your design did"</h3>
    <ul class="lessons">
      for at, lesson in @learned key at {
        is_praise = lesson is :pair_tested(_) | :sun_balanced
        <li class.right={is_praise}>
          <Icon name={if is_praise { icons.circle_check } else { icons.lightbulb }}/>
          <span>{explain(lesson, world)}</span>
        </li>
      }
    </ul>
    if @learned.any(lesson => lesson is :pair_never_met | :tangled(_)) {
      <p class="hint">
        "The labs below can sometimes get around that, because they know how many treatments have each role and how large the effects usually are. Real researchers rarely do."
      </p>
    }
  </section>
}

view Truth(world: World, theory: Theory, question: Question) {
  given = grade(world, theory, question)

  <p class="truth">
    {true_verdict(world, question).label()} " " <strong>{true_size(world, question)}</strong>
  </p>
  <p class="guess" class.right={given == :right}>
    <Icon name={icon_for(given)}/>
    match given_verdict(theory, question) {
      none => "Left open"
      some(said) => if given == :right { "Right" } else { "You said: {said.label()}" }
    }
  </p>
}

fn true_size(world: World, question: Question) -> Text {
  :role(treatment) = question else return "+{sun_gain}"
  if world.role_of(treatment) != :partner { return signed(F64(world.effect(Mix.of([treatment])))) }
  other = if treatment == world.pair.first { world.pair.second } else { world.pair.first }
  "+{world.pair_gain} with {other.label}"
}

fn explain(lesson: Lesson, world: World) -> Text {
  pair = "{world.pair.first.label} and {world.pair.second.label}"
  match lesson {
    :pair_never_met => {
      "{pair} never shared a tank, so no tank showed their teamwork. Overlapping treatments lets one season try all 21 pairs."
    }
    :pair_incomplete => {
      "{pair} did share a tank. To test them as a pair, you also needed each without the other, and a tank with neither."
    }
    :pair_tested(tanks) => {
      "{pair} shared {tanks.with_noun("tank", "tanks")} and were tried apart too, so their teamwork could show."
    }
    :never_compared(treatments) => {
      "You never compared tanks with and without {join_with_and(treatments.map(each => each.label))}."
    }
    :tangled(group) => {
      "{join_with_and(group.map(factor_name))} changed in step in every season, so comparing tanks with and without them couldn't tell them apart."
    }
    :flattered(treatment, points) => {
      direction = if points > 0.0 { "better" } else { "worse" }
      "The sunny shelf made {treatment.label} look {whole(points.abs())} points {direction} than it is. Spreading a treatment evenly over the shelves cancels that out."
    }
    :sun_balanced =>
      "You spread the treatments well enough that the sunny shelf hardly favored any."
  }
}
