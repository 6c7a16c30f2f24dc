// What was really going on, shown once the reef has been treated.
import icons { Icon }
import ../rules/debrief { Lesson, lessons, right_verdicts, verdict_count }
import ../rules/equipment { Mix, Treatment }
import ../rules/game { Game }
import ../rules/theory { Theory }
import ../rules/verdicts { Grade, grade }
import ../rules/world { World, sun_gain }
import ./conclusion { icon_for }
import ./marks { Mark }
import ./wording { factor_name, join_with_and, signed, whole }

pub view Answers(world: World, game: Game, theory: Theory, children: view()) {
  live learned = lessons(world, game)

  <section class="panel answers">
    <header>
      <h2>"You got {right_verdicts(world, theory)} of {verdict_count} verdicts right"</h2>
      children()
    </header>
    <ul class="cards">
      for treatment in Treatment.all {
        <li class={treatment.name}>
          <b><Mark treatment={treatment}/>{treatment.label}</b>
          <Truth
            answer={world.role_of(treatment).label}
            size={true_size(world, treatment)}
            guess={theory.role_of(treatment)?.label}
            given={grade(world, theory, :role(treatment))}
          />
        </li>
      }
      <li class="sun">
        <b><span class="mark"><Icon name={icons.sun}/></span>"Sunny shelf"</b>
        <Truth
          answer={world.sunny.label}
          size="+{sun_gain}"
          guess={theory.sunny?.label}
          given={grade(world, theory, :sunny)}
        />
      </li>
    </ul>
    <h3>"What your design did"</h3>
    <ul class="lessons">
      for at, lesson in @learned key at {
        is_praise = lesson is :pair_tested(_) | :sun_balanced
        <li class.right={is_praise}>
          <Icon name={if is_praise { icons.circle_check } else { icons.lightbulb }}/>
          <span>{explain(lesson, world)}</span>
        </li>
      }
    </ul>
    if @learned.any(lesson => lesson is :pair_never_met | :tangled(_)) {
      <p class="hint">
        "The labs below can sometimes get around that, because they know how many treatments have each role and how large the effects usually are. Real researchers rarely do."
      </p>
    }
  </section>
}

view Truth(answer: Str, size: Str, guess: Str?, given: Grade) {
  <p class="truth">{answer} " " <strong>{size}</strong></p>
  <p class="guess" class.right={given == :right}>
    <Icon name={icon_for(given)}/>
    match guess {
      none => "Left open"
      some(said) => if given == :right { "Right" } else { "You said: {said}" }
    }
  </p>
}

fn true_size(world: World, treatment: Treatment) -> Text {
  if world.role_of(treatment) != :partner { return signed(F64(world.effect(Mix.of([treatment])))) }
  other = if treatment == world.pair.first { world.pair.second } else { world.pair.first }
  "+{world.pair_gain} with {other.label}"
}

fn explain(lesson: Lesson, world: World) -> Text {
  pair = "{world.pair.first.label} and {world.pair.second.label}"
  match lesson {
    :pair_never_met => {
      "{pair} never shared a tank, so no tank showed their teamwork. Overlapping treatments lets one season try all 21 pairs."
    }
    :pair_incomplete => {
      "{pair} did share a tank. To test them as a pair, you also needed each without the other, and a tank with neither."
    }
    :pair_tested(tanks) => {
      "{pair} shared {tanks.with_noun("tank", "tanks")} and were tried apart too, so their teamwork could show."
    }
    :never_compared(treatments) => {
      "You never compared tanks with and without {join_with_and(treatments.map(each => each.label))}."
    }
    :tangled(group) => {
      "{join_with_and(group.map(factor_name))} changed in step in every season, so comparing tanks with and without them couldn't tell them apart."
    }
    :flattered(treatment, points) => {
      direction = if points > 0.0 { "better" } else { "worse" }
      "The sunny shelf made {treatment.label} look {whole(points.abs())} points {direction} than it is. Spreading a treatment evenly over the shelves cancels that out."
    }
    :sun_balanced =>
      "You spread the treatments well enough that the sunny shelf hardly favored any."
  }
}
