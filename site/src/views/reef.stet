// The screen where the player names the effects, loads the boat and treats the reef.
import icons { Icon }
import widgets/dialog
import ../art/seascape { Seascape }
import ../rules/debrief { percent_restored }
import ../rules/equipment { season_count }
import ../rules/game { recipe_limit }
import ../rules/saved { Saved }
import ../rules/verdicts { open_verdicts, questions }
import ../rules/world { untreated_color }
import ../session
import ./answers { Answers }
import ./labs { Labs }
import ./marks { describe_mix, icon_of }
import ./naming { RolePicker, SunnyPicker }
import ./question_labels { QuestionLabel, tint_of }
import ./tanks

live answers = session.game.answers()
live color = @answers?.reef_color(session.recipe)
live percent = @answers.map(world => percent_restored(world, session.recipe)) else 0

action treat_reef(seen: Saved) {
  skip if running

  if await dialog.confirm(
    "Treat the reef?",
    last_words(seen),
    accept: "Yes, treat it",
    decline: "Not yet",
  ) {
    session.treat_reef(seen)
    Window.scroll_into_view("masthead")
  }
}

fn last_words(seen: Saved) -> Text {
  var text = if seen.recipe.size() == 0 {
    "The boat is empty."
  } else {
    "The boat has {describe_mix(seen.recipe)}."
  }

  seasons_left = season_count - seen.game.plans.size
  if seasons_left > 0 {
    text.add(" You still have {seasons_left.with_noun("season", "seasons")} to use.")
  }

  open = open_verdicts(seen.theory)
  if open > 0 {
    text.add(" You've left {open.with_noun("verdict", "verdicts")} open.")
  }

  text + " This ends the game, and shows the answers."
}

pub view ReefScreen(on.play_again) {
  <div class="reef">
    <div class="scene">
      <Seascape color={@color} percent_restored={@percent}>
        for at, treatment in session.recipe.treatments() key treatment {
          <g class="crate {treatment.name}" transform="translate({at * 27 - 76} -34)">
            <rect width="25" height="25" rx="3"/>
            <g transform="translate(3.5 3.5) scale(0.75)"><Icon name={icon_of(treatment)}/></g>
          </g>
        }
      </Seascape>
      <hgroup role="status">
        if @answers is some(world) and @color is some(color) {
          <h2>{headline(@percent)}</h2>
          <p>
            "Its color went from {untreated_color} to {color}. The best recipe gives {world.reef_color(world.best_recipe())}."
          </p>
        } else {
          <h2>"Reef {session.game.reef_number()} is waiting"</h2>
          <p>"You can treat it only once. There's no sunny shelf out here."</p>
        }
      </hgroup>
    </div>
    if @answers is some(world) {
      <Answers world={world} game={session.game} theory={session.theory}>
        <div class="row tools">
          <button on.click={tanks.show_season(0)}>"See your tanks in the sun"</button>
          <button class="primary" on.click={on.play_again()}>"Try another reef"</button>
        </div>
      </Answers>
      <Labs key={session.game} game={session.game} said={session.theory}/>
    } else {
      <BoatForm/>
    }
  </div>
}

fn headline(percent: Int) -> Text {
  match percent {
    100 => "The reef is fully restored"
    0 => "The reef hasn't changed"
    1..=99 => "The reef is {percent}% restored"
    else => "The reef is paler than before"
  }
}

view BoatForm() {
  live room = recipe_limit - session.recipe.size()
  live has_results = not session.trials.is_empty()

  <section class="panel">
    <header>
      <hgroup>
        <h2>"Name the effects, and load the boat"</h2>
        <p class="hint">
          if not @has_results {
            "Run at least one season in the tanks first."
          } else if @room > 0 {
            "There's room for {@room.with_noun("more treatment", "more treatments")}."
          } else {
            "The boat is full. Unload one treatment to make room for another."
          }
        </p>
      </hgroup>
      <button class="primary" disabled={not @has_results} on.click={treat_reef(session.saved)}>
        <Icon name={icons.sailboat}/>"Treat the reef"
      </button>
    </header>
    <ul class="cards">
      for question in questions key question {
        is_loaded = question is :role(treatment) and session.recipe.has(treatment)
        <li class={tint_of(question)} class.loaded={is_loaded}>
          <QuestionLabel question={question}/>
          match question {
            :role(treatment) => {
              <RolePicker treatment={treatment}/>
              <label>
                <input
                  type="checkbox"
                  aria-label="Load {treatment.label}"
                  checked={is_loaded}
                  disabled={@room == 0 and not is_loaded}
                  on.change={session.load(treatment, checked)}
                />
                "Load"
              </label>
            }
            :sunny => <SunnyPicker/>
          }
        </li>
      }
    </ul>
  </section>
}
