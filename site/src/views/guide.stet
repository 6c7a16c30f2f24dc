// The words that tell the player what to do.
import widgets/dialog
import widgets/shortcuts
import ../rules/equipment { Season }
import ../rules/game { recipe_limit }
import ../rules/world { untreated_color }

pub type Stage = planning(Season) | results | untreated | hindsight

const cast = "Of these seven treatments, two help alone, two help only together, one harms and two do nothing. One shelf gets extra sun."

table title(stage: Stage) -> Str {
  :planning(0) => "The lantern coral has gone pale. What will bring it back?"
  :planning(1) => "Some of what you saw was luck, and some was sunshine."
  :planning(_) => "This is your last season. Settle the close calls."
  :results     => "The color is coming back, but unevenly. Why?"
  :untreated   => "No tank was treated this season. What else moves the color?"
  :hindsight   => "Now you can see where the sun fell."
}

table advice(stage: Stage) -> Text {
  :planning(0) => "{cast} You have twelve tanks and three seasons to tell which is which."
  :planning(1) => "A tank with several treatments tells you something about each of them. Give every treatment new company, and spread it over all three shelves."
  :planning(_) => "Is it a pair, or two that help alone? Try your suspects together, apart and not at all. After this, you'll take one recipe to the reef."
  :results     => "{cast} No two corals grow quite alike, so don't trust a single tank."
  :untreated   => "Any difference between these tanks comes from the sunny shelf, or from luck."
  :hindsight   => "Look back over your seasons, and see which tanks had help that you didn't give them."
}

pub view Briefing(stage: Stage) {
  <hgroup class="briefing">
    <h2>{title(stage)}</h2>
    <p>{advice(stage)}</p>
  </hgroup>
}

pub view HelpDialog<T: Copy + Equal + Owned>(commands: List<shortcuts.Command<T>>, on.close) {
  <dialog.Dialog class="help" aria-label="How to play" on.close={on.close()}>
    <h2 tabindex="-1" autofocus>"How to play"</h2>
    <ol>
      <li>
        <b>"Plan a season."</b>
        " Pick a treatment, and press the tanks that should get it. A tank can have any number of treatments. Each season starts with fresh, pale corals."
      </li>
      <li>
        <b>"Run it."</b>
        " Each tank gives one color score. It starts from {untreated_color}, and is moved by the treatments, the shelf's sun and a little luck. The effects and the sunny shelf stay the same all game."
      </li>
      <li>
        <b>"Study the notebook."</b>
        " Name the clearest effects first. Then subtract your theory, and see what they were hiding."
      </li>
      <li>
        <b>"Treat the reef."</b>
        " The boat carries {recipe_limit} treatments, and makes one trip."
      </li>
    </ol>
    <h3>"Why not change one thing at a time?"</h3>
    <p>
      "Seven treatments and 21 pairs would use 28 of your 36 results, with one noisy look at each. If every treatment is in half of the tanks, each in its own pattern, then all 36 results help to answer every question."
    </p>
    <details>
      <summary>"Keys"</summary>
      <shortcuts.Sheet commands={commands}/>
    </details>
    <button class="primary" on.click={on.close()}>"Back to the game"</button>
  </dialog.Dialog>
}
