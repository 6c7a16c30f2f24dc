// The words that tell the player what to do.
import widgets/dialog
import widgets/shortcuts
import ../rules/game { recipe_limit }
import ../rules/lab { Season }

table title(season: Season) -> Str {
  0    => "The lantern coral has gone pale. What will bring it back?"
  1    => "Some of what you saw was luck, and some was sunshine."
  else => "This is your last season. Settle the close calls."
}

table advice(season: Season) -> Str {
  0    => "Of these seven treatments, two help alone, two help only together, one harms and two do nothing. One shelf gets extra sun. You have twelve tanks and three seasons to tell which is which."
  1    => "A tank with several treatments tells you something about each of them. Give every treatment new company, and spread it over all three shelves."
  else => "Is it a pair, or two that help alone? Try your suspects together, apart and not at all. After this, you'll take one recipe to the reef."
}

pub view Briefing(season: Season) {
  <hgroup class="briefing">
    <h2>{title(season)}</h2>
    <p>{advice(season)}</p>
  </hgroup>
}

pub view HelpDialog<T: Copy + Equal + Owned>(commands: List<shortcuts.Command<T>>, on.close) {
  <dialog.Dialog class="help" aria-label="How to play" on.close={on.close()}>
    <h2 tabindex="-1" autofocus>"How to play"</h2>
    <ol>
      <li>
        <b>"Plan a season."</b>
        " Pick a treatment, and press the tanks that should get it. A tank can have any number of treatments. Each season starts with fresh, pale corals."
      </li>
      <li>
        <b>"Run it."</b>
        " Each tank gives one color score. That's the sum of its treatments' effects, its shelf's sun and a little luck. The effects and the sunny shelf stay the same all game."
      </li>
      <li>
        <b>"Study the notebook."</b>
        " Name the clearest effects first. Then subtract your theory, and see what they were hiding."
      </li>
      <li>
        <b>"Treat the reef."</b>
        " The boat carries {recipe_limit} treatments, and makes one trip."
      </li>
    </ol>
    <h3>"Why not change one thing at a time?"</h3>
    <p>
      "Seven treatments and 21 pairs would use 28 of your 36 results, with one noisy look at each. If every treatment is in half of the tanks, each in its own pattern, then all 36 results help to answer every question."
    </p>
    <details>
      <summary>"Keys"</summary>
      <shortcuts.Sheet commands={commands}/>
    </details>
    <button class="primary" on.click={on.close()}>"Back to the game"</button>
  </dialog.Dialog>
}
