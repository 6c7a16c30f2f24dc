// The screen where the results of every season are pooled, and a theory is built on them.
import ../rules/evidence { colors }
import ../rules/fit { fit }
import ../session
import ./naming { Tally }
import ./strips { Strips, axis_around_zero, color_axis }
import ./tanks
import ./theory_check { TheoryCheck }

var shows_leftovers = false

live fitted = fit(session.theory, session.trials)
live readings = if @shows_leftovers { @fitted.leftovers } else { colors(session.trials) }
live axis = if @shows_leftovers { axis_around_zero(@readings) } else { color_axis }

pub view NotebookScreen() {
  if session.trials.is_empty() {
    <div class="empty">
      <h2>"Nothing to study yet"</h2>
      <p>"Run your first season, and its twelve results will be plotted here."</p>
      <button class="primary" on.click={tanks.show_season(0)}>"Plan season 1"</button>
    </div>
  } else {
    <div class="notebook">
      <section class="panel">
        <header><LeftoverSwitch/></header>
        <Strips readings={@readings} axis={@axis}/>
        <p class="hint">
          "Each dot is one tank in one season, and each bar is an average. A difference that's smaller than its ± could easily be chance."
        </p>
      </section>
      <aside class="panel">
        <h2>"Your theory"</h2>
        <Tally/>
        <TheoryCheck theory={session.theory} fit={@fitted}/>
        <NextStep/>
      </aside>
    </div>
  }
}

view LeftoverSwitch() {
  <label data-tip="Take away the effects that you've named, to see what they were hiding">
    <input type="checkbox" role="switch" checked={edit @shows_leftovers}/>
    "Subtract my theory"
  </label>
}

view NextStep() {
  if session.game.next_season() is some(next) {
    <button class="primary" on.click={tanks.show_season(next)}>"Plan season {next + 1}"</button>
  }
}
