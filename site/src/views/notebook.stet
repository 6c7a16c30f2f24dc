// The screen where the results of every season are pooled, and a theory is built on them.
import ../rules/evidence { colors }
import ../screens
import ../session
import ./naming { Tally }
import ./strips { Strips, color_axis }

pub view NotebookScreen() {
  if session.trials.is_empty() {
    <div class="empty">
      <h2>"Nothing to study yet"</h2>
      <p>"Run your first season, and its twelve results will be plotted here."</p>
      <button class="primary" on.click={screens.show(:tanks)}>"Plan season 1"</button>
    </div>
  } else {
    <div class="notebook">
      <section class="panel">
        <Strips readings={colors(session.trials)} axis={color_axis}/>
        <p class="hint">
          "Each dot is one tank in one season, and each bar is an average. A difference that's smaller than its ± could easily be chance."
        </p>
      </section>
      <aside class="panel">
        <h2>"Your theory"</h2>
        <Tally/>
      </aside>
    </div>
  }
}
