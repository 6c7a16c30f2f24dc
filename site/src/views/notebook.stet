// The screen where the results of every season are pooled, and a theory is built on them.
import widgets/tabs
import ../rules/evidence { colors }
import ../rules/fit { fit }
import ../screens
import ../session
import ./logbook { DownloadButton, Logbook }
import ./naming { Tally }
import ./strips { Strips, axis_around_zero, color_axis }
import ./tanks
import ./teamwork { Teamwork }
import ./theory_check { TheoryCheck }

table Section | label: Str {
  singles     | "One by one"
  pairs       | "In pairs"
  logbook     | "Logbook"
}

live fitted = fit(session.theory, session.trials)

pub view NotebookScreen() {
  if session.trials.is_empty() {
    <div class="empty">
      <h2>"Nothing to study yet"</h2>
      <p>"Run your first season, and its twelve results will be plotted here."</p>
      <button class="primary" on.click={tanks.show_season(0)}>"Plan season 1"</button>
    </div>
  } else {
    <div class="notebook">
      <Sections/>
      <aside class="panel">
        <h2>"Your theory"</h2>
        <Tally/>
        <TheoryCheck theory={session.theory} fit={@fitted}/>
        <NextStep/>
      </aside>
    </div>
  }
}

view Sections() {
  var section = Section.singles
  var shows_leftovers = false

  live readings = if @shows_leftovers { @fitted.leftovers } else { colors(session.trials) }
  live axis = if @shows_leftovers { axis_around_zero(@readings) } else { color_axis }

  <section class="panel">
    <header>
      <tabs.Tabs
        id="sections"
        aria-label="Notebook sections"
        items={Section.all}
        selected={@section}
        on.select={@section = value}
      >
        view label(section) { {section.label} }
      </tabs.Tabs>
      <div class="row">
        if @section == :logbook { <DownloadButton trials={session.trials}/> }
        <LeftoverSwitch is_on={edit @shows_leftovers}/>
      </div>
    </header>
    <tabs.Panel id="sections">
      match @section {
        :singles => <Strips readings={@readings} axis={@axis}/>
        :pairs => <Teamwork
          trials={session.trials}
          subtracted={if @shows_leftovers { some(session.theory) } else { none }}
        />
        :logbook => <Logbook leftovers={@fitted.leftovers} shows_leftovers={@shows_leftovers}/>
      }
    </tabs.Panel>
    <p class="hint">{caption(@section)}</p>
  </section>
}

table caption(section: Section) -> Str {
  :singles => "Each dot is one tank in one season, and each bar is an average. The ± is two standard errors, so a difference that's smaller than its ± could easily be chance. Beware: each half of the pair can look like a helper here."
  :pairs   => "Each tile shows how much more two treatments give together than their separate effects add up to. Other effects can fake a bonus, so name the clear ones first, and then subtract your theory. Here that leaves each tile's own pair in. With few results, a false pair can still lead."
  :logbook => "Press a heading to sort by it. What do the most colorful tanks have in common?"
}

view LeftoverSwitch(edit is_on: Bool) {
  tip = "Take away the effects that you've named, to see what they were hiding"

  <label data-tip={tip}>
    <input type="checkbox" role="switch" data-tip={tip} checked={edit @is_on}/>
    "Subtract my theory"
  </label>
}

view NextStep() {
  if session.game.next_season() is some(next) {
    <button class="primary" on.click={tanks.show_season(next)}>"Plan season {next + 1}"</button>
  } else {
    <button class="primary" on.click={screens.show(:reef)}>"Go to the reef"</button>
  }
}
