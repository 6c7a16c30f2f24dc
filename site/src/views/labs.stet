// The part of the ending that tells the player's design from their luck and their reading.
import worker
import ../rules/game { Game }
import ../rules/inference { harmer_loss, helper_gain, partners_gain }
import ../rules/replication { Replication, replicate, sound_count }
import ../rules/theory { Theory }
import ../rules/verdicts { Outcome, outcome, overlooked }
import ../rules/world { sun_gain, untreated_color }
import ./conclusion { Conclusion }
import ./lab_grid { LabGrid }
import ./lab_tables { OverlappingPlans, SeasonTable, VerdictTable }
import ./question_labels { question_name }
import ./wording { join_with_and }

// `said` has the verdicts that the player handed in. Give this view the game as its key, so that it
// never shows one game's labs under another's ending.
pub view Labs(game: Game, said: Theory) {
  var found: Replication? = none

  // On a slow phone this could take over a second. So it's done here only if no worker can be
  // loaded, as when the network has gone.
  task run_labs {
    finished = game
    @found = await worker.run(() => replicate(finished)) else replicate(finished)
  }

  if @found is some(found) {
    <LabsPanel found={found} said={said}/>
  } else {
    <p class="panel hint" role="status">"A hundred labs are repeating your seasons…"</p>
  }
}

view LabsPanel(found: Replication, said: Theory) {
  <section class="panel labs">
    <hgroup>
      <h2>{found.appraisal().heading}</h2>
      <p>
        "A hundred labs ran your seasons on reef {found.world.number}, each with its own luck, and {found.labs_that(:solved)} solved it. A design is sound if at least {sound_count} do."
      </p>
    </hgroup>
    <Method/>
    <OwnResults found={found} said={said}/>
    <LabGrid found={found}/>
    <div class="tables">
      <section class="part">
        <h3>"How the labs did on each verdict"</h3>
        <VerdictTable found={found}/>
      </section>
      <section class="part">
        <h3>"How many had solved it after each season"</h3>
        <SeasonTable found={found}/>
        <p class="hint">
          "Each figure counts the earlier seasons' results too. The labs have the same luck with all three designs."
        </p>
        <OverlappingPlans/>
      </section>
    </div>
  </section>
}

view Method() {
  <p class="hint method">
    "Each lab tries all 1,890 theories that have the promised number of each role and one sunny shelf. A theory predicts a color of {untreated_color}, +{helper_gain} for each helper, −{harmer_loss} for the harmer, +{partners_gain} for both partners together and +{sun_gain} on its sunny shelf. "
    "The lab keeps every theory that has the smallest sum of squared misses, and leaves a verdict open if those disagree on it. It's "
    <b>"misled"</b>
    " if any verdict is wrong, or else "
    <b>"unsure"</b>
    " if any is open. Otherwise it has "
    <b>"solved"</b>
    " the reef."
  </p>
}

view OwnResults(found: Replication, said: Theory) {
  live missed = overlooked(found.world, found.own, said)

  <section class="part own">
    <h3>"What your own results pointed to"</h3>
    <p>{own_summary(outcome(found.world, found.own))}</p>
    <Conclusion world={found.world} theory={found.own}/>
    if not @missed.is_empty() {
      noun = if @missed.size == 1 { "answer" } else { "answers" }
      <p class="overlooked">
        "Your results held the {noun} for {join_with_and(@missed.map(question_name))}, which you got wrong or left open."
      </p>
    }
  </section>
}

table own_summary(fared: Outcome) -> Str {
  :solved => "Read as a lab would read them, your results solve the reef."
  :unsure => "Read as a lab would read them, your results get nothing wrong, but don't settle everything."
  :misled => "Read as a lab would read them, your results are misleading."
}
