// The screen where seasons are planned and their results come in.
import ../rules/lab { Treatment, tank_count }
import ../rules/plan { Plan }
import ../session
import ./fill { FillTools }
import ./marks { Mark }
import ./planner { PairWeb, Warnings }
import ./rack { Rack }

// The treatment that a press on a tank adds or removes.
var held = Treatment.shade

pub view TanksScreen() {
  <div class="bench">
    <Tray plan={session.draft}/>
    <section class="tanks" aria-label="Tanks">
      <header><FillTools held={@held}/></header>
      <Rack plan={session.draft} held={@held} on.press={session.toggle(value, @held)}/>
    </section>
    <aside class="panel">
      <h2>"Planner"</h2>
      <PairWeb plan={session.draft} earlier={session.game.plans}/>
      <Warnings plan={session.draft} earlier={session.game.plans}/>
    </aside>
  </div>
}

view Tray(plan: Plan) {
  <section class="tray" aria-label="Treatments">
    for treatment in Treatment.all {
      <button
        class="plain {treatment.name}"
        aria-label={treatment.label}
        aria-pressed={treatment == @held}
        on.click={@held = treatment}
      >
        <Mark treatment={treatment}/>
        <b>{treatment.label}</b>
        <small>"{plan.tanks_with(treatment)}" <span>" of {tank_count} tanks"</span></small>
      </button>
    }
  </section>
}
