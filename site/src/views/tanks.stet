// The screen where seasons are planned and their results come in.
import icons { Icon }
import widgets/dialog
import ../rules/arrange { Order, arrange }
import ../rules/equipment { Season, Treatment, season_count, tank_count }
import ../rules/evidence { colors, compare }
import ../rules/saved { Saved }
import ../rules/shown_warnings { shown_warnings }
import ../screens
import ../session
import ./fill { FillTools }
import ./guide { Briefing, Stage }
import ./marks { Mark }
import ./planner { PairWeb, Warnings }
import ./rack { Rack }
import ./strips { Plot, color_axis, describe }
import ./wording { headline }

// The treatment that a press on a tank adds or removes, and whose tanks are outlined.
pub var held = Treatment.shade
var order = Order.shelf

// Until the player picks a season, the latest is shown.
var picked: Season? = none

live latest: Season = session.game.next_season() else session.game.plans.size - 1
live season: Season = min(@picked else @latest, @latest)
live results = session.trials.filter(trial => trial.season == @season)
live plan = session.game.plans.get(@season) else session.draft
pub live is_planning = @results.is_empty()

live stage: Stage = if @is_planning {
  :planning(@season)
} else if session.is_over {
  :hindsight
} else if @results.all(trial => trial.mix.size() == 0) {
  :untreated
} else {
  :results
}

pub fn hold(treatment: Treatment) { @held = treatment }

pub fn show_season(season: Season) {
  (@picked, @order) = (season, :shelf)
  if screens.current != :tanks { screens.show(:tanks) }
}

action run_season(season: Season, seen: Saved) {
  skip if running

  headlines = shown_warnings(seen.draft, seen.game.plans).map(headline)
  if not headlines.is_empty() {
    title = "Run season {season + 1} despite {headlines.size.with_noun("warning", "warnings")}?"
    detail = "{headlines.join(" ")} A season can't be run again."
    if not await dialog.confirm(title, detail, accept: "Run it anyway", decline: "Keep planning") {
      return
    }
  }

  show_season(season)
  session.run_season(seen)
  Window.scroll_into_view("rack")
}

pub view TanksScreen() {
  <Briefing stage={@stage}/>
  <div class="bench">
    <Tray/>
    <section class="tanks" id="rack" aria-label="Tanks">
      <header>
        <SeasonPicker/>
        if @is_planning { <FillTools held={@held}/> } else { <OrderPicker/> }
      </header>
      <Rack
        key={@season}
        plan={@plan}
        results={arrange(@results, @order, @held)}
        held={@held}
        is_by_shelf={@is_planning or @order == :shelf}
        sunny={session.game.answers()?.sunny}
        on.press={session.toggle(value, @held)}
      />
    </section>
    <aside class="panel" tabindex="-1">
      if @is_planning { <Planner/> } else { <SeasonSummary/> }
    </aside>
  </div>
}

view Tray() {
  <section class="tray" aria-label="Treatments">
    for treatment in Treatment.all {
      <button
        class="plain {treatment.name}"
        aria-label={treatment.label}
        data-tip={treatment.detail}
        data-tip-keys="{Int(treatment) + 1}"
        aria-pressed={treatment == @held}
        on.click={hold(treatment)}
      >
        <Mark treatment={treatment}/>
        <b>{treatment.label}</b>
        <small>"{@plan.tanks_with(treatment)}" <span>" of {tank_count} tanks"</span></small>
      </button>
    }
  </section>
}

view SeasonPicker() {
  <div class="segmented seasons" role="group" aria-label="Season">
    for season in 0..season_count {
      <button
        class="small"
        aria-pressed={season == @season}
        disabled={season > @latest}
        on.click={show_season(season)}
      >
        "Season {season + 1}"
      </button>
    }
  </div>
}

view OrderPicker() {
  <div class="segmented" role="group" aria-label="Arrange the tanks">
    for order in Order.all {
      <button class="small" aria-pressed={order == @order} on.click={@order = order}>
        "By {if order == :treatment { @held.label } else { order.name }}"
      </button>
    }
  </div>
}

view Planner() {
  <h2>"Plan season {@season + 1} of {season_count}"</h2>
  <p>
    "Press the tanks that should get "
    <b class="held {@held.name}">{@held.label}</b>
    ", and then pick another treatment."
  </p>
  <PairWeb plan={@plan} earlier={session.game.plans}/>
  <Warnings plan={@plan} earlier={session.game.plans}/>
  <button class="primary" on.click={run_season(@season, session.saved)}>
    <Icon name={icons.play}/>"Run season {@season + 1}"
  </button>
}

view SeasonSummary() {
  live comparison = compare(colors(@results), :treatment(@held))

  <h2>"Season {@season + 1} is in"</h2>
  <p class="hint">"Color is scored from 0 to 100. Pick a treatment to outline its tanks."</p>
  <div class="spotlight {@held.name}">
    <b><Mark treatment={@held}/>"{@held.label} this season"</b>
    <Plot comparison={@comparison} axis={color_axis}/>
    <p class="hint">{describe(@comparison)}</p>
  </div>

  <button class="primary" on.click={screens.show(:notebook)}>"Study the results"</button>
  if session.game.next_season() is some(next) {
    <button on.click={show_season(next)}>"Plan season {next + 1}"</button>
  } else {
    <button on.click={screens.show(:reef)}>"Go to the reef"</button>
  }
}
