// Twelve Tanks of Coral, a game about designing experiments.
import icons { Icon }
import widgets/dialog
import widgets/tabs
import widgets/toasts
import widgets/tooltips
import ./art/coral { Gradients }
import ./keys
import ./rules/shown_warnings { shown_warnings }
import ./screens { Screen }
import ./session
import ./views/guide { HelpDialog }
import ./views/new_reef { NewReefDialog }
import ./views/notebook { NotebookScreen }
import ./views/reef { ReefScreen }
import ./views/tanks { TanksScreen }

// Only the New reef dialog can replace the game. Anything else that saves is a move, and
// `Saved.play` claims that a move keeps the reef and its results.
claim never uses Storage.set except [session.play, session.start_over]
claim never uses session.start_over except [NewReefDialog]

// A plan for which the planner shows a warning is run only if the player insists.
claim before session.play(move) {
  if move is :run_season(seen) {
    shown_warnings(seen.draft, seen.game.plans).is_empty() or dialog.confirm returned true
  }
}

// The game ends only if the player agrees.
claim before session.play(move) {
  if move is :treat_reef(_) { dialog.confirm returned true }
}

view Page() {
  var is_starting_over = false
  var shows_help = false

  <div class="page dark" on.keydown={keys.press(event)}>
    <Gradients/>
    <header class="masthead" id="masthead">
      <h1>"Twelve Tanks " <i>"of"</i> " Coral"</h1>
      <tabs.Tabs
        id="screens"
        aria-label="Screens"
        items={Screen.all}
        selected={screens.current}
        on.select={screens.show(value)}
      >
        view label(screen) { {screen.label} }
      </tabs.Tabs>
      <span class="reef-number end">"Reef " <b>{session.game.reef_number()}</b></span>
      <div class="row tools">
        <button class="small ghost" aria-label="How to play" on.click={@shows_help = true}>
          <Icon name={icons.circle_question_mark}/><span class="wide-only">"How to play"</span>
        </button>
        <button class="small ghost" aria-label="New reef" on.click={@is_starting_over = true}>
          <Icon name={icons.rotate_ccw}/><span class="wide-only">"New reef"</span>
        </button>
      </div>
    </header>
    <main>
      if session.is_damaged {
        <p class="alert warning damaged" role="alert">
          "Your saved game couldn't be read, so this is a new reef. It's saved from your first move."
        </p>
      }
      <tabs.Panel id="screens">
        match screens.current {
          :tanks => <TanksScreen/>
          :notebook => <NotebookScreen/>
          :reef => <ReefScreen on.play_again={@is_starting_over = true}/>
        }
      </tabs.Panel>
    </main>
    if @shows_help {
      <HelpDialog commands={keys.commands} on.close={@shows_help = false}/>
    }
    if @is_starting_over { <NewReefDialog on.close={@is_starting_over = false}/> }
    <dialog.ConfirmDialog/>
    <toasts.ToastList/>
    <tooltips.Tooltips/>
  </div>
}
