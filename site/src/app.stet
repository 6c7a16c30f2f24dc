// Twelve Tanks of Coral, a game about designing experiments.
import widgets/dialog
import widgets/tooltips
import ./art/coral { Gradients }
import ./views/tanks { TanksScreen }

view Page() {
  <div class="page dark">
    <Gradients/>
    <header class="masthead"><h1>"Twelve Tanks " <i>"of"</i> " Coral"</h1></header>
    <main><TanksScreen/></main>
    <dialog.ConfirmDialog/>
    <tooltips.Tooltips/>
  </div>
}
