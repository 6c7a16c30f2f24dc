// Twelve Tanks of Coral, a game about designing experiments.
import widgets/dialog
import widgets/tabs
import widgets/tooltips
import ./art/coral { Gradients }
import ./screens { Screen }
import ./views/notebook { NotebookScreen }
import ./views/reef { ReefScreen }
import ./views/tanks { TanksScreen }

view Page() {
  <div class="page dark">
    <Gradients/>
    <header class="masthead" id="masthead">
      <h1>"Twelve Tanks " <i>"of"</i> " Coral"</h1>
      <tabs.Tabs
        id="screens"
        aria-label="Screens"
        items={Screen.all}
        selected={screens.current}
        on.select={screens.show(value)}
      >
        view label(screen) { {screen.label} }
      </tabs.Tabs>
    </header>
    <main>
      <tabs.Panel id="screens">
        match screens.current {
          :tanks => <TanksScreen/>
          :notebook => <NotebookScreen/>
          :reef => <ReefScreen/>
        }
      </tabs.Panel>
    </main>
    <dialog.ConfirmDialog/>
    <tooltips.Tooltips/>
  </div>
}
