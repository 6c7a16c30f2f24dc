// Starts another game, on a random reef or on one that's chosen by its number.
import widgets/dialog
import ../rules/world { ReefNumber }
import ../session
import ./tanks

pub view NewReefDialog(on.close) {
  var typed = ""
  var has_problem = false

  fn start() {
    number = if @typed.is_blank() { some(session.random_reef()) } else { read_number(@typed) }
    if number is some(valid) {
      on.close()
      session.start_over(valid)
      tanks.show_season(0)
    } else {
      @has_problem = true
    }
  }

  <dialog.Dialog aria-label="Start a new reef" on.close={on.close()}>
    <form on.submit={start()}>
      // If the field had the focus, a second Enter on New reef would erase the game.
      <h2 tabindex="-1" autofocus>"Start a new reef"</h2>
      <p>"You're on reef {session.game.reef_number()}. Your work on it will be lost."</p>
      <label>
        "Reef number"
        <input
          inputmode="numeric"
          placeholder="Any"
          aria-invalid={@has_problem}
          value={edit @typed}
        />
      </label>
      if @has_problem {
        <p class="danger" role="alert">"Use a whole number from 1 to 9999, or leave it blank."</p>
      } else {
        <p class="hint">
          "Everyone who enters the same number gets the same reef, so a class can compare designs."
        </p>
      }
      <footer>
        <button type="button" on.click={on.close()}>"Cancel"</button>
        <button class="primary">"Start"</button>
      </footer>
    </form>
  </dialog.Dialog>
}

fn read_number(text: Str) -> ReefNumber? { ReefNumber.of(try text.trim().to_int()) }
