// A picture of all hundred labs, in which one can be chosen to see its verdicts.
import icons { Icon }
import extra/data_table/cells { Cell }
import ../rules/replication { Replication }
import ../rules/verdicts { Outcome, outcome }
import ./conclusion { Conclusion }

// The picture has this many labs each way.
const side = 10

pub view LabGrid(found: Replication) {
  var chosen = Cell { line: 0, column: 0 }

  live number = number_at(@chosen)
  live theory = found.labs[@number - 1]

  fn choose(cell: Cell) {
    @chosen = cell
    Window.focus("lab-{number_at(cell)}")
  }

  fn press(key: KeyEvent) {
    // Alt and an arrow is the browser's Back or Forward.
    if key.alt { return }
    move = cells.move_for(key.key, is_jump: key.ctrl, is_right_to_left: false) else return
    key.prevent_default()
    choose(@chosen.after(move, last: Cell { line: side - 1, column: side - 1 }, page: side))
  }

  <div class="lab-grid">
    <section>
      <h3>"The hundred labs"</h3>
      <ul class="counts">
        for fared in Outcome.all {
          <li><Sign fared={fared}/>"{found.labs_that(fared)} {fared.name}"</li>
        }
      </ul>
      <div class="picture" role="grid" aria-label="The hundred labs" on.keydown={press(event)}>
        for line in 0..side {
          <div role="row">
            for column in 0..side {
              cell = Cell { line, column }
              lab = number_at(cell)
              fared = outcome(found.world, found.labs[lab - 1])
              <button
                class="plain"
                id="lab-{lab}"
                role="gridcell"
                aria-label="Lab {lab}: {fared.name}"
                aria-selected={cell == @chosen}
                tabindex={if cell == @chosen { 0 } else { -1 }}
                on.click={choose(cell)}
              >
                <Sign fared={fared}/>
              </button>
            }
          </div>
        }
      </div>
      <p class="hint">"Press a lab, or use the arrow keys, to see its verdicts."</p>
    </section>
    <section class="chosen" aria-live="polite" aria-atomic="true">
      <h3>"Lab {@number} {describe(outcome(found.world, @theory))}"</h3>
      <Conclusion world={found.world} theory={@theory}/>
    </section>
  </div>
}

fn number_at(cell: Cell) -> Int { cell.line * side + cell.column + 1 }

// Each outcome has its own shape and icon, so that it can be read without its color.
view Sign(fared: Outcome) {
  <span class="sign {fared.name}"><Icon name={icon_for(fared)}/></span>
}

table icon_for(fared: Outcome) -> icons.Drawing {
  :solved => icons.check
  :unsure => icons.circle_question_mark
  :misled => icons.x
}

table describe(fared: Outcome) -> Str {
  :solved => "solved the reef"
  :unsure => "is unsure"
  :misled => "is misled"
}
