// The labs' figures verdict by verdict, and season by season beside two other designs.
import fields
import extra/data_table
import ../rules/equipment { Season, Treatment, season_count, tank_label }
import ../rules/plan { overlapping }
import ../rules/replication { Replication }
import ../rules/verdicts { questions }
import ./question_labels { QuestionLabel, question_name }

data VerdictRow { name: Text, at: Int, right: Int, open: Int, wrong: Int }
VerdictRow is fields.Fields

pub view VerdictTable(found: Replication) {
  live rows = List.filled_by(questions.size, at => {
    VerdictRow {
      name: question_name(questions[at]),
      at,
      right: found.labs_with(questions[at], :right),
      open: found.labs_with(questions[at], :open),
      wrong: found.labs_with(questions[at], :wrong),
    }
  })

  live columns = [
    data_table.column("name", "Verdict", sortable: false),
    data_table.column("right", "Right", sortable: false),
    data_table.column("open", "Open", sortable: false),
    data_table.column("wrong", "Wrong", sortable: false),
  ]

  live table = data_table.table(@rows, row => row.name, @columns)

  <data_table.Table table={@table} class="figures by-verdict" label="Labs by verdict" cards={false}>
    view cell(row, field) {
      if field == "name" {
        <QuestionLabel question={questions[row.at]}/>
      } else {
        "{@table.cell_text(row, field)}"
      }
    }
  </data_table.Table>
}

// Each column's field is its season's number, from 0.
fn season_columns(seasons: Size, numeric: Bool) -> List<data_table.Column> {
  List.filled_by(seasons, at => {
    data_table.column("{at}", "Season {at + 1}", sortable: false, numeric: numeric, has_data: false)
  })
}

data DesignRow { name: Text, solved: List<Int> }
DesignRow is fields.Fields

pub view SeasonTable(found: Replication) {
  live rows = found.progress.map(each => DesignRow { name: each.design.label, solved: each.solved })
  live columns = [data_table.column("name", "Design", sortable: false)]
    + season_columns(@rows[0].solved.size, numeric: true)

  live table = data_table.table(@rows, row => row.name, @columns)

  <data_table.Table table={@table} class="figures by-season" label="Labs by season" cards={false}>
    view cell(row, field) {
      if field.to_int() is some(season) { "{row.solved[season]}" } else { {row.name} }
    }
  </data_table.Table>
}

data PlanRow { treatment: Treatment }
PlanRow is fields.Fields

pub view OverlappingPlans() {
  live rows = Treatment.all.map(treatment => PlanRow { treatment })
  live columns = [data_table.column("treatment", "Treatment", sortable: false)]
    + season_columns(season_count, numeric: false)

  live table = data_table.table(@rows, row => row.treatment.name, @columns)

  <details>
    <summary>"See Overlapping's plans"</summary>
    <p class="hint">
      "Every treatment gets two tanks on each shelf. After season 1, each takes the tanks that the one below it had, and Moonlight takes Shade's."
    </p>
    <data_table.Table
      table={@table}
      class="figures plans"
      label="Overlapping's plans"
      cards={false}
    >
      view cell(row, field) {
        if field.to_int() is some(season) {
          {overlapping_tanks(row.treatment, season)}
        } else {
          <QuestionLabel question={:role(row.treatment)}/>
        }
      }
    </data_table.Table>
  </details>
}

fn overlapping_tanks(treatment: Treatment, season: Season) -> Text {
  var labels = List<Text>()
  for tank, mix in overlapping(season).mixes {
    if mix.has(treatment) { labels.push(tank_label(tank)) }
  }

  labels.join(" ")
}
