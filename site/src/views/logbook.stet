// Every result, in a table that can be sorted and taken away.
import browser
import fields
import icons { Icon }
import extra/data_table
import ../art/coral { vividness }
import ../rules/equipment { Mix, Treatment, season_count, shelf_of, tank_count, tank_label }
import ../rules/evidence { Reading }
import ../rules/game { Trial }
import ./marks { MixMarks, describe_mix }
import ./wording { signed }

data Row {
  season: Int,
  tank: Text,
  treatments: Text,
  color: Int,
  leftover: F64,
  mix: List<Treatment>,
}

Row is fields.Fields

fn row_for(leftover: Reading) -> Row {
  trial = leftover.trial
  Row {
    season: trial.season + 1,
    tank: tank_label(trial.tank),
    treatments: describe_mix(trial.mix),
    color: trial.color,
    leftover: leftover.value,
    mix: trial.mix.treatments(),
  }
}

// `leftovers` has every result, with the part of it that the player's theory leaves unexplained.
pub view Logbook(leftovers: List<Reading>, shows_leftovers: Bool) {
  // One page holds every result.
  var query = data_table.Query { page_size: season_count * tank_count }

  live columns = [
    data_table.column("season", "Season"),
    data_table.column("tank", "Tank"),
    data_table.column("color", "Color"),
    data_table.column("leftover", "Leftover"),
    data_table.column("treatments", "Treatments"),
  ].filter(column => shows_leftovers or column.field != "leftover")

  live table = data_table.table(
    leftovers.map(row_for),
    row => "{row.season} {row.tank}",
    @columns,
    @query,
    on.query: @query = value,
  )

  <data_table.Table
    table={@table}
    class="logbook"
    label="Results"
    cards={false}
    style.max-height="30rem"
  >
    view cell(row, field) {
      match field {
        "treatments" => <span class="given">
          <MixMarks mix={Mix.of(row.mix)}/><span class="names">{row.treatments}</span>
        </span>
        "color" => <span class="swatch" style.--life={vividness(F64(row.color))}>{row.color}</span>
        "leftover" => <span class="leftover">{signed(row.leftover)}</span>
        else => "{@table.cell_text(row, field)}"
      }
    }
  </data_table.Table>
}

pub view DownloadButton(trials: List<Trial>) {
  <button class="small" on.click={Files.download(File([to_csv(trials)], "coral-trials.csv"))}>
    <Icon name={icons.download}/>"Download CSV"
  </button>
}

// Each treatment has a column of ones and zeros, as a statistics program expects. No value can
// hold a comma or a quote, so none is escaped.
fn to_csv(trials: [Trial]) -> Text {
  var text = "season,tank,shelf,{Treatment.all.map(treatment => treatment.name).join(",")},color\n"
  for trial in trials {
    given = Treatment.all.map(treatment => if trial.mix.has(treatment) { "1" } else { "0" })
    text.add("{trial.season + 1},{tank_label(trial.tank)},{shelf_of(trial.tank).name},")
    text.add("{given.join(",")},{trial.color}\n")
  }

  text
}
