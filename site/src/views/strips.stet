// For each treatment and shelf, a plot of the tanks that had it against those that didn't.
import icons { Icon }
import ../rules/equipment { Factor, Shelf, Treatment, tank_label }
import ../rules/evidence { Comparison, Reading, compare, mean, tangled_with }
import ./marks { Mark }
import ./naming { RolePicker, SunnyPicker }
import ./wording { factor_name, join_with_and, signed, whole }

pub data Axis { low: F64, high: F64 }

pub const color_axis = Axis { low: 0.0, high: 100.0 }

pub fn axis_around_zero(readings: [Reading]) -> Axis {
  var reach = 20.0
  while readings.any(reading => reading.value.abs() > reach) { reach += 20.0 }
  Axis { low: -reach, high: reach }
}

fn Axis.place(self, value: F64) -> Text {
  "{(100.0 * (value - @low) / (@high - @low)).to_fixed(1)}%"
}

pub view Strips(readings: List<Reading>, axis: Axis) {
  <div class="strips">
    <div class="strip heading" aria-hidden="true">
      <span class="legend"><i class="with">"with"</i><i>"without"</i></span>
      <svg class="plot">
        for step in 0..=4 {
          value = axis.low + F64(step) * (axis.high - axis.low) / 4.0
          <text x={axis.place(value)} y="14">{whole(value)}</text>
        }
      </svg>
      <span class="difference">"Difference"</span>
      <span class="verdict">"Your verdict"</span>
    </div>
    for treatment in Treatment.all {
      <div class="strip {treatment.name}" id="strip-{treatment.name}">
        <b class="name"><Mark treatment={treatment}/>{treatment.label}</b>
        <WithAndWithout readings={readings} factor={:treatment(treatment)} axis={axis}/>
        <div class="verdict"><RolePicker treatment={treatment}/></div>
      </div>
    }
    for shelf in Shelf.all {
      <div class="strip shelf" id="strip-{shelf.name}">
        <b class="name"><span class="mark"><Icon name={icons.rows_3}/></span>{shelf.label}</b>
        <WithAndWithout readings={readings} factor={:shelf(shelf)} axis={axis}/>
      </div>
    }
    // Beside any one shelf, the picker would look like a verdict on that shelf.
    <div class="strip sun" id="strip-sunny">
      <b class="name"><span class="mark"><Icon name={icons.sun}/></span>"Which shelf is sunny?"</b>
      <div class="verdict"><SunnyPicker/></div>
    </div>
  </div>
}

view WithAndWithout(readings: List<Reading>, factor: Factor, axis: Axis) {
  live comparison = compare(readings, factor)
  live tangled = tangled_with(readings.map(reading => reading.trial), factor)

  <Plot comparison={@comparison} axis={axis}/>
  if @comparison.difference() is some(difference) {
    <span class="difference">
      <b>{signed(difference)}</b>
      if @comparison.margin() is some(margin) { " " <small>"± {whole(margin)}"</small> }
    </span>
    if not @tangled.is_empty() {
      <small class="tangle">
        "So far, this can't be told apart from {join_with_and(@tangled.map(factor_name))}."
      </small>
    }
  } else {
    <small class="difference">
      if @comparison.having.is_empty() { "Never tried" } else { "In every tank" }
    </small>
  }
}

pub view Plot(comparison: Comparison, axis: Axis) {
  <svg class="plot" role="img" aria-label={describe(comparison)}>
    for step in 0..=4 {
      <line class="grid" x1="{step * 25}%" x2="{step * 25}%" y2="100%"/>
    }
    if mean(comparison.having) is some(having) and mean(comparison.lacking) is some(lacking) {
      <line class="gap" x1={axis.place(lacking)} x2={axis.place(having)} y1="22" y2="22"/>
    }
    <Lane class="having" readings={comparison.having} axis={axis} middle={12}/>
    <Lane class="lacking" readings={comparison.lacking} axis={axis} middle={32}/>
  </svg>
}

view Lane(readings: List<Reading>, axis: Axis, middle: Int, ...g) {
  <g ...>
    // Each season has its own height, so that fewer dots hide each other.
    for reading in readings key (reading.trial.season, reading.trial.tank) {
      trial = reading.trial
      <circle
        cx={axis.place(reading.value)}
        cy={middle + 4 * (trial.season - 1)}
        r="3.2"
        data-tip="Season {trial.season + 1}, tank {tank_label(trial.tank)}: color {trial.color}"
      />
    }
    if mean(readings) is some(average) {
      <line
        class="mean"
        x1={axis.place(average)}
        x2={axis.place(average)}
        y1={middle - 10}
        y2={middle + 10}
      />
    }
  </g>
}

pub fn describe(comparison: Comparison) -> Text {
  "With it: {summary(comparison.having)}. Without it: {summary(comparison.lacking)}."
}

fn summary(readings: [Reading]) -> Text {
  average = mean(readings) else return "no tanks"
  "{readings.size.with_noun("tank", "tanks")}, averaging {whole(average)}"
}
