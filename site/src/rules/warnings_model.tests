// A plain model of the planner's warnings, and the tests that compare the rules with it.
// views/planner.tests compares the page with it too.
import ../views/wording { headline }
import ./equipment { Treatment }
import ./examples { Pattern, patterned_plan }
import ./shown_warnings { shown_warnings }
import ./warnings { all_warnings }

const names: [Str; 10] = [
  "Shade", "Current", "Snails", "Plankton", "Minerals", "Chill", "Moonlight",
  "the top shelf", "the middle shelf", "the bottom shelf",
]

// A row for each of the ten names.
fn model_rows(patterns: [Pattern]) -> List<Text> {
  (patterns + [Pattern.top, :middle, :bottom]).map(pattern => "{pattern.row}")
}

fn reversed(row: Str) -> Text { row.replace("x", "o").replace(".", "x").replace("o", ".") }

// What the planner should say, worked out from the rows as text, with none of the rules' code.
pub fn model_headlines(patterns: [Pattern], earlier: [[Pattern; 7]]) -> List<Text> {
  rows = model_rows(patterns)
  past = earlier.map(season => model_rows(season))
  var identical = List<Text>(), others = List<Text>()
  for at, row in rows[..7] {
    twins = List.filled_by(10, other => other).filter(other => rows[other] == row)
    if twins.size > 1 and twins[0] == at {
      leading = twins[..twins.size - 1].map(twin => names[twin]).join(", ")
      identical.push("{leading} and {names[twins[twins.size - 1]]} have identical assignments.")
    }

    was_tried = past.any(then => then[at].has('x') and then[at].has('.'))
    if not row.has('x') {
      if twins.size == 1 and not was_tried { others.push("{names[at]} isn't in any tank.") }
    } else if not row.has('.') {
      if twins.size == 1 and not was_tried { others.push("{names[at]} is in every tank.") }
    }

    for other in at + 1..10 {
      // No tank and every tank count only if each has a warning of its own, and it's answered.
      do_count = (row.has('x') and row.has('.')) or [at, other].all(one => {
        rows.count(twin => twin == rows[one]) == 1
          and past.any(then => then[one].has('x') and then[one].has('.'))
      })

      were_apart = past.any(then => then[other] != then[at] and then[other] != reversed(then[at]))
      if rows[other] == reversed(row) and do_count and not were_apart {
        others.push("{names[at]} and {names[other]} are exact opposites.")
      }
    }
  }

  identical + others
}

test "the planner's list is just what a plain model says" (
  patterns: [Pattern; 7],
  first: [Pattern; 7],
  second: [Pattern; 7],
) {
  plan = patterned_plan(patterns)

  // The planner chooses between its two green notes by this.
  expect all_warnings(plan).is_empty() == model_headlines(patterns, []).is_empty()

  // Seasons that are drawn afresh answer most warnings, so a repeat of this plan is tried too.
  histories: List<List<[Pattern; 7]>> = [
    [],
    [first],
    [first, second],
    [patterns],
    [patterns, first],
  ]
  for earlier in histories {
    expect shown_warnings(plan, earlier.map(season => patterned_plan(season))).map(headline)
      == model_headlines(patterns, earlier)
  }
}

// Plans that are drawn afresh seldom have two such treatments that were never separated.
test "the list is what the model says when one treatment is in no tank and another in all" (
  patterns: [Pattern; 7],
  first: [Pattern; 7],
  absent: Treatment,
  constant: Treatment,
  history: (Pattern, Pattern),
) {
  var now = patterns, then = first
  (now[Int(absent)], now[Int(constant)]) = (:nowhere, :everywhere)
  for before in [history, (history.0, history.0), (:left, :right)] {
    (then[Int(absent)], then[Int(constant)]) = before
    expect shown_warnings(patterned_plan(now), [patterned_plan(then)]).map(headline)
      == model_headlines(now, [then])
  }
}
