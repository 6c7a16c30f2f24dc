// Looks for the two treatments that only work together.
import ../art/coral { Coral }
import ../rules/equipment { Pair, Treatment, pairs }
import ../rules/evidence { Reading, Square, colors, mean, square }
import ../rules/fit { evened_out }
import ../rules/game { Trial }
import ../rules/theory { Theory }
import ../session
import ./marks { Mark }
import ./wording { signed, whole }

// A bonus of this size gets the brightest tile.
const full_bonus = 26.0

// A pair is tangled if its size can't be told from the effects that are to be subtracted. Its
// square then says only how many tanks there are of each kind.
data Finding { key pair: Pair, square: Square, is_tangled: Bool }

fn finding_for(pair: Pair, trials: [Trial], subtracted: Theory) -> Finding {
  match evened_out(subtracted, trials, pair) {
    some(readings) => Finding { pair, square: square(readings, pair), is_tangled: false }
    none => Finding { pair, square: square(colors(trials), pair), is_tangled: true }
  }
}

fn Finding.bonus(self) -> F64? {
  if @is_tangled { none } else { @square.bonus() }
}

fn Finding.is_tested(self) -> Bool { @square.bonus() is not none }

pub view Teamwork(trials: List<Trial>, subtracted: Theory) {
  var picked: Pair? = none

  live findings = pairs.map(pair => finding_for(pair, trials, subtracted))
  live leader = @findings.max_by(finding => rank(finding))?.pair else pairs[0]
  live shown = @picked else session.theory.pair() else @leader

  <div class="teamwork">
    <div class="tiles">
      for at, treatment in Treatment.all key treatment {
        <span class="label" style.--row={at + 1} style.--column={at + 1}>
          <Mark treatment={treatment}/><small>{treatment.label}</small>
        </span>
      }
      for finding in @findings {
        <Tile
          finding={finding}
          aria-pressed={finding.pair == @shown}
          on.click={@picked = finding.pair}
        />
      }
    </div>
    <Closeup finding={finding_for(@shown, trials, subtracted)}/>
  </div>
}

fn rank(finding: Finding) -> u64 { finding.bonus()?.ordered_bits() else 0 }

view Tile(finding: Finding, ...button) {
  (pair, bonus) = (finding.pair, finding.bonus())
  why_none = if finding.is_tested() { "can't tell" } else { "untested" }

  <button
    class="plain tile"
    class.untested={bonus is none}
    style.--row={Int(pair.second) + 1}
    style.--column={Int(pair.first) + 1}
    style.--heat={((bonus else 0.0) / full_bonus).clamp(0.0, 1.0)}
    aria-label="{pair.label()}: {bonus.map(signed) else why_none}"
    ...
  >
    {bonus.map(signed) else "?"}
  </button>
}

view Closeup(finding: Finding) {
  (pair, square, is_tangled) = (finding.pair, finding.square, finding.is_tangled)

  <div class="closeup">
    <h3>{pair.label()}</h3>
    <div class="corners">
      <Corner label="Neither" readings={square.neither} is_tangled={is_tangled}/>
      <Corner label="{pair.first.label} only" readings={square.first} is_tangled={is_tangled}/>
      <Corner label="{pair.second.label} only" readings={square.second} is_tangled={is_tangled}/>
      <Corner label="Both" readings={square.both} is_tangled={is_tangled}/>
    </div>
    <p class="hint">{explain(finding)}</p>
    <button
      disabled={session.is_over or session.theory.pair() == pair}
      on.click={session.name_pair(pair)}
    >
      if session.theory.pair() == pair { "This is your pair" } else { "Name these as the pair" }
    </button>
  </div>
}

view Corner(label: Str, readings: List<Reading>, is_tangled: Bool) {
  live average = if is_tangled { none } else { mean(readings) }

  <div class="corner" class.untested={@average is none}>
    <small>{label}</small>
    if @average is not none {
      <svg viewBox="-60 -88 120 94" aria-hidden="true"><Coral seed={2} color={@average}/></svg>
    }
    <b>{@average.map(whole) else "?"}</b>
    <small>{readings.size.with_noun("tank", "tanks")}</small>
  </div>
}

fn explain(finding: Finding) -> Text {
  tangled = "So far, this pair's bonus can't be told apart from the effects that you've named. Those could explain the same tanks."
  untested = "To test a pair, you need at least one tank of each of these four kinds."
  if finding.is_tangled {
    return if finding.is_tested() { tangled } else { "{tangled} {untested}" }
  }

  if finding.square.expected() is some(expected) and finding.bonus() is some(bonus) {
    "If their effects just added up, both would give about {whole(expected)}. That makes their bonus {signed(bonus)}."
  } else {
    untested
  }
}
