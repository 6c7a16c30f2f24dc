// Looks for the two treatments that only work together.
import ../art/coral { Coral }
import ../rules/equipment { Pair, Treatment, pairs }
import ../rules/game { Trial }
import ../rules/pair_findings { Bonus, Kind, PairFinding, leading_pair, pair_findings }
import ../rules/theory { Theory }
import ../session
import ./marks { Mark }
import ./wording { signed, whole }

// A bonus of this size gets the brightest tile.
const full_bonus = 26.0

pub view Teamwork(trials: List<Trial>, subtracted: Theory?) {
  var picked: Pair? = none

  live findings = pair_findings(trials, subtracted)
  live shown = @picked else session.theory.pair() else leading_pair(@findings) else pairs[0]

  <div class="teamwork">
    <div class="tiles">
      for at, treatment in Treatment.all key treatment {
        <span class="label" style.--row={at + 1} style.--column={at + 1}>
          <Mark treatment={treatment}/><small>{treatment.label}</small>
        </span>
      }
      for finding in @findings {
        <Tile
          finding={finding}
          aria-pressed={finding.pair == @shown}
          on.click={@picked = finding.pair}
        />
      }
    </div>
    if @findings.first_where(each => each.pair == @shown) is some(finding) {
      <Closeup finding={finding}/>
    }
  </div>
}

view Tile(finding: PairFinding, ...button) {
  (pair, bonus) = (finding.pair, finding.size())
  why_none = if finding.bonus is :masked { "can't tell" } else { "untested" }

  <button
    class="plain tile"
    class.untested={bonus is none}
    style.--row={Int(pair.second) + 1}
    style.--column={Int(pair.first) + 1}
    style.--heat={((bonus else 0.0) / full_bonus).clamp(0.0, 1.0)}
    aria-label="{pair.label()}: {bonus.map(signed) else why_none}"
    ...
  >
    {bonus.map(signed) else "?"}
  </button>
}

view Closeup(finding: PairFinding) {
  pair = finding.pair

  <div class="closeup">
    <h3>{pair.label()}</h3>
    <div class="corners">
      <Corner label="Neither" kind={finding.kinds[0]}/>
      <Corner label="{pair.first.label} only" kind={finding.kinds[1]}/>
      <Corner label="{pair.second.label} only" kind={finding.kinds[2]}/>
      <Corner label="Both" kind={finding.kinds[3]}/>
    </div>
    <p class="hint">{explain(finding.bonus)}</p>
    <button
      disabled={session.is_over or session.theory.pair() == pair}
      on.click={session.name_pair(pair)}
    >
      if session.theory.pair() == pair { "This is your pair" } else { "Name these as the pair" }
    </button>
  </div>
}

view Corner(label: Str, kind: Kind) {
  <div class="corner" class.untested={kind.average is none}>
    <small>{label}</small>
    if kind.average is not none {
      <svg viewBox="-60 -88 120 94" aria-hidden="true"><Coral seed={2} color={kind.average}/></svg>
    }
    <b>{kind.average.map(whole) else "?"}</b>
    <small>{kind.tanks.with_noun("tank", "tanks")}</small>
  </div>
}

fn explain(bonus: Bonus) -> Text {
  masked = "So far, this pair's bonus can't be told apart from the effects that you've named. Those could explain the same tanks."
  untested = "To test a pair, you need at least one tank of each of these four kinds."
  match bonus {
    :known(size, expected) => {
      "If their effects just added up, both would give about {whole(expected)}. That makes their bonus {signed(size)}."
    }
    :untested => untested
    :masked => masked
    :masked_and_untested => "{masked} {untested}"
  }
}
