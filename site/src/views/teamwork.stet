// Looks for the two treatments that only work together.
import ../art/coral { Coral }
import ../rules/evidence { Reading, Square, mean, square }
import ../rules/lab { Pair, Treatment, pairs }
import ../session
import ./marks { Mark }
import ./wording { signed, whole }

// A bonus of this size gets the brightest tile.
const full_bonus = 26.0

pub view Teamwork(readings: List<Reading>) {
  var picked: Pair? = none

  live leader = pairs.max_by(pair => rank(square(readings, pair))) else pairs[0]
  live shown = @picked else session.theory.pair() else @leader

  <div class="teamwork">
    <div class="tiles">
      for at, treatment in Treatment.all key treatment {
        <span class="label" style.--row={at + 1} style.--column={at + 1}>
          <Mark treatment={treatment}/><small>{treatment.label}</small>
        </span>
      }
      for pair in pairs key pair {
        <Tile
          pair={pair}
          bonus={square(readings, pair).bonus()}
          aria-pressed={pair == @shown}
          on.click={@picked = pair}
        />
      }
    </div>
    <Closeup pair={@shown} square={square(readings, @shown)}/>
  </div>
}

fn rank(square: Square) -> u64 { square.bonus()?.ordered_bits() else 0 }

view Tile(pair: Pair, bonus: F64?, ...button) {
  live text = bonus.map(signed) else "?"

  <button
    class="plain tile"
    class.untested={bonus is none}
    style.--row={Int(pair.second) + 1}
    style.--column={Int(pair.first) + 1}
    style.--heat={((bonus else 0.0) / full_bonus).clamp(0.0, 1.0)}
    aria-label="{pair.label()}: {if bonus is none { "untested" } else { @text }}"
    ...
  >
    {@text}
  </button>
}

view Closeup(pair: Pair, square: Square) {
  <div class="closeup">
    <h3>{pair.label()}</h3>
    <div class="corners">
      <Corner label="Neither" readings={square.neither}/>
      <Corner label="{pair.first.label} only" readings={square.first}/>
      <Corner label="{pair.second.label} only" readings={square.second}/>
      <Corner label="Both" readings={square.both}/>
    </div>
    <p class="hint">{explain(square)}</p>
    <button
      disabled={session.is_over or session.theory.pair() == pair}
      on.click={session.name_pair(pair)}
    >
      if session.theory.pair() == pair { "This is your pair" } else { "Name these as the pair" }
    </button>
  </div>
}

view Corner(label: Str, readings: List<Reading>) {
  live average = mean(readings)

  <div class="corner" class.untested={@average is none}>
    <small>{label}</small>
    if @average is not none {
      <svg viewBox="-60 -88 120 94" aria-hidden="true"><Coral seed={2} color={@average}/></svg>
    }
    <b>{@average.map(whole) else "?"}</b>
    <small>{readings.size.with_noun("tank", "tanks")}</small>
  </div>
}

fn explain(square: Square) -> Text {
  if square.expected() is some(expected) and square.bonus() is some(bonus) {
    "If their effects just added up, both would give about {whole(expected)}. That makes their bonus {signed(bonus)}."
  } else {
    "To test a pair, you need at least one tank of each of these four kinds."
  }
}
