// Shows how well the player's theory accounts for the results.
import ../rules/fit { Cause, Estimate, Fit }
import ../rules/theory { Theory }
import ../rules/world { typical_luck }
import ./wording { signed }

// A true theory's typical miss, over three seasons, is under this about 49 times in 50.
const close_miss = 5.7

// With fewer results than this to spare, a wrong theory often fits as well as the true one.
const enough_spare = 12

pub view TheoryCheck(theory: Theory, fit: Fit) {
  <div class="check">
    <Predictions fit={fit}/>
    <div class="miss" class.close={fit.typical_miss() is some(miss) and miss <= close_miss}>
      <small>"Typical miss"</small>
      <b>{fit.typical_miss()?.to_fixed(1) else "none"}</b>
      <small>"Natural variation alone gives about {typical_luck}."</small>
    </div>
  </div>
  <p class="hint advice" role="status">{advice(theory, fit)}</p>
  if not fit.estimates.is_empty() {
    <ul class="estimates" aria-label="Effects, if your theory is right">
      for estimate in fit.estimates key estimate.cause {
        <li class.doubtful={is_doubtful(estimate, theory)}>
          "{cause_name(estimate.cause)} "
          <b>{estimate.size.map(signed) else "can't tell"}</b>
        </li>
      }
    </ul>
  }
}

// The better the theory, the closer the dots lie to the diagonal.
view Predictions(fit: Fit) {
  <svg
    class="predictions"
    viewBox="-11 -3 114 114"
    role="img"
    aria-label="Each tank's color, against the color that your theory predicts"
  >
    <rect width="100" height="100" rx="3"/>
    <path class="band" d="M0 100V91L91 0h9v9L9 100Z"/>
    <path class="diagonal" d="M0 100 100 0"/>
    for at, leftover in fit.leftovers key at {
      color = F64(leftover.trial.color)
      <circle
        cx={(color - leftover.value).clamp(0.0, 100.0).to_fixed(1)}
        cy={100.0 - color}
        r="1.9"
      />
    }
    <text x="50" y="109">"predicted color"</text>
    <text transform="translate(-4 50) rotate(-90)">"actual color"</text>
  </svg>
}

fn cause_name(cause: Cause) -> Text {
  match cause {
    :factor(:treatment(treatment)) => treatment.label
    :factor(:shelf(shelf)) => shelf.label
    :pair(pair) => pair.label()
  }
}

// Whether the size is unknown, or fails to stand out from luck in the way that the player said.
fn is_doubtful(estimate: Estimate, theory: Theory) -> Bool {
  size = estimate.size else return true
  harms = estimate.cause is :factor(:treatment(treatment)) and theory.role_of(treatment) == :harms
  (if harms { -size } else { size }) < typical_luck
}

fn advice(theory: Theory, fit: Fit) -> Str {
  partners = theory.named(:partner).size
  if partners > 0 and partners != 2 {
    "A pair counts only when exactly two treatments need a partner."
  } else if fit.estimates.is_empty() {
    "Give a verdict, and watch the dots. They gather on the line as your theory improves."
  } else if fit.estimates.any(estimate => is_doubtful(estimate, theory)) {
    "The results don't back up the verdicts in yellow."
  } else if fit.typical_miss() is some(miss) and miss > close_miss {
    "That's more than chance usually gives. Something may still be unexplained."
  } else if fit.spare < enough_spare {
    "It fits, but with so few results a wrong theory could too."
  } else {
    "It fits. What's left over looks like natural variation."
  }
}
