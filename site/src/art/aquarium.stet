// One tank, with its coral and whatever treatments it has.
import ../rules/equipment { Mix, Treatment }
import ./coral { Coral }

pub view Aquarium(seed: Int, mix: Mix, color: F64?, is_sunny: Bool) {
  <svg class="aquarium" viewBox="0 0 160 120" aria-hidden="true">
    <rect class="glass" width="160" height="120"/>
    <path fill="url(#water)" d="M0 12q20-4 40 0t40 0 40 0 40 0V120H0Z"/>
    if is_sunny {
      <path
        class="sunbeams"
        fill="url(#beam)"
        d="M70 0h34L52 120H2ZM116 0h20L98 120H68ZM146 0h14v20l-28 100h-20Z"
      />
    }
    <path class="sand" d="M0 109q30-7 62-3t98-1v15H0Z"/>
    for treatment in mix.treatments() {
      <g class="gear {treatment.name}"><Gear treatment={treatment}/></g>
    }
    // The coral is in front, so that nothing tints its color.
    <Coral seed={seed} color={color} transform="translate(80 104) scale(1.04)"/>
    <path class="rock" d="M62 113q1-11 14-12 17-3 23 12Z"/>
    <path class="glint" d="M6 22v34M6 62v6"/>
  </svg>
}

view Gear(treatment: Treatment) {
  match treatment {
    :shade => {
      <path class="shadow" d="M0 8h160v34q-80 16-160 0Z"/>
      <path d="M0 0h160v10q-10 10-20 0-10 10-20 0-10 10-20 0-10 10-20 0-10 10-20 0-10 10-20 0-10 10-20 0-10 10-20 0Z"/>
    }
    :current => <path d="M0 42q20-8 40 0t40 0 40 0 40 0M0 66q20 8 40 0t40 0 40 0 40 0M0 90q20-8 40 0t40 0 40 0 40 0"/>
    :snails => {
      <Snail transform="translate(20 112)"/>
      <Snail transform="translate(48 116) scale(-0.75 0.75)"/>
    }
    :plankton => <path d="M14 50h.1M24 36h.1M20 72h.1M34 86h.1M12 88h.1M46 26h.1M112 26h.1M140 58h.1M150 74h.1M132 80h.1M120 92h.1M148 48h.1M40 96h.1M78 22h.1"/>
    :minerals => {
      <path d="M130 114l-3-18 7-9 6 9-2 18ZM139 114l4-14 7-4 1 8-6 10ZM128 114l-9-8-1-7 7 3 5 12Z"/>
      <path class="facet" d="M134 87l6 9-2 18h-4Z"/>
    }
    :chill => {
      <rect x="12" y="14" width="14" height="14" rx="3" transform="rotate(-12 19 21)"/>
      <rect x="29" y="12" width="11" height="11" rx="3" transform="rotate(16 34 17)"/>
    }
    :moonlight => {
      <circle class="glow" cx="140" cy="30" r="15"/>
      <path d="M142 20a10 10 0 1 0 8 14 9 9 0 0 1-8-14Z"/>
    }
  }
}

view Snail(...g) {
  <g ...>
    <path class="foot" d="M-9 0H8q4 0 4-7m0 0 2-4m-2 4-2-4"/>
    <circle cy="-7" r="7"/>
    <path class="whorl" d="M0-7a1.5 1.5 0 1 1 2 2 4 4 0 1 1 1-6"/>
  </g>
}
