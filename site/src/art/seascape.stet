// The whole reef, with the boat that brings the recipe.
import random
import ./coral { Coral }

const width = 1200.0
const most_fish = 22

// One colony of the lantern coral. It does a little better or worse than the reef's average.
data Colony { key seed: Int, x: F64, y: F64, scale: F64, luck: F64, hue: Int }
data Fish { key id: Int, y: F64, scale: F64, seconds: F64, head_start: F64 }

// A bank of sand and rock, whose top is a wave about `level`.
data Bank { level: F64, phase: F64, colonies: Int, scale: F64 }

const banks = [
  Bank { level: 285.0, phase: 0.0, colonies: 15, scale: 0.62 },
  Bank { level: 345.0, phase: 2.4, colonies: 11, scale: 1.0 },
  Bank { level: 396.0, phase: 4.4, colonies: 7, scale: 1.55 },
]

fn Bank.top(self, x: F64) -> F64 {
  @level + 16.0 * (x / 150.0 + @phase).sin() + 6.0 * (x / 47.0 + 2.0 * @phase).sin()
}

fn Bank.outline(self) -> Text {
  var path = "M0 440"
  for step in 0..=80 {
    x = F64(step) * width / 80.0
    path.add("L{x} {@top(x).to_fixed(1)}")
  }

  path + "V440Z"
}

fn Bank.plant(self) -> List<Colony> {
  var rng = random.new(@colonies)
  List.filled_by(@colonies, at => {
    x = (F64(at) + 0.2 + 0.6 * rng.float()) * width / F64(@colonies)
    Colony {
      seed: 100 * @colonies + at,
      x,
      y: @top(x) + 6.0,
      scale: @scale * (0.75 + 0.45 * rng.float()),
      luck: 8.0 * rng.float() - 4.0,
      hue: rng.between(-22, 32),
    }
  })
}

fn school(size: Int) -> List<Fish> {
  var rng = random.new(3)
  List.filled_by(size, id => Fish {
    id,
    y: 185.0 + 110.0 * rng.float(),
    scale: 0.6 + 0.7 * rng.float(),
    seconds: 26.0 + 22.0 * rng.float(),
    head_start: rng.float(),
  })
}

// The fish come back as the reef does. `children` is drawn on the boat's deck.
pub view Seascape(color: Int?, percent_restored: Int, children: view()) {
  <svg
    class="seascape"
    viewBox="0 0 {width} 420"
    preserveAspectRatio="xMaxYMid slice"
    role="img"
    aria-label={
      if color is some(score) { "The reef, with a color of {score}" } else { "The bleached reef" }
    }
  >
    <rect class="sky" width={width} height="70"/>
    <g transform="translate(1010 56)">
      <g class="boat">
        children()
        <path class="cabin" d="M34-8v-24h26l10 24Z"/>
        <path class="window" d="M41-26h14l5 11H41Z"/>
        <path class="hull" d="M-84-9H96L76 14H-74Z"/>
      </g>
    </g>
    <path fill="url(#water)" d="M0 62q50-8 100 0{"t100 0".repeat(11)}V420H0Z"/>
    <path
      class="rays"
      fill="url(#beam)"
      d="M520 66h60L430 400H290ZM690 66h34L660 400H580ZM830 66h70L900 400H770ZM1110 66h40l40 338h-90Z"
    />
    for at, bank in banks key at {
      <g class="bank depth-{at}">
        for colony in bank.plant() {
          <Coral
            seed={colony.seed}
            color={color.map(score => F64(score) + colony.luck)}
            transform="translate({colony.x.to_fixed(1)} {colony.y.to_fixed(1)}) scale({colony.scale.to_fixed(2)})"
            style.--hue={colony.hue}
            style.--distance={1.0 - colony.x / width}
          />
        }
        <path class="ground" d={bank.outline()}/>
      </g>
    }
    for fish in school(max(0, percent_restored) * most_fish / 100) { <Swimmer fish={fish}/> }
  </svg>
}

view Swimmer(fish: Fish) {
  <g
    class="fish kind-{fish.id % 3}"
    class.leftward={fish.id % 2 == 1}
    style.--seconds={fish.seconds}
    style.--head-start={fish.head_start}
  >
    <g transform="translate(0 {fish.y.to_fixed(0)}) scale({fish.scale.to_fixed(2)})">
      <path d="M14 0Q4-13-9-2l-8-6q3 8 0 16l8-6Q4 13 14 0Z"/>
      <path class="stripe" d="M2-6q2 6 0 12"/>
      <circle cx="8" cy="-1.5" r="1.2"/>
    </g>
  </g>
}
