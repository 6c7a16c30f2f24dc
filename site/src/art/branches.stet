// Grows the outline of a coral from a seed.
import random { Rng }

const deepest = 4
const arm_angles = [-0.72, 0.0, 0.72]

// Some branches that are drawn with one stroke. A patch with more `lag` gets its color later.
pub data Patch { path: Text = "", width: F64, lag: F64 }

// A coral stands on the origin, and is about 100 wide and 80 high.
pub data Shape { patches: List<Patch>, tips: Text = "" }

data Shoot { x: F64, y: F64, angle: F64, length: F64, arm: Size, depth: Size }

pub fn grow(seed: Int) -> Shape {
  var rng = random.new(seed), shape = Shape { patches: [] }
  for _ in arm_angles {
    arm_lag = rng.float() * 0.2 - 0.1
    for depth in 0..=deepest {
      lag = arm_lag + 0.05 * (F64(depth) - 2.0)
      shape.patches.push(Patch { width: 8.5 * 0.78.pow(F64(depth)), lag })
    }
  }

  for arm, angle in arm_angles {
    length = 24.0 - 6.0 * angle.abs()
    shape.add(Shoot { x: 0.0, y: 0.0, angle, length, arm, depth: 0 }, edit rng)
  }

  shape
}

fn Shape.add(edit self, shoot: Shoot, edit rng: Rng) {
  length = shoot.length * (0.8 + 0.4 * rng.float())
  (x, y) = (shoot.x + length * shoot.angle.sin(), shoot.y - length * shoot.angle.cos())

  // Each branch sets out sideways, and bends up toward the light.
  bend_x = shoot.x + 0.7 * (x - shoot.x)
  bend_y = shoot.y + 0.35 * (y - shoot.y)
  edit patch = @patches[shoot.arm * (deepest + 1) + shoot.depth]
  patch.path.add("M{point(shoot.x, shoot.y)}Q{point(bend_x, bend_y)} {point(x, y)}")

  if shoot.depth == deepest or (shoot.depth >= 2 and rng.chance(0.3)) {
    @tips.add("M{point(x, y)}h.01")
    return
  }

  for side in [-1.0, 1.0] {
    angle = 0.88 * shoot.angle + side * (0.3 + 0.3 * rng.float())
    @add(
      Shoot { ..shoot, x, y, angle, length: shoot.length * 0.77, depth: shoot.depth + 1 },
      edit rng,
    )
  }
}

fn point(x: F64, y: F64) -> Text { "{x.to_fixed(1)} {y.to_fixed(1)}" }

expect grow(1) == grow(1) and grow(1) != grow(2)
