// The lantern coral, drawn inside an SVG.
import ./branches

// How vivid a color score looks, from 0 to 1. Nearly all results lie between these two scores.
pub fn vividness(color: F64) -> F64 { ((color - 14.0) / 64.0).clamp(0.0, 1.0) }

// A coral with no `color` is bleached. CSS fades it from one color to the next.
pub view Coral(seed: Int, color: F64?, ...g) {
  live shape = branches.grow(seed)
  live life = color.map(score => vividness(score)) else 0.0

  <g class="coral" style.--life={@life} ...>
    <circle class="halo" cy="-40" r="62" fill="url(#halo)"/>
    for index, patch in @shape.patches key index {
      <path class="branches" d={patch.path} stroke-width={patch.width} style.--lag={patch.lag}/>
    }
    <path class="lanterns" d={@shape.tips}/>
  </g>
}

// The page draws these once, for all of its pictures.
pub view Gradients() {
  <svg class="gradients" aria-hidden="true">
    <radialGradient id="halo">
      <stop offset="0" stop-color="#ff5d86" stop-opacity="0.5"/>
      <stop offset="1" stop-color="#ff5d86" stop-opacity="0"/>
    </radialGradient>
    <linearGradient id="water" x2="0" y2="1">
      <stop offset="0" stop-color="#17708a"/>
      <stop offset="1" stop-color="#0a3550"/>
    </linearGradient>
    <linearGradient id="beam" x2="0" y2="1">
      <stop offset="0" stop-color="#fff3b8" stop-opacity="0"/>
      <stop offset="0.15" stop-color="#fff3b8" stop-opacity="0.42"/>
      <stop offset="1" stop-color="#fff3b8" stop-opacity="0"/>
    </linearGradient>
  </svg>
}
