// What doesn't depend on the game: the sky, the hills, the trees and the snow.
import random

data Speck { x: Int, y: Int, radius: F64 }

fn scatter(seed: Int, count: Int, width: Int, height: Int) -> List<Speck> {
  var rng = random.new(seed), specks = List<Speck>()
  for _ in 0..count {
    specks.push(Speck { x: rng.below(width), y: rng.below(height), radius: 0.6 + rng.float() })
  }

  specks
}

const stars = scatter(1, 90, 1200, 170)
const forest = scatter(2, 110, 2600, 22)
const flakes = scatter(3, 60, 1200, 340)

pub view Sky() {
  <linearGradient id="sky" x2="0" y2="1">
    <stop offset="0" stop-color="#0a1030"/>
    <stop offset="0.45" stop-color="#1f2c66"/>
    <stop offset="0.72" stop-color="#55508f"/>
  </linearGradient>
  <radialGradient id="halo">
    <stop offset="0.2" stop-color="#dfe6ff" stop-opacity="0.3"/>
    <stop offset="1" stop-color="#dfe6ff" stop-opacity="0"/>
  </radialGradient>
  <rect width="1200" height="340" fill="url(#sky)"/>
  for i, star in stars key i {
    <circle class="star" cx={star.x} cy={star.y} r={star.radius * 0.75}/>
  }

  <circle cx="452" cy="68" r="90" fill="url(#halo)"/>
  <circle class="moon" cx="452" cy="68" r="24"/>
  <path class="craters" d="M 444 60 v 0 M 461 72 v 0 M 448 79 v 0"/>
}

pub view Hills() {
  <path
    class="far"
    d="M 0 190 Q 150 120 330 172 T 700 168 T 1080 160 T 1460 170 T 1840 150 V 340 H 0 Z"
  />
}

pub view Forest() {
  for i, tree in forest key i {
    <path
      class="fir"
      d="M -11 0 L -5 -12 H -8 L 0 -32 L 8 -12 H 5 L 11 0 Z"
      transform="translate({tree.x} {228 + tree.y / 2}) scale({tree.radius})"
    />
  }

  <path
    class="field"
    d="M 0 226 Q 200 214 400 226 T 800 226 T 1200 226 T 1600 226 T 2000 226 T 2600 226 V 340 H 0 Z"
  />
}

pub view Ground() {
  <linearGradient id="snow" x2="0" y2="1">
    <stop offset="0" stop-color="#8794cc"/>
    <stop offset="1" stop-color="#c5cff0"/>
  </linearGradient>
  <rect y="262" width="1200" height="78" fill="url(#snow)"/>
}

// It stands on the origin.
pub view Pine(x: Int, y: Int, size: F64 = 1.0) {
  <g transform="translate({x} {y}) scale({size})">
    <rect class="trunk" x="-4" y="-16" width="8" height="16"/>
    for tier in 0..3 {
      <g transform="translate(0 {-12 - tier * 25}) scale({1.0 - 0.22 * F64(tier)})">
        <path class="bough" d="M -38 0 Q 0 8 38 0 L 0 -52 Z"/>
        <path class="drift" d="M 0 -53 L 24 -19 q -8 5 -13 -3 q -6 9 -14 1 q -9 8 -21 2 Z"/>
      </g>
    }
  </g>
}

// Each layer is drawn twice, one above the other, so that it can fall for ever without a seam.
pub view Snowfall() {
  for layer in 0..2 {
    <g class="snowfall" class.near={layer == 1}>
      for i, flake in flakes key i {
        x = (flake.x + layer * 500) % 1200
        radius = flake.radius * (1.0 + 0.6 * F64(layer))
        <circle cx={x} cy={flake.y} r={radius}/>
        <circle cx={x} cy={flake.y - 340} r={radius}/>
      }
    </g>
  }
}
