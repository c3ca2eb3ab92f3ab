// The buildings along the lane. Each has the middle of its doorstep at the origin.
import ./figures { Figure }
import ./landscape { Pine }
import ./singers { Caroler }

const walls: List<Literal> = [
  "#6b4a5e", "#4b5a80", "#7a5a4a", "#48656b", "#67578a", "#7b4d4d", "#59634f",
]

// It's dark until someone comes home, and then they stand at the window.
pub view Cottage(number: Int, resident: Caroler?, is_open: Bool) {
  live is_tall = number % 2 == 1
  live eaves = if @is_tall { -142 } else { -118 }

  <g class="cottage" class.lit={resident is not none} class.open={is_open}>
    <g transform="translate(118 {@eaves - 72})">
      <rect class="brick" width="22" height="50"/>
      <rect class="snow" x="-3" y="-5" width="28" height="8" rx="4"/>
      <path class="smoke" d="M 11 -12 q -12 -12 0 -22 t 2 -22"/>
    </g>
    <rect x="-56" y={@eaves} width="222" height={-@eaves} fill={walls[number]}/>
    <path
      class="beams"
      d="M -54 0 V {@eaves} M 164 0 V {@eaves} M 44 0 V {@eaves} M -54 -104 H 164"
    />
    <g transform="translate(0 {@eaves})">
      <path class="brick" d="M -72 6 L -34 -50 H 144 L 182 6 Z"/>
      <path
        class="snow"
        d="M -76 2 L -38 -54 Q 55 -60 148 -54 L 186 2 q -16 9 -34 -1 q -20 12 -44 0 q -22 10 -46 0 q -24 13 -50 0 q -22 9 -44 0 q -26 11 -44 1 Z"
      />
    </g>
    <path class="hall" d="M -24 0 V -72 a 24 24 0 0 1 48 0 V 0 Z"/>
    <g class="door">
      <path class="planks" d="M -24 0 V -72 a 24 24 0 0 1 48 0 V 0 Z"/>
      <circle class="wreath" cy="-64" r="11"/>
      <text class="number" y="-60">"{number + 1}"</text>
      <circle class="knob" cx="-16" cy="-36" r="2.5"/>
    </g>
    <Casement resident={resident}/>
    <path class="spill" d="M -24 0 h 48 l 26 34 h -130 Z"/>
    <path class="bank" d="M 28 4 Q 60 -14 100 -6 T 180 4 Z M -72 4 Q -50 -12 -28 4 Z"/>
  </g>
}

view Casement(resident: Caroler?) {
  <circle class="shine" cx="104" cy="-62" r="95" fill="url(#glow)"/>
  <rect class="pane" x="70" y="-92" width="68" height="60"/>
  <svg x="70" y="-92" width="68" height="60">
    if resident is some(who) {
      <g class="resident" transform="translate(33 92) scale(0.8)"><Figure who={who}/></g>
    } else {
      <path class="beams" d="M 34 0 V 60 M 0 30 H 68"/>
    }
  </svg>
  <rect class="beams" x="70" y="-92" width="68" height="60"/>
  <rect class="snow" x="64" y="-35" width="80" height="7" rx="3.5"/>
}

// The walk sets out from here.
pub view Chapel() {
  <rect class="stone" x="-150" y="-92" width="120" height="92"/>
  <path class="snow" d="M -162 -88 L -136 -132 H -30 V -88 Z"/>
  <rect class="stone tower" x="-36" y="-168" width="72" height="168"/>
  <path class="snow" d="M -44 -164 L 0 -246 L 44 -164 Z"/>
  <circle cy="-40" r="110" fill="url(#glow)"/>
  <path class="hall" d="M -18 0 V -48 q 0 -16 18 -24 q 18 8 18 24 V 0 Z"/>
  for x in [-122, -76] {
    <path class="hall" d="M {x - 9} -30 v -26 q 0 -10 9 -15 q 9 5 9 15 v 26 Z"/>
  }

  <circle class="hall" cy="-128" r="15"/>
  <path class="beams" d="M 0 -139 v 11 l -7 -5"/>
}

// The walk ends here. The tree has a candle for each note of the solo, which lights if it was sung.
// Its star goes with the solo's own, so it takes every note as written.
pub view GreatTree(candles: [Bool], has_star: Bool) {
  <g transform="translate(0 4)"><Pine x={0} y={0} size={2.4}/></g>
  for i, is_lit in candles key i {
    // The candles wind down from the top, in a spiral that widens with the tree.
    depth = (F64(i + 1) / F64(candles.size)).sqrt()
    <g
      class="candle"
      class.lit={is_lit}
      style.transition-delay="{i * 70}ms"
      transform="translate({(F64(i) * 2.4).sin() * depth * 68.0} {depth * 172.0 - 206.0})"
    >
      <circle r="20" fill="url(#glow)"/>
      <circle r="3.6" fill="#fff3cf"/>
    </g>
  }

  <g class="candle" class.lit={has_star} style.transition-delay="2s" transform="translate(0 -224)">
    <circle r="70" fill="url(#glow)"/>
    <path
      class="hall"
      d="M 0 -17 L 5 -6 L 16 -5 L 8 3 L 10 14 L 0 8 L -10 14 L -8 3 L -16 -5 L -5 -6 Z"
    />
  </g>
}
