// The picture of the walk. The choir stays near the middle, and the lane slides past behind it.
import ./buildings { Chapel, Cottage, GreatTree }
import ./figures { Figure, Lantern, Voice }
import ./game
import ./landscape { Forest, Ground, Hills, Pine, Sky, Snowfall }
import ./singers { Caroler }
import ./walk { verse_beats, verse_count }

const ground = 298
const door_x = 812
const doorstep_y = 272
const spacing = 52

// The distance from one door to the next.
const stride = 640

// How far the choir will have come by the end of this beat. The lane glides there during the beat.
live distance = game.walk.verse * stride + match (game.motion, game.walk.stage) {
  (:waiting, _) => 0
  (_, :singing) => stride * (game.walk.beat + 1) / verse_beats
  else => stride
}

// Where someone stands, by their place in the line.
fn place_x(place: Int) -> Int {
  count = game.walk.outside.size
  door_x - 86 - (8 - count) * 8 - (count - 1 - place) * spacing
}

fn voice_of(who: Caroler) -> Voice {
  if not game.is_walking { return :silent }
  if game.walk.stage == :doorstep and game.walk.holder() == who { return :harmony }
  step = game.sounding else return :silent
  sung = step.voices.first_where(it => it.singer.who == who) else return :silent
  if sung.is_melody { :melody } else { :harmony }
}

// A layer fills the picture, and is cropped to fit. If it's to be whole, it's shrunk instead, until
// all of its middle half is in, which is where the walk ends.
view Layer(is_whole: Bool = false, children: view()) {
  <svg
    viewBox={if is_whole { "300 0 600 340" } else { "0 0 1200 340" }}
    preserveAspectRatio={if is_whole { "xMidYMax meet" } else { "xMidYMax slice" }}
  >
    children()
  </svg>
}

pub view Scene() {
  <svg
    class="scene"
    role="img"
    aria-label="A snowy lane, with {game.walk.outside.size.with_noun("caroler", "carolers")}"
    style.--beat="{game.beat_length.ms()}ms"
  >
    <defs>
      <radialGradient id="glow">
        <stop offset="0" stop-color="#ffdf8e" stop-opacity="0.75"/>
        <stop offset="0.25" stop-color="#ffc65c" stop-opacity="0.26"/>
        <stop offset="1" stop-color="#ffb347" stop-opacity="0"/>
      </radialGradient>
    </defs>
    <Layer>
      <Sky/>
      <g class="sliding" style.translate="{-@distance / 10}px"><Hills/></g>
      <g class="sliding" style.translate="{-@distance / 4}px"><Forest/></g>
      <Ground/>
    </Layer>
    <Layer is_whole={game.walk.stage == :finished}>
      <g class="sliding" style.translate="{-@distance}px"><Lane/></g>
      <Choir/>
    </Layer>
    <Layer><Snowfall/></Layer>
  </svg>
}

view Lane() {
  <g transform="translate(230 {doorstep_y})"><Chapel/></g>
  <Pine x={30} y={276} size={1.2}/>
  <Pine x={door_x + 60} y={274} size={1.5}/>
  for door in 0..verse_count - 1 {
    x = door_x + (door + 1) * stride
    <Pine x={x - 390} y={270} size={0.8 + 0.2 * F64(door % 3)}/>
    <Pine x={x - 330} y={276} size={1.3 - 0.3 * F64(door % 2)}/>
    <g transform="translate({x} {doorstep_y})">
      <Cottage
        number={door}
        resident={game.walk.indoors.get(door)}
        is_open={game.walk.verse == door and game.walk.stage is :doorstep | :goodnight}
      />
    </g>
  }

  <g transform="translate({door_x + verse_count * stride} {doorstep_y})">
    <GreatTree
      candles={game.steps.map(step => game.walk.stage == :finished and step.lead() is not none)}
      has_star={game.verdict is some(verdict) and verdict.is_solo_whole()}
    />
  </g>
}

view Choir() {
  live walk = game.walk
  live lantern_x = place_x(@walk.lantern)

  <ellipse
    class="pool"
    cy={ground + 2}
    rx="70"
    ry="17"
    fill="url(#glow)"
    style.translate="{@lantern_x}px"
  />
  <circle class="pool" cy={ground - 50} r="125" fill="url(#glow)" style.translate="{@lantern_x}px"/>
  for who in Caroler.all {
    place = @walk.outside.find(who)
    if place is none and not (@walk.stage == :goodnight and @walk.indoors.last() == who) {
      continue
    }
    <g
      class="caroler"
      class.holder={@walk.holder() == who}
      class.leaving={place is none}
      style.translate="{if place is some(at) { place_x(at) } else { door_x }}px {if place is none { doorstep_y } else { ground }}px"
    >
      <ellipse class="shadow" rx="21" ry="4"/>
      <Figure
        who={who}
        voice={voice_of(who)}
        is_stepping={game.is_walking and (@walk.stage == :singing or place is none)}
      />
      <rect class="tag" x="-24" y="10" width="48" height="21" rx="10.5"/>
      <text class="name" y="25">{who.title}</text>
    </g>
  }

  <g class="lantern" style.translate="{@lantern_x + 17}px {ground - 46}px"><Lantern/></g>
}
