// The carol's words. Every line has seven syllables, which hyphens mark within a word. A verse
// opens with a couplet that counts the singers, and closes with one that would suit any verse.
import random { Rng }
import ./draws { pick }

const openings: List<List<Text>> = [
  [
    "Eight go sing-ing through the snow, Hand to hand the lan-tern’s glow.",
    "Eight of us and one small flame, Turn-ing home the way we came.",
  ],
  [
    "Sev-en shad-ows cross the green, Six white gaps of snow be-tween.",
    "Sev-en voic-es, thin and clear, Sing-ing out the worn old year.",
  ],
  [
    "Six go soft-ly past the mill, Where the wheel is stand-ing still.",
    "Six red nos-es, twelve cold feet, Stamp-ing slow-ly up the street.",
  ],
  [
    "Five go o-ver Hol-ly Ridge, Hush the wa-ter, white the bridge.",
    "Five re-main to hold the tune, Un-der-neath a frost-y moon.",
  ],
  [
    "Four are left to climb the lane, Ferns of frost on ev-ery pane.",
    "Four walk clos-er, coat to coat, Shar-ing out each sil-ver note.",
  ],
  [
    "Three go on-ward, arm in arm, Past the or-chard, past the farm.",
    "Three small voic-es, one great sky, Watch the chim-ney smoke go by.",
  ],
  [
    "Two to-geth-er, near-ly there, Two white breaths on fro-zen air.",
    "Two are sing-ing, friend and friend, Where the hedge-rows find their end.",
  ],
  [
    "One is left to bear the light, One small voice and all the night.",
    "One a-lone goes up the hill, All the sleep-ing world is still.",
  ],
]

const closings: List<Text> = [
  "Bank the em-bers, bar the door, Save a song for one house more.",
  "Fox and field-mouse, wren and hare, Lift their heads to hear us there.",
  "Let the north wind have its say, We will sing it all a-way.",
  "Some-one’s ket-tle starts to hum, Some-one’s glad to see us come.",
  "If you fal-ter, I will sing, Pass it on-ward, round the ring.",
  "Stars are scat-tered, thick as seed, One good can-dle’s all we need.",
  "Bells are ring-ing far be-low, Ring-ing for us as we go.",
  "Boots are heav-y, hearts are light, Leave a lamp for us to-night.",
  "Snow will cov-er where we stepped, Still the car-ol shall be kept.",
  "Long the win-ter, short the day, Home is not so far a-way.",
]

const farewells: List<Text> = [
  "Sleep, my neigh-bors, safe and warm, I will sing you through the storm.",
  "Sleep, my neigh-bors, deep and long, I will car-ry home the song.",
]

const title_starts: List<Text> = [
  "Holly", "Ivy", "Robin", "Candle", "Wren", "Ember", "Juniper", "Thimble", "Chestnut", "Rowan",
]

const title_ends: List<Text> = [
  "Lane", "Hill", "Bridge", "Green", "Hollow", "Mill", "Gate", "Field",
]

pub fn title(edit rng: Rng) -> Text {
  "The {pick(edit rng, title_starts)} {pick(edit rng, title_ends)} Carol"
}

// The syllables of each verse.
pub fn write(edit rng: Rng) -> List<List<Text>> {
  endings = rng.sample(closings, openings.size - 1) + [pick(edit rng, farewells)]
  var verses = List<List<Text>>()
  for verse, choices in openings {
    verses.push(syllables("{pick(edit rng, choices)} {endings[verse]}"))
  }

  verses
}

// A syllable that ends a word keeps the space after it, so that joining them gives the words back.
fn syllables(text: Str) -> List<Text> {
  text.words().list().flat_map(word => "{word} ".split('-').list().map(part => "{part}"))
}

expect syllables("Eight go sing-ing") == ["Eight ", "go ", "sing", "ing "]

test "every line has seven syllables, and room for a breath after the fourth" {
  for couplet in openings.flat_map(choices => choices) + closings + farewells {
    parts = syllables(couplet)
    expect parts.size == 14 and [3, 6, 10, 13].all(at => parts[at].ends_with(" "))
  }
}
