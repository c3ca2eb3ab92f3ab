// Composes a tune of four lines, in the old carol form: a question, its answer, a bridge, and the
// answer again. A degree is a step of the scale, counted from the tonic as 0.
import random { Rng }
import ./draws { pick }
import ./music { Chord, Note, Ticks, octave }

pub const line_notes = 7
pub const bridge_line = 2

// The tune keeps between these degrees, so that one voice can hold all of it.
const lowest_degree = -3
const highest_degree = 5

pub type Mode = major | minor

// Its pitches are semitones above the tonic.
pub data Tune { mode: Mode, notes: List<Note> }

// A degree, and the degree of its chord's root. A line is planned as its four stressed ones.
data ScaleNote { chord: Int, degree: Int }

table scale(mode: Mode) -> List<Int> {
  :major => [0, 2, 4, 5, 7, 9, 11]
  :minor => [0, 2, 3, 5, 7, 8, 10]
}

// The chord that leads home.
table dominant(mode: Mode) -> Int {
  :major => 4
  :minor => 6
}

table questions(mode: Mode) -> List<List<Int>> {
  :major => [[0, 0, 3, 4], [0, 5, 3, 4], [0, 3, 0, 4], [0, 5, 1, 4], [0, 3, 1, 4]]
  :minor => [[0, 0, 5, 4], [0, 2, 3, 4], [0, 3, 5, 6], [0, 5, 2, 6]]
}

table bridges(mode: Mode) -> List<List<Int>> {
  :major => [[5, 2, 3, 4], [3, 0, 1, 4], [3, 3, 5, 4], [5, 3, 0, 4]]
  :minor => [[2, 6, 5, 4], [5, 2, 3, 4], [3, 0, 5, 6]]
}

// Each of these is two bars of four beats.
const rhythms: List<List<Ticks>> = [
  [2, 2, 2, 2, 2, 2, 4],
  [3, 1, 2, 2, 2, 2, 4],
  [2, 2, 3, 1, 2, 2, 4],
  [2, 2, 2, 2, 3, 1, 4],
  [3, 1, 2, 2, 3, 1, 4],
  [3, 1, 3, 1, 2, 2, 4],
]

pub fn compose(edit rng: Rng) -> Tune {
  mode = if draws.chance(edit rng, 0.7) { Mode.major } else { Mode.minor }
  question = wander(edit rng, pick(edit rng, questions(mode)), pick(edit rng, [-3, 0, 2]))
  answer = question[..2] + cadence(mode, question[1].degree)
  bridge = wander(edit rng, pick(edit rng, bridges(mode)), highest_degree)
  rhythm = pick(edit rng, rhythms)
  lines = [
    (question, rhythm),
    (answer, rhythm),
    (bridge, pick(edit rng, rhythms)),
    (answer, rhythm),
  ]

  var notes = List<Note>(), start = 0
  for (stresses, lengths) in lines {
    for at, step in fill_in(mode, stresses) {
      pitch = semitones(mode, step.degree)
      notes.push(Note { start, ticks: lengths[at], pitch, chord: triad(mode, step.chord) })
      start += lengths[at]
    }
  }

  Tune { mode, notes }
}

// Picks a tone of each chord, always moving, and never by more than a fourth.
fn wander(edit rng: Rng, chords: [Int], from: Int) -> List<ScaleNote> {
  var stresses = List<ScaleNote>(), degree = from
  for chord in chords {
    var choices = List<Int>()
    for next in max(degree - 3, lowest_degree)..=min(degree + 3, highest_degree) {
      if is_in_chord(next, chord) and (next != degree or stresses.is_empty()) { choices.push(next) }
    }

    degree = pick(edit rng, choices)
    stresses.push(ScaleNote { chord, degree })
  }

  stresses
}

// Comes to rest on the tonic, from whichever side the tune is on.
fn cadence(mode: Mode, from: Int) -> List<ScaleNote> {
  [
    ScaleNote { chord: dominant(mode), degree: if from < 0 { -1 } else { 1 } },
    ScaleNote { chord: 0, degree: 0 },
  ]
}

// Puts an unstressed note between each two stresses. As in a hymn, it gets a chord that holds it.
fn fill_in(mode: Mode, stresses: [ScaleNote]) -> List<ScaleNote> {
  var steps: List<ScaleNote> = [stresses[0]]
  for at in 1..stresses.size {
    (before, after) = (stresses[at - 1], stresses[at])
    degree = between(before.degree, after.degree)
    chord = [before.chord, 0, dominant(mode), 3].first_where(it => is_in_chord(degree, it))
      else panic("the three main chords hold every degree")
    steps.extend([ScaleNote { chord, degree }, after])
  }

  steps
}

// A leap is filled by a step, and a step is decorated by overshooting it.
fn between(from: Int, to: Int) -> Int {
  direction = if to > from { 1 } else { -1 }
  degree = if (to - from).abs() >= 2 { to - direction } else { to + direction }
  if lowest_degree <= degree <= highest_degree { degree } else { from }
}

fn is_in_chord(degree: Int, chord: Int) -> Bool { (degree - chord).floor_mod(7) is 0 | 2 | 4 }

fn semitones(mode: Mode, degree: Int) -> Int {
  scale(mode)[degree.floor_mod(7)] + octave * degree.floor_div(7)
}

fn triad(mode: Mode, degree: Int) -> Chord {
  root = semitones(mode, degree)
  Chord { root, is_minor: semitones(mode, degree + 2) - root == 3 }
}
