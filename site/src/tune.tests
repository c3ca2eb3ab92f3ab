import random
import ./music { tone_of }

fn tune_for(seed: u32) -> Tune {
  var rng = random.new(seed)
  compose(edit rng)
}

test "a tune fills eight bars, and ends on the tonic" (seed: u32) {
  notes = tune_for(seed).notes
  expect notes.size == 28 and notes[0].start == 0 and notes[27].start + notes[27].ticks == 64
  for at in 1..28 {
    expect notes[at].start == notes[at - 1].start + notes[at - 1].ticks
  }

  expect notes[27].pitch == 0 and notes[27].chord.root == 0
}

test "every note belongs to its chord, and every chord to the key" (seed: u32) {
  tune = tune_for(seed)
  for note in tune.notes {
    expect note.chord.tones().has(tone_of(note.pitch))
    expect note.chord.tones().all(tone => scale(tune.mode).has(tone))
    expect -5 <= note.pitch <= 9
  }
}

test "tunes seldom repeat" {
  tunes = List.filled_by(100, seed => tune_for(u32(seed)).notes.map(note => note.pitch))
  expect Set.of(tunes).size >= 95
}
