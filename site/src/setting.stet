// Every verse has the same tune. Its setting is what makes it ask for different voices.
import random { Rng }
import ./draws { pick }
import ./music { Chord, Note, Phrase, Verse, octave, ticks_per_beat }
import ./tune { Tune, bridge_line, line_notes }

pub const bar_beats = 4

// `leap` moves the bridge by so many octaves, and `phrasing` has the bars in each phrase.
pub data Setting { tonic: Int, leap: Int = 0, phrasing: List<Int> }

// The ways to breathe in a couplet, which is four bars long.
const breathings: List<List<Int>> = [[2, 2], [1, 1, 2], [2, 1, 1], [1, 3], [3, 1]]

// A verse may be in the home key or a close one, at any height.
const key_changes = [0, 0, 2, 5, 7, 9, 10]

pub fn vary(edit rng: Rng, home: Int) -> Setting {
  key_change = pick(edit rng, key_changes)
  Setting {
    tonic: home.floor_mod(octave) + key_change + octave * draws.between(edit rng, 3, 6),
    leap: pick(edit rng, [-1, 0, 1]),
    phrasing: pick(edit rng, breathings) + pick(edit rng, breathings),
  }
}

pub fn Setting.verse(self, tune: Tune, syllables: [Text]) -> Verse {
  var notes = List<Note>()
  for at, note in tune.notes {
    shift = @tonic + if at / line_notes == bridge_line { @leap * octave } else { 0 }
    chord = Chord { ..note.chord, root: note.chord.root + @tonic }
    notes.push(Note { ..note, pitch: note.pitch + shift, chord, syllable: syllables[at] })
  }

  var phrases = List<Phrase>(), start = 0
  for bars in @phrasing {
    end = start + bars * bar_beats * ticks_per_beat
    phrases.push(Phrase { notes: notes.filter(note => start <= note.start < end) })
    start = end
  }

  Verse { tonic: @tonic, phrases }
}
