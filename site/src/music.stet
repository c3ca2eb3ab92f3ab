// Notes, chords and verses. Time is counted in ticks, of which there are two to a beat.

pub const ticks_per_beat = 2
pub const octave = 12

pub type Ticks = Int where 1 <= it <= 8

// A triad. Its root is a pitch in any octave.
pub data Chord { root: Int, is_minor: Bool = false }

// The root, the third and the fifth, each as semitones above C.
pub fn Chord.tones(self) -> List<Int> {
  claim result.size == 3 and every tone in result { 0 <= tone < octave }
  claim result[0] != result[1] and result[1] != result[2] and result[2] != result[0]

  root = tone_of(@root)
  third = if @is_minor { 3 } else { 4 }
  [root, tone_of(root + third), tone_of(root + 7)]
}

// A pitch without its octave.
pub fn tone_of(pitch: Int) -> Int { pitch.floor_mod(octave) }

// One note of the tune. It starts so many ticks into its verse.
pub data Note { start: Int, ticks: Ticks, pitch: Int, chord: Chord, syllable: Text = "" }

pub fn Note.sounds_at(self, tick: Int) -> Bool { @start <= tick < @start + @ticks }

// A phrase's notes run on without a gap. Everyone takes a breath between two phrases.
pub data Phrase { notes: List<Note> }

pub fn Phrase.beats(self) -> Int { @notes.sum(note => note.ticks) / ticks_per_beat }

pub data Verse { tonic: Int, phrases: List<Phrase> }

pub fn Verse.notes(self) -> List<Note> { @phrases.flat_map(phrase => phrase.notes) }

// In beats. A singer needs this much breath to carry the verse alone.
pub fn Verse.longest_phrase(self) -> Int { @phrases.map(phrase => phrase.beats()).max() else 0 }

// The name of a pitch, such as "C4" for middle C.
pub fn pitch_name(pitch: Int) -> Text {
  names = ["C", "C♯", "D", "E♭", "E", "F", "F♯", "G", "A♭", "A", "B♭", "B"]
  "{names[tone_of(pitch)]}{pitch.floor_div(octave) - 1}"
}

expect [43, 60, 70].map(pitch_name) == ["G2", "C4", "B♭4"]
expect Chord { root: 67 }.tones() == [7, 11, 2]
expect Chord { root: 57, is_minor: true }.tones() == [9, 0, 4]
