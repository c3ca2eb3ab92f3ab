// What's to be heard on each beat of the walk.
import ./carol { Carol }
import ./echo { echo_of }
import ./music { Chord, Note, octave, ticks_per_beat, tone_of }
import ./rendition { Step, Sung }
import ./singers { Caroler, Singer }
import ./vowels { Vowel, vowel_in }
import ./walk { Walk }

pub data Tone {
  who: Caroler,
  pitch: Int,
  vowel: Vowel,
  beats: F64,
  is_lead: Bool,
  is_indoors: Bool = false,
}

pub type Sound = voice(Tone) | bell(pitch: Int) | footstep | knock

// `delay` is in beats, from the start of this one.
pub data Cue { sound: Sound, delay: F64 = 0.0 }

// The last note of a phrase is cut short by this many beats, so that the breath can be heard. A
// short one keeps half of its length, since the synthesizer needs that long to start and stop.
const breath_gap = 0.45

const lowest_bell = 67
const echo_beats = 3.0

// `was_cut_off` says that the sound has been cut off since the last beat, by a hush or by suspended
// audio, so that a long note has to be taken up again.
pub fn on_beat(song: Carol, walk: Walk, steps: [Step], was_cut_off: Bool = false) -> List<Cue> {
  // In a verse, the voices are those of the steps that are due on this beat. At a door only the
  // holder hums, within their range. At the end the voices are those of the echo, and during a
  // goodnight nobody sings.
  claim if walk.stage == :singing { is_all_heard(steps, walk.beat, was_cut_off, result) }
  claim if walk.stage == :finished { is_all_echoed(song, walk, steps, result) }
  claim every cue in result {
    if cue.sound is :voice(tone) {
      match walk.stage {
        :singing => is_called_for(tone, steps, walk.beat, was_cut_off)
        :doorstep => is_in_range(tone, song.singer(walk.holder()))
        :goodnight => false
        :finished => is_echo(tone, song, walk, steps)
      }
    }
  }

  tonic = song.verses[walk.verse].tonic
  home = Chord { root: tonic, is_minor: song.mode == :minor }
  match walk.stage {
    :singing => [Cue { sound: :footstep }] + voices(steps, walk.beat, was_cut_off)
    :doorstep => at_door(song, walk, home)

    // The bells spell out the next verse's dominant, which leads the ear into its key.
    :goodnight => [bell(Chord { root: song.verses[walk.verse + 1].tonic + 7 }, 3 - walk.beat)]
    :finished => {
      bells = List.filled_by(5, at => Cue { ..bell(home, at), delay: F64(at) / 2.0 })
      bells + echoes(song, walk, steps)
    }
  }
}

fn voices(steps: [Step], beat: Int, was_cut_off: Bool = false) -> List<Cue> {
  claim is_all_heard(steps, beat, was_cut_off, result)
  claim every cue in result {
    cue.sound is :voice(tone) and is_called_for(tone, steps, beat, was_cut_off)
  }

  var cues = List<Cue>()
  first_tick = beat * ticks_per_beat
  for step in steps {
    start = if was_cut_off and step.note.sounds_at(first_tick) {
      first_tick
    } else {
      step.note.start
    }

    if start / ticks_per_beat != beat { continue }
    written = in_beats(step.note.start + step.note.ticks - start)
    beats = if step.ends_phrase { written - min(breath_gap, written / 2.0) } else { written }
    vowel = vowel_in(step.note.syllable)
    for sung in step.voices {
      tone = Tone { who: sung.singer.who, pitch: sung.pitch, vowel, beats, is_lead: sung.is_melody }
      cues.push(Cue { sound: :voice(tone), delay: in_beats(start % ticks_per_beat) })
    }
  }

  cues
}

// Each holder hums a note in turn, so that the player can hear whose voice they'd be giving up.
fn at_door(song: Carol, walk: Walk, home: Chord) -> List<Cue> {
  chord = if walk.beat / 4 % 2 == 0 { home } else { Chord { ..home, root: home.root + 5 } }
  var cues = List<Cue>()
  if walk.beat == 0 {
    cues.extend([Cue { sound: :knock }, Cue { sound: :knock, delay: 0.25 }])
  }

  if walk.beat % 4 == 0 { cues.push(bell(chord, 0)) }

  singer = song.singer(walk.holder())
  if singer.nearest(chord.tones(), (singer.lowest + singer.highest) / 2) is some(pitch) {
    tone = Tone { who: singer.who, pitch, vowel: :oo, beats: 0.8, is_lead: true }
    cues.push(Cue { sound: :voice(tone) })
  }

  cues
}

fn echoes(song: Carol, walk: Walk, solo: [Step]) -> List<Cue> {
  last = solo.last() else return []
  vowel = vowel_in(last.note.syllable)
  var cues = List<Cue>()
  for singer in song.singers {
    pitch = echo_of(singer, walk, solo) else continue
    tone = Tone {
      who: singer.who,
      pitch,
      vowel,
      beats: echo_beats,
      is_lead: false,
      is_indoors: true,
    }

    cues.push(Cue { sound: :voice(tone) })
  }

  cues
}

// The bell that's this many chord tones above the root.
fn bell(chord: Chord, rung: Int) -> Cue {
  root = lowest_bell + tone_of(chord.root - lowest_bell)
  Cue { sound: :bell(root + tone_of(chord.tones()[rung % 3] - root) + octave * (rung / 3)) }
}

fn in_beats(ticks: Int) -> F64 { F64(ticks) / F64(ticks_per_beat) }

// A note is due on the beat that it begins in. If the sound was cut off during it, the rest of it
// is due again.
spec fn is_due(note: Note, beat: Int, was_cut_off: Bool) -> Bool {
  note.start / ticks_per_beat == beat
    or (was_cut_off and note.start < beat * ticks_per_beat < note.start + note.ticks)
}

spec fn is_all_heard(steps: [Step], beat: Int, was_cut_off: Bool, cues: [Cue]) -> Bool {
  every step in steps {
    if is_due(step.note, beat, was_cut_off) {
      every sung in step.voices {
        any cue in cues { cue.sound is :voice(tone) and plays(tone, sung) }
      }
    }
  }
}

spec fn is_called_for(tone: Tone, steps: [Step], beat: Int, was_cut_off: Bool) -> Bool {
  any step in steps {
    is_due(step.note, beat, was_cut_off) and any sung in step.voices { plays(tone, sung) }
  }
}

spec fn plays(tone: Tone, sung: Sung) -> Bool {
  tone.who == sung.singer.who and tone.pitch == sung.pitch and tone.is_lead == sung.is_melody
}

spec fn is_all_echoed(song: Carol, walk: Walk, solo: [Step], cues: [Cue]) -> Bool {
  every singer in song.singers {
    if echo_of(singer, walk, solo) is some(pitch) {
      any cue in cues {
        cue.sound is :voice(tone) and tone.who == singer.who and tone.pitch == pitch
      }
    }
  }
}

spec fn is_echo(tone: Tone, song: Carol, walk: Walk, solo: [Step]) -> Bool {
  any singer in song.singers {
    is_in_range(tone, singer) and echo_of(singer, walk, solo) == tone.pitch
  }
}

spec fn is_in_range(tone: Tone, singer: Singer) -> Bool {
  tone.who == singer.who and singer.lowest <= tone.pitch <= singer.highest
}
