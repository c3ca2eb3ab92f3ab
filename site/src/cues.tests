import ./carol { Number, compose }
import ./helpers { singer }
import ./music { Note }
import ./rendition { Sung, render }

test "half a beat at the end of a phrase is long enough to sing" {
  note = Note { start: 7, ticks: 1, pitch: 60, chord: Chord { root: 0 } }
  sung = Sung { singer: singer(:tom, 55, 67), pitch: 60, is_melody: true }
  tone = Tone { who: :tom, pitch: 60, vowel: :ee, beats: 0.25, is_lead: true }
  expect voices([Step { note, voices: [sung], ends_phrase: true }], 3)
    == [Cue { sound: :voice(tone), delay: 0.5 }]
}

test "only those outside are heard, each in their range, and never without the melody" (
  number: Number,
  waits: List<u8>,
) {
  song = compose(number)
  var walk = Walk()
  while walk.stage != :finished {
    steps = if walk.stage == :singing {
      render(song.verses[walk.verse], song.choir(walk.outside))
    } else {
      []
    }

    heard = on_beat(song, walk, steps)
    for cue in heard {
      :voice(tone) = cue.sound else continue
      singer = song.singer(tone.who)
      expect walk.outside.has(tone.who) and singer.lowest <= tone.pitch <= singer.highest
      expect heard.any(
        other => other.delay == cue.delay and other.sound is :voice(it) and it.is_lead
      )
    }

    if walk.stage == :doorstep and waits.get(walk.verse) == u8(walk.beat) {
      walk.press()
    } else {
      walk.advance()
    }
  }
}
