import ./carol { Number, compose }
import ./helpers { singer, walk_ending_with }
import ./rendition { render }

test "half a beat at the end of a phrase is long enough to sing" {
  note = Note { start: 7, ticks: 1, pitch: 60, chord: Chord { root: 0 } }
  sung = Sung { singer: singer(:tom, 55, 67), pitch: 60, is_melody: true }
  tone = Tone { who: :tom, pitch: 60, vowel: :ee, beats: 0.25, is_lead: true }
  expect voices([Step { note, voices: [sung], ends_phrase: true }], 3)
    == [Cue { sound: :voice(tone), delay: 0.5 }]
}

test "only those outside are heard, each in their range, and never without the melody" (
  number: Number,
  waits: List<u8>,
) {
  song = compose(number)
  var walk = Walk()
  while walk.stage != :finished {
    steps = if walk.stage == :singing {
      render(song.verses[walk.verse], song.choir(walk.outside))
    } else {
      []
    }

    heard = on_beat(song, walk, steps)
    for cue in heard {
      :voice(tone) = cue.sound else continue
      singer = song.singer(tone.who)
      expect walk.outside.has(tone.who) and singer.lowest <= tone.pitch <= singer.highest
      expect heard.any(
        other => other.delay == cue.delay and other.sound is :voice(it) and it.is_lead
      )
    }

    if walk.stage == :doorstep and waits.get(walk.verse) == u8(walk.beat) {
      walk.press()
    } else {
      walk.advance()
    }
  }
}

// Who sings, their pitch, whether they lead, and the beats on which they start and stop.
type Heard = (Caroler, Int, Bool, F64, F64)

test "each voice starts when it's written, and holds until the next note or the breath" (
  number: Number,
  members: List<Caroler>,
) {
  song = compose(number)
  for verse in song.verses {
    steps = render(verse, song.choir(Caroler.all.filter(who => not members.has(who))))
    var written = List<Heard>(), heard = List<Heard>()
    for step in steps {
      start = F64(step.note.start) / 2.0
      breath = if not step.ends_phrase { 0.0 } else if step.note.ticks == 1 { 0.25 } else { 0.45 }
      stop = start + (F64(step.note.ticks) / 2.0 - breath)
      written.extend(step.voices.map(it => (it.singer.who, it.pitch, it.is_melody, start, stop)))
    }

    for beat in 0..32 {
      for cue in voices(steps, beat) {
        :voice(tone) = cue.sound else continue
        start = F64(beat) + cue.delay
        heard.push((tone.who, tone.pitch, tone.is_lead, start, start + tone.beats))
      }
    }

    expect heard == written
  }
}

test "only those indoors echo, once each, and within their range and breath" (
  number: Number,
  soloist: Caroler,
) {
  song = compose(number)
  solo = render(song.verses[7], song.choir([soloist]))
  var heard: List<Caroler> = [soloist]
  for cue in on_beat(song, walk_ending_with(soloist), solo) {
    :voice(tone) = cue.sound else continue
    neighbor = song.singer(tone.who)
    expect not heard.has(tone.who) and tone.is_indoors
    expect neighbor.lowest <= tone.pitch <= neighbor.highest and tone.beats <= F64(neighbor.breath)
    heard.push(tone.who)
  }
}

test "the echo is on the vowel of the last syllable" {
  song = compose(9)
  var solo = render(song.verses[7], song.choir([:tom]))
  (syllable, vowel) = each(("sleep", Vowel.ee), ("moon.", Vowel.oo))
  solo[27].note.syllable = syllable
  expect echoes(song, walk_ending_with(:tom), solo)
      .count(cue => cue.sound is :voice(tone) and tone.vowel == vowel)
    == 7
}
