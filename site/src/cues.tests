import ./carol { Number, compose }
import ./rendition { render }

test "only those outside are heard, each in their range, and never without the melody" (
  number: Number,
  waits: List<u8>,
) {
  song = compose(number)
  var walk = Walk()
  while walk.stage != :finished {
    steps = if walk.stage == :singing {
      render(song.verses[walk.verse], song.choir(walk.outside))
    } else {
      []
    }

    heard = on_beat(song, walk, steps)
    for cue in heard {
      :voice(tone) = cue.sound else continue
      singer = song.singer(tone.who)
      expect walk.outside.has(tone.who) and singer.lowest <= tone.pitch <= singer.highest
      expect heard.any(
        other => other.delay == cue.delay and other.sound is :voice(it) and it.is_lead
      )
    }

    if walk.stage == :doorstep and waits.get(walk.verse) == u8(walk.beat) {
      walk.press()
    } else {
      walk.advance()
    }
  }
}
