// Helpers that tell a page test what the speaker has been asked for, since the test began.
import ./cues { Cue, Tone }
import ./speaker { Speaker }

// `beat` counts the beats that have been played, from 0, and `delay` is the cue's.
pub data Voice { tone: Tone, beat: Int, delay: F64, beat_length: Duration, is_cut_off: Bool }

pub fn voices_played() -> List<Voice> {
  var voices = List<Voice>()
  hushed_at = last_hush()
  for beat, call in Speaker.play.calls {
    (beat_length, is_cut_off) = (call.args.beat, call.start_index < hushed_at)
    for cue in call.args.cues {
      :voice(tone) = cue.sound else continue
      voices.push(Voice { tone, beat, delay: cue.delay, beat_length, is_cut_off })
    }
  }

  voices
}

pub fn last_cues() -> List<Cue> { Speaker.play.calls[Speaker.play.calls.size - 1].args.cues }

// Whether no beat has been played since the last hush.
pub fn is_all_cut_off() -> Bool {
  hushed_at = last_hush()
  Speaker.play.calls.all(call => call.start_index < hushed_at)
}

fn last_hush() -> Int { Speaker.hush.calls.last()?.start_index else -1 }
