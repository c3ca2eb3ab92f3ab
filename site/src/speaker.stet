// Plays the cues. It's a port so that a test can listen in.
import browser
import ./cues { Cue }
import ./synth { Slot }

pub port Speaker {
  // A browser allows sound only after a click or a key press, so call this from its handler.
  wake()
  play(cues: [Cue], beat: Duration)
  hush()
}

// Sounds are scheduled this many seconds ahead, so that a late timer doesn't make them uneven.
const lead_time = 0.06

// `fader` carries all that has been played since the last hush.
data Rig {
  context: AudioContext,
  air: AudioNode,
  fader: GainNode,
  hiss: AudioBuffer,
  next_beat: F64 = 0.0,
}

var rig: Rig? = none

pub data WebSpeaker {}

pub WebSpeaker is Speaker {
  fn wake(self) { switch_on() }
  fn play(self, cues: [Cue], beat: Duration) { play_beat(cues, beat) }
  fn hush(self) { fade_out() }
}

fn switch_on() {
  if @rig is none and window.supports("AudioContext") { @rig = set_up() }
  if @rig is some(rig) { resume(rig.context) }
}

fn play_beat(cues: [Cue], beat: Duration) {
  if edit @rig is some(rig) { rig.play(cues, F64(beat.ms()) / 1000.0) }
}

fn fade_out() {
  if edit @rig is some(rig) {
    rig.fader.gain.set_target_at_time(0, rig.context.current_time, 0.04)
    rig.fader = new_fader(rig.context, rig.air)
  }
}

action resume(context: AudioContext) {
  overlap if running

  // The game can be played in silence.
  await context.resume() catch _ { return }
}

fn set_up() -> Rig {
  context = AudioContext()
  air = synth.open_air(context)
  Rig { context, air, fader: new_fader(context, air), hiss: synth.noise(context, 0.0) }
}

fn new_fader(context: AudioContext, air: AudioNode) -> GainNode {
  fader = GainNode(context)
  fader.connect(air)
  fader
}

fn Rig.play(edit self, cues: [Cue], beat_seconds: F64) {
  // A beat follows exactly on the one before, unless the two clocks have drifted apart.
  now = @context.current_time
  start = if now < @next_beat < now + 2.0 * lead_time { @next_beat } else { now + lead_time }
  @next_beat = start + beat_seconds
  for cue in cues {
    slot = Slot { context: @context, output: @fader, time: start + cue.delay * beat_seconds }
    match cue.sound {
      :voice(tone) => synth.sing(slot, tone, tone.beats * beat_seconds)
      :bell(pitch) => synth.ring(slot, pitch)
      :footstep => synth.crunch(slot, @hiss)
      :knock => synth.knock(slot)
    }
  }
}
