// Plays the cues. It's a port so that a test can listen in.
import browser
import ./cues { Cue }
import ./synth { Slot }

pub port Speaker {
  // A browser allows sound only after a click or a key press, so call this from its handler.
  wake()
  play(cues: [Cue], beat: Duration)

  // Cuts off all that has been played.
  hush()

  // Whether the browser has cut the last beat off, or kept it from starting, by suspending the
  // audio.
  was_cut_off() -> Bool
}

// Sounds are scheduled this many seconds ahead, so that a late timer doesn't make them uneven.
const lead_time = 0.06

// A voice needs this many seconds to start and stop.
const shortest_note = 0.05

// `outlet` carries all that has been played since the audio was last suspended, and `fader` all
// since the last hush.
data Rig {
  context: AudioContext,
  outlet: GainNode,
  air: AudioNode,
  fader: GainNode,
  hiss: AudioBuffer,
  next_beat: F64 = 0.0,
}

var rig: Rig? = none
var was_cut_off = false

pub data WebSpeaker {}

pub WebSpeaker is Speaker {
  fn wake(self) { switch_on() }
  fn play(self, cues: [Cue], beat: Duration) { play_beat(cues, beat) }
  fn hush(self) { fade_out() }
  fn was_cut_off(self) -> Bool { speaker.was_cut_off }
}

// If the browser has no audio, or refuses it, the game is played in silence.
fn switch_on() {
  if @rig is none and window.supports("AudioContext") {
    context = AudioContext() catch _ { return }
    @rig = set_up(context)
  }

  if @rig is some(rig) { resume(rig.context) }
}

// Suspended audio has a clock that stands still, so whatever was scheduled on it would pile up.
// A beat waits only for audio that a press is waking, and only for as long as it's drawn.
action play_beat(cues: [Cue], beat: Duration) {
  restart if running

  // The beat counts as cut off until it's scheduled, since it may yet be dropped, or still be
  // waiting when the next beat asks.
  @was_cut_off = true
  drawn_at = Clock.monotonic()
  if not is_running() { await until not resume.running }
  delay = Clock.monotonic() - drawn_at
  if not is_running() or delay >= beat { return }
  if edit @rig is some(rig) { rig.play(cues, in_seconds(beat), in_seconds(delay)) }
  @was_cut_off = false
}

fn is_running() -> Bool { @rig is some(rig) and rig.context.state == :running }

fn in_seconds(time: Duration) -> F64 { F64(time.ms()) / 1000.0 }

// What was sounding as the audio stopped would go on when it's back, and so would its
// reverberation.
task cut_off_when_suspended {
  run while @rig is not none

  context = @rig?.context else return
  loop {
    _ = await context.next_statechange()
    if is_running() { continue }
    if @rig is some(rig) { rig.outlet.disconnect() }
    @rig = set_up(context)
    @was_cut_off = true
  }
}

fn fade_out() {
  play_beat.stop()
  if edit @rig is some(rig) {
    rig.fader.gain.set_target_at_time(0, rig.context.current_time, 0.04)
    rig.fader = new_fader(rig.context, rig.air)
  }
}

action resume(context: AudioContext) {
  overlap if running

  await context.resume() catch _ { return }
}

fn set_up(context: AudioContext) -> Rig {
  outlet = GainNode(context)
  outlet.connect(context.destination)
  air = synth.open_air(context, outlet)
  Rig { context, outlet, air, fader: new_fader(context, air), hiss: synth.noise(context, 0.0) }
}

fn new_fader(context: AudioContext, air: AudioNode) -> GainNode {
  fader = GainNode(context)
  fader.connect(air)
  fader
}

// The beat was drawn `delay` seconds ago. What's left of it keeps its time, so as to end on time.
fn Rig.play(edit self, cues: [Cue], beat_seconds: F64, delay: F64) {
  // A beat follows exactly on the one before, unless the two clocks have drifted apart.
  now = @context.current_time
  start = if now < @next_beat < now + 2.0 * lead_time {
    @next_beat
  } else {
    now + lead_time - delay
  }

  @next_beat = start + beat_seconds
  for cue in cues {
    due = start + cue.delay * beat_seconds
    slot = Slot { context: @context, output: @fader, time: max(due, now) }
    match cue.sound {
      :voice(tone) => {
        seconds = tone.beats * beat_seconds - (slot.time - due)
        if seconds >= shortest_note { synth.sing(slot, tone, seconds) }
      }
      :bell(pitch) => synth.ring(slot, pitch)
      :footstep => synth.crunch(slot, @hiss)
      :knock => synth.knock(slot)
    }
  }
}
