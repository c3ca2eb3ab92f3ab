// Makes each sound with Web Audio. Times are in seconds, on the audio context's clock.
import browser
import random
import ./cues { Tone }
import ./vowels { hertz, overtones }

// Where and when a sound is to start.
pub data Slot { context: BaseAudioContext, output: AudioNode, time: F64 }

pub fn sing(slot: Slot, tone: Tone, seconds: F64) {
  (context, place) = (slot.context, F64(Int(tone.who)))
  strengths = overtones(tone.vowel, tone.pitch, 1.0 + 0.025 * place)
  wave = context.create_periodic_wave(
    List.filled(strengths.size, 0.0),
    strengths,
    disable_normalization: true,
  )
  throat = OscillatorNode(context, frequency: hertz(tone.pitch), periodic_wave: wave)

  // A singer slides up to a note, and their vibrato grows as they hold it.
  throat.detune.set_value_at_time(-30, slot.time)
  throat.detune.set_target_at_time(0, slot.time, 0.03)
  vibrato = OscillatorNode(context, frequency: 4.9 + 0.13 * place)
  depth = GainNode(context)
  depth.gain.set_value_at_time(0, slot.time)
  depth.gain.linear_ramp_to_value_at_time(if tone.is_lead { 20 } else { 10 }, slot.time + 0.6)
  vibrato.connect(depth).connect(throat.detune)

  // The seven from indoors, all together, are about half as loud as one on the melody.
  level = if tone.is_indoors { 0.02 } else if tone.is_lead { 0.2 } else { 0.05 }
  volume = GainNode(context, gain: 0)
  volume.gain.set_target_at_time(level, slot.time, 0.03)
  volume.gain.set_target_at_time(0, slot.time + seconds - 0.04, 0.045)
  throat
    .connect(volume)
    .connect(StereoPannerNode(context, pan: (place - 3.5) / 7.0))
    .connect(slot.output)
  for source in [throat, vibrato] {
    source.start(slot.time)
    source.stop(slot.time + seconds + 0.35)
  }
}

// A bell's higher partials are fainter, and die sooner.
pub fn ring(slot: Slot, pitch: Int) {
  for (multiple, level, seconds) in [(1.0, 0.11, 2.4), (3.0, 0.03, 0.9), (5.4, 0.012, 0.3)] {
    strike(slot, hertz(pitch) * multiple, level, seconds)
  }
}

pub fn knock(slot: Slot) {
  for frequency in [130.0, 205.0, 370.0] { strike(slot, frequency, 0.14, 0.12) }
}

// Snow, underfoot. It keeps the beat through a note that nobody sings.
pub fn crunch(slot: Slot, hiss: AudioBuffer) {
  source = AudioBufferSourceNode(slot.context, buffer: hiss)
  filter = BiquadFilterNode(slot.context, type: :bandpass, frequency: 1300, q: 0.8)
  source.connect(filter).connect(dying_away(slot, 0.08, 0.2))
  source.start(slot.time, slot.time % 1.0, 0.2)
}

fn strike(slot: Slot, frequency: F64, level: F64, seconds: F64) {
  partial = OscillatorNode(slot.context, frequency: frequency)
  partial.connect(dying_away(slot, level, seconds))
  partial.start(slot.time)
  partial.stop(slot.time + seconds)
}

fn dying_away(slot: Slot, level: F64, seconds: F64) -> GainNode {
  volume = GainNode(slot.context, gain: 0)
  volume.gain.set_value_at_time(0, slot.time)
  volume.gain.linear_ramp_to_value_at_time(level, slot.time + 0.005)
  volume.gain.exponential_ramp_to_value_at_time(0.0001, slot.time + seconds)
  volume.connect(slot.output)
  volume
}

// Two seconds of noise, which dies away as fast as `fade` says.
pub fn noise(context: BaseAudioContext, fade: F64) -> AudioBuffer {
  length = (context.sample_rate * 2.0).to_int() else panic("the sample rate isn't a number")
  buffer = context.create_buffer(2, length, context.sample_rate)
  var rng = random.new(1)
  for channel in 0..2 {
    var samples = List<F32>()
    for at in 0..length {
      samples.push(F32((rng.float() * 2.0 - 1.0) * (-fade * F64(at) / F64(length)).exp()))
    }

    buffer.copy_to_channel(samples, channel)
  }

  buffer
}

// The way to the loudspeakers, with the reverberation of a lane between houses.
pub fn open_air(context: BaseAudioContext, output: AudioNode) -> AudioNode {
  input = GainNode(context)
  limiter = DynamicsCompressorNode(context, threshold: -8, knee: 6, ratio: 12)
  input.connect(limiter).connect(output)
  reverberation = ConvolverNode(context, buffer: noise(context, 6.0))
  input.connect(reverberation).connect(GainNode(context, gain: 0.45)).connect(limiter)
  input
}
