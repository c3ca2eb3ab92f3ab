// Stands in for the page's audio, and records it in memory as far as the page's clock has got.
import { Clock, settle } from "./clock.js";
import { cut, sampleRate } from "./measures.js";

const singerCount = 8;

export class Studio {
  clock = new Clock((time) => this.#recordUntil(time));
  #context;
  #recording = null;

  // While the audio is suspended its own clock stands still, which leaves a gap in the recording.
  #suspension = null;
  #gaps = [];

  // A scenario leaves out the lane's reverberation if that would hide how soon a note stops.
  constructor({ seconds, hasReverberation = true }) {
    // There's a track for each singer, and a last one for the loudspeakers.
    const context = new OfflineAudioContext(singerCount + 1, (seconds + 1) * sampleRate, sampleRate);
    const tracks = new ChannelMergerNode(context, { numberOfInputs: singerCount + 1 });
    const loudspeakers = new GainNode(context);
    tracks.connect(context.destination);
    loudspeakers.connect(tracks, 0, singerCount);
    this.#context = context;

    // To the page it looks like live audio, whose `resume` waits for a suspension to end.
    Object.defineProperties(context, {
      destination: { value: loudspeakers },
      state: { get: () => (this.#suspension ? "suspended" : "running") },
      resume: { value: async () => this.#suspension?.promise },
    });
    window.AudioContext = function () { return context; };

    // The singers stand from left to right, so a voice is known by where it comes from.
    window.StereoPannerNode = class extends StereoPannerNode {
      constructor(owner, options) {
        super(owner, options);
        this.connect(tracks, 0, Math.round(options.pan * 7 + 3.5));
      }
    };

    if (!hasReverberation) window.ConvolverNode = function (owner) { return new GainNode(owner, { gain: 0 }); };
  }

  // Imitates a browser that suspends the audio.
  async beginSuspension() {
    this.#suspension = { ...Promise.withResolvers(), from: this.clock.now };
    await this.#tellPage();
  }

  async endSuspension() {
    this.#gaps.push({ at: this.#context.currentTime, length: this.clock.now - this.#suspension.from });
    this.#suspension.resolve();
    this.#suspension = null;
    await this.#tellPage();
  }

  // Each singer's track, and the mix that came from the loudspeakers, by the page's clock.
  async finish() {
    this.#renderOn();
    const sound = await this.#recording;
    const track = (number) => this.#withGaps(sound.getChannelData(number));
    return { voices: Array.from({ length: singerCount }, (_, place) => track(place)), mix: track(singerCount) };
  }

  async #tellPage() {
    this.#context.dispatchEvent(new Event("statechange"));
    await settle();
  }

  async #recordUntil(pageTime) {
    const time = this.#gaps.reduce((rest, gap) => rest - gap.length, pageTime);
    if (this.#suspension || time <= this.#context.currentTime) return;
    const reached = this.#context.suspend(time);
    this.#renderOn();
    await reached;
  }

  // An offline context's own `suspend` and `resume` only stop and start its rendering.
  #renderOn() {
    if (this.#recording) OfflineAudioContext.prototype.resume.call(this.#context);
    else this.#recording = this.#context.startRendering();
  }

  // Each suspension leaves a silence.
  #withGaps(recorded) {
    const { now } = this.clock, track = new Float32Array(recorded.length);
    let from = 0, delay = 0;
    for (const gap of [...this.#gaps, { at: now, length: 0 }]) {
      track.set(cut(recorded, from, Math.min(gap.at, now - delay)), Math.round((from + delay) * sampleRate));
      [from, delay] = [gap.at, delay + gap.length];
    }

    return track;
  }
}
