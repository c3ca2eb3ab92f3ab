// Measures recorded sound.
export const sampleRate = 16000;

// A voice is audible above this level, and has this long to reach it and to die away.
export const audible = 0.01;
export const attack = 0.03;
export const decay = 0.08;

export const cut = (track, from, to) => track.subarray(Math.round(from * sampleRate), Math.round(to * sampleRate));
export const level = (samples) => Math.sqrt(samples.reduce((sum, it) => sum + it * it, 0) / samples.length);

// The start of each fiftieth of a second between these times.
export function moments(from, to) {
  return Array.from({ length: Math.max(0, Math.floor((to - from) / 0.02)) }, (_, at) => from + at * 0.02);
}

// The period is the shortest delay after which the wave nearly repeats.
export function pitchOf(samples) {
  const longest = sampleRate / 80;
  const mismatch = Array.from({ length: longest + 2 }, (_, delay) => {
    let difference = 0, power = 0;
    for (let at = delay; at < samples.length; at++) {
      difference += (samples[at] - samples[at - delay]) ** 2;
      power += samples[at] ** 2 + samples[at - delay] ** 2;
    }
    return difference / power;
  });
  const least = Math.min(...mismatch.slice(6));
  const delay = mismatch.findIndex((it, at) => at >= 6 && it < least + 0.1 && it <= mismatch[at + 1]);
  const [before, here, after] = mismatch.slice(delay - 1);
  const period = delay + (before - after) / (2 * (before - 2 * here + after));
  return Math.round(69 + 12 * Math.log2(sampleRate / period / 440));
}

// How loud one pitch is, whatever else is sounding. The taper keeps the next semitone out of it.
export function levelAt(pitch, samples) {
  const turn = (2 * Math.PI * 440 * 2 ** ((pitch - 69) / 12)) / sampleRate;
  const taper = (at) => 1 - Math.cos((2 * Math.PI * at) / samples.length);
  const along = (wave) => samples.reduce((sum, it, at) => sum + it * taper(at) * wave(turn * at), 0);
  return Math.hypot(along(Math.cos), along(Math.sin)) / samples.length;
}

// Each check says whether a pitch is to be heard in the mix, for a tenth of a second from a time.
export function runChecks(checks, mix) {
  const faults = checks
    .filter(({ pitch, isHeard, from }) => levelAt(pitch, cut(mix, from, from + 0.1)) > audible / 2 !== isHeard)
    .map(({ what, isHeard }) => `${what} ${isHeard ? "isn't heard" : "is still heard"}`);
  return { heard: `${checks.length} moments`, faults };
}
