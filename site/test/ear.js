// Records a walk, with each singer on a track of their own, and compares the samples with
// what the page drew. listen.py puts this ahead of the page's code. Times are in seconds.
"use strict";

const sampleRate = 16000;
const singerCount = 8;
const paces = { Amble: { walking: 0.66, door: 1.3 }, Walk: { walking: 0.54, door: 0.8 }, Stride: { walking: 0.44, door: 0.48 } };
const query = new URLSearchParams(location.search);
const paceName = query.get("pace");
const isInterrupted = query.has("interrupted");
const pace = paces[paceName];
const verseToVerse = (32 + 4) * pace.walking + 16 * pace.door;
const soloEnd = 7 * verseToVerse + 32 * pace.walking;
const echoLength = 3 * pace.walking;
const walkLength = isInterrupted ? 30 : soloEnd + echoLength + 1;

// The speaker plays this far behind the picture.
const latency = 0.06;

// A voice is audible above this level, and has this long to reach it and to die away.
const audible = 0.01;
const attack = 0.03;
const decay = 0.08;

// After the solo the voices are indoors, so it takes a keener ear.
const audibleAt = (time) => (time < latency + soloEnd ? audible : audible / 3);

// ---- Recording ----

// The page gets a context that renders to memory. Its last track has what the loudspeakers would.
const studio = new OfflineAudioContext(singerCount + 1, (walkLength + 1) * sampleRate, sampleRate);
const tracks = new ChannelMergerNode(studio, { numberOfInputs: singerCount + 1 });
const loudspeakers = new GainNode(studio);
tracks.connect(studio.destination);
loudspeakers.connect(tracks, 0, singerCount);
const resume = studio.resume.bind(studio);

// While the audio is suspended its clock stands still, and a call to `resume` waits.
let suspension = null;
const gaps = [];
Object.defineProperties(studio, {
  destination: { value: loudspeakers },
  state: { get: () => (suspension ? "suspended" : "running") },
  resume: { value: async () => suspension?.promise },
});
window.AudioContext = function () {
  if (query.has("refused")) throw new DOMException("There's no audio here.", "NotAllowedError");
  return studio;
};

// The singers stand from left to right, so a voice is known by where it comes from.
window.StereoPannerNode = class extends StereoPannerNode {
  constructor(context, options) {
    super(context, options);
    this.connect(tracks, 0, Math.round(options.pan * 7 + 3.5));
  }
};

// An echo would hide how soon a note stops.
if (isInterrupted || query.has("waking")) window.ConvolverNode = function (context) { return new GainNode(context, { gain: 0 }); };

// The page's timers follow the recording, so a busy machine can't change what's heard.
const realTimeout = setTimeout.bind(window);
const settle = () => new Promise((done) => realTimeout(done));
const timers = new Map();
let now = 0, lastTimer = 0, recording;
performance.now = () => now * 1000;
window.clearTimeout = (id) => timers.delete(id);
window.setTimeout = (run, ms = 0) => {
  timers.set(++lastTimer, { run, due: now + ms / 1000 });
  return lastTimer;
};

async function recordUntil(pageTime) {
  now = pageTime;
  const time = gaps.reduce((rest, gap) => rest - gap.length, pageTime);
  if (suspension || time <= studio.currentTime) return;
  const suspended = studio.suspend(time);
  if (recording) resume(); else recording = studio.startRendering();
  await suspended;
}

async function playUntil(time) {
  for (;;) {
    await settle();
    const [id, timer] = [...timers].sort((a, b) => a[1].due - b[1].due)[0] ?? [];
    if (!timer || timer.due > time) return recordUntil(time);
    timers.delete(id);
    await recordUntil(timer.due);
    timer.run();
  }
}

async function suspendAudio() {
  suspension = { ...Promise.withResolvers(), from: now };
  studio.dispatchEvent(new Event("statechange"));
  await settle();
}

async function resumeAudio() {
  gaps.push({ at: studio.currentTime, length: now - suspension.from });
  suspension.resolve();
  suspension = null;
  studio.dispatchEvent(new Event("statechange"));
  await settle();
}

// What came from the loudspeakers, by the page's clock. Each suspension leaves a silence in it.
async function finishRecording() {
  resume();
  const recorded = (await recording).getChannelData(singerCount);
  const mix = new Float32Array(recorded.length);
  let from = 0, delay = 0;
  for (const gap of [...gaps, { at: now, length: 0 }]) {
    mix.set(cut(recorded, from, Math.min(gap.at, now - delay)), Math.round((from + delay) * sampleRate));
    [from, delay] = [gap.at, delay + gap.length];
  }

  return mix;
}

// ---- What the page shows ----

const all = (selector, within = document) => [...within.querySelectorAll(selector)];
const number = (element, name) => Number(element.getAttribute(name));

async function click(label) {
  const find = () => all("button").find((button) => (button.ariaLabel ?? button.textContent) === label);
  while (!find()) await settle();
  find().click();
  await settle();
}

function pitchNamed(name) {
  const tones = ["C", "C♯", "D", "E♭", "E", "F", "F♯", "G", "A♭", "A", "B♭", "B"];
  return tones.indexOf(name.slice(0, -1)) + 12 * (Number(name.at(-1)) + 1);
}

function singersShown() {
  return all(".range").map((range) => {
    const [, name, low, high] = range.ariaLabel.match(/(\w+), (\S+) to (\S+),/);
    const color = range.style.getPropertyValue("--voice");
    return { name, color, lowest: pitchNamed(low), highest: pitchNamed(high) };
  });
}

// A note starts at `from`, is held at least until `held`, and is silent from `gone`.
function notesDrawn(singer) {
  return all(".verse").flatMap((verse, at) => {
    const time = (tick) => latency + at * verseToVerse + (tick * pace.walking) / 2;
    const breaths = [64, ...all(".breath", verse).map((path) => Number(path.getAttribute("d").split(" ")[1]))];
    return all(".melody, .harmony", verse).filter((bar) => bar.getAttribute("fill") === singer.color).map((bar) => {
      const start = number(bar, "x"), end = start + Math.round(number(bar, "width"));
      const note = {
        name: `verse ${at + 1}, tick ${start}`,
        pitch: 84 - number(bar, "y"),
        isMelody: bar.classList.contains("melody"),
        from: time(start),
      };

      // A phrase's last note stops early enough for a breath, but keeps half its length or more.
      if (!breaths.includes(end)) return { ...note, held: time(end), gone: time(end) + decay };
      return { ...note, held: time(Math.max(end - 0.9, (start + end) / 2)), gone: time(end) - 0.03 };
    });
  });
}

// A neighbor echoes the solo's last note in whichever octave is the most central, if they have one.
function echoDue(singer, lastNote) {
  const offCenter = (pitch) => Math.abs(pitch - (singer.lowest + singer.highest) / 2);
  const range = Array.from({ length: singer.highest - singer.lowest + 1 }, (_, at) => singer.lowest + at);
  const [pitch] = range.filter((it) => it % 12 === lastNote.pitch % 12).sort((a, b) => offCenter(a) - offCenter(b));
  const from = latency + soloEnd, held = from + echoLength;
  return pitch ? [{ name: "the echo", pitch, from, held, gone: held + decay }] : [];
}

// Nobody presses, so every holder hums. A hum may be at any pitch in the singer's range.
async function walkHome() {
  const hums = [];
  for (let door = 0; door < 7; door++) {
    for (let beat = 0; beat < 16; beat++) {
      const time = door * verseToVerse + 32 * pace.walking + beat * pace.door;
      await playUntil(time + 0.1);
      const from = time + latency, held = from + 0.8 * pace.door;
      const who = all(".holder .name")[0].textContent;
      hums.push({ name: `door ${door + 1}, beat ${beat}`, who, from, held, gone: held + decay });
    }
  }

  await playUntil(walkLength);
  resume();
  return hums;
}

// ---- Listening ----

const cut = (track, from, to) => track.subarray(Math.round(from * sampleRate), Math.round(to * sampleRate));
const level = (samples) => Math.sqrt(samples.reduce((sum, it) => sum + it * it, 0) / samples.length);

// The start of each fiftieth of a second between these times.
function moments(from, to) {
  return Array.from({ length: Math.max(0, Math.floor((to - from) / 0.02)) }, (_, at) => from + at * 0.02);
}

// The period is the shortest delay after which the wave nearly repeats.
function pitchOf(samples) {
  const longest = sampleRate / 80;
  const mismatch = Array.from({ length: longest + 2 }, (_, delay) => {
    let difference = 0, power = 0;
    for (let at = delay; at < samples.length; at++) {
      difference += (samples[at] - samples[at - delay]) ** 2;
      power += samples[at] ** 2 + samples[at - delay] ** 2;
    }
    return difference / power;
  });
  const least = Math.min(...mismatch.slice(6));
  const delay = mismatch.findIndex((it, at) => at >= 6 && it < least + 0.1 && it <= mismatch[at + 1]);
  const [before, here, after] = mismatch.slice(delay - 1);
  const period = delay + (before - after) / (2 * (before - 2 * here + after));
  return Math.round(69 + 12 * Math.log2(sampleRate / period / 440));
}

function* faultsOf(singer, notes, track, mix) {
  const isAudible = (time) => level(cut(track, time, time + 0.02)) > audibleAt(time);
  let silentFrom = 0;
  for (const note of notes) {
    const say = (fault) => `${singer.name}, ${note.name}: ${fault}`;
    if (moments(silentFrom, note.from).some(isAudible)) yield say("is heard too early");

    // While one note gives way to the next, the two may cancel each other for a moment.
    const steadyFrom = note.from + (silentFrom > note.from ? decay : attack);
    if (!moments(steadyFrom, note.held - 0.02).every(isAudible)) yield say("is late, or cut short");

    const pitch = pitchOf(cut(track, note.held - 0.05, note.held));
    if (note.pitch && pitch !== note.pitch) yield say(`is heard at ${pitch}, and drawn at ${note.pitch}`);
    if (!(singer.lowest <= pitch && pitch <= singer.highest)) yield say(`${pitch} is out of range`);

    const loudness = (samples) => level(cut(samples, note.from, note.held));
    if (note.isMelody && loudness(mix) < loudness(track) / 2) yield say("doesn't reach the loudspeakers");

    silentFrom = note.gone;
    const next = notes[notes.indexOf(note) + 1]?.from ?? walkLength;
    if (moments(note.gone, Math.min(next, note.gone + 1)).some(isAudible)) yield say("goes on too long");
  }

  if (moments(silentFrom, walkLength).some(isAudible)) yield `${singer.name} is heard from indoors`;
}

async function listenToWholeWalk() {
  const hums = await walkHome();
  const sound = await recording;
  const faults = [];
  let noteCount = 0;
  const soloist = all(".range").findIndex((range) => !range.disabled);
  const lastNote = notesDrawn(singersShown()[soloist]).at(-1);
  const isEchoed = lastNote.gone > soloEnd;
  for (const [place, singer] of singersShown().entries()) {
    const notes = [...notesDrawn(singer), ...hums.filter((hum) => hum.who === singer.name)];
    if (isEchoed && place !== soloist) notes.push(...echoDue(singer, lastNote));
    notes.sort((a, b) => a.from - b.from);
    faults.push(...faultsOf(singer, notes, sound.getChannelData(place), sound.getChannelData(singerCount)));
    noteCount += notes.length;
  }

  const voices = singersShown().map((_, place) => cut(sound.getChannelData(place), latency + soloEnd, soloEnd + echoLength));
  const echo = level(voices[0].map((_, at) => voices.reduce((sum, voice) => sum + voice[at], 0)));
  const share = echo / level(cut(sound.getChannelData(soloist), lastNote.from, lastNote.held));
  if (isEchoed !== query.has("echoed")) faults.push("the walk doesn't end as it was meant to");
  if (share > 0.6) faults.push("the echo is too loud to be from indoors");

  if (noteCount < 500) faults.push("too few notes were drawn for this to show anything");
  return { heard: `${noteCount} notes, and an echo at ${Math.round(share * 100)}% of the solo`, faults: faults.slice(0, 10) };
}

// How loud one pitch is, whatever else is sounding. The taper keeps the next semitone out of it.
function levelAt(pitch, samples) {
  const turn = (2 * Math.PI * 440 * 2 ** ((pitch - 69) / 12)) / sampleRate;
  const taper = (at) => 1 - Math.cos((2 * Math.PI * at) / samples.length);
  const along = (wave) => samples.reduce((sum, it, at) => sum + it * taper(at) * wave(turn * at), 0);
  return Math.hypot(along(Math.cos), along(Math.sin)) / samples.length;
}

// Carol 9's first two lines each end on a note of two beats, at 70 and at 72, and Bram hums 48.
async function listenToInterruptions() {
  const checks = [];
  async function check(what, pitch, isHeard) {
    checks.push({ what, pitch, isHeard, from: now + 0.25 });
    await playUntil(now + 0.35);
  }

  await playUntil(7 * pace.walking + 0.01);
  await click("Pause");
  await playUntil(now + 1);
  const resumed = now;
  await click("Walk on");
  await check("a long note, once the choir walks on", 70, true);

  await playUntil(resumed + 7 * pace.walking + 0.01);
  await click("Mute");
  await check("a note after a mute", 72, false);
  await click("Mute");
  await playUntil(resumed + 8 * pace.walking + 0.01);
  await check("a long note, once the mute is off", 72, true);

  await click("Hurry on");
  await check("a hum", 48, true);
  await click("Pause");
  await check("a hum after a pause", 48, false);
  await click("Walk on");
  await check("a hum, once the choir walks on", 48, true);
  await click("Send Bram in");
  await check("a hum after its singer is sent in", 48, false);

  return judge(checks);
}

async function judge(checks) {
  const mix = await finishRecording();
  const faults = checks
    .filter(({ pitch, isHeard, from }) => levelAt(pitch, cut(mix, from, from + 0.1)) > audible / 2 !== isHeard)
    .map(({ what, isHeard }) => `${what} ${isHeard ? "isn't heard" : "is still heard"}`);
  return { heard: `${checks.length} moments`, faults };
}

// When each beat of a walk with no presses is drawn.
const beatTimes = Array.from({ length: 7 * 52 + 33 }, (_, beat) => {
  const atDoor = Math.min(Math.max((beat % 52) - 32, 0), 16);
  return Math.floor(beat / 52) * verseToVerse + ((beat % 52) - atDoor) * pace.walking + atDoor * pace.door;
});

// Once the audio is back, there's silence until the next beat, and then the melody that's drawn.
async function listenToSuspensions(spans) {
  for (const [from, to] of spans) {
    await playUntil(from);
    await suspendAudio();
    await playUntil(to);
    await resumeAudio();
  }

  await playUntil(walkLength);
  const mix = await finishRecording();
  const melody = singersShown().flatMap(notesDrawn).filter((note) => note.isMelody);
  const ending = (note) => cut(mix, note.held - 0.1, note.held);
  const undisturbed = melody.filter((note) => spans.every(([from, to]) => note.held < from || to + 1 < note.from));
  const usual = undisturbed.map((note) => level(ending(note)));
  const faults = [];
  for (const [from, to] of spans) {
    const say = (fault) => faults.push(`after a suspension from ${from.toFixed(2)} to ${to.toFixed(2)}, ${fault}`);
    const next = beatTimes.find((time) => time > to) ?? walkLength;
    if (level(cut(mix, to + 0.01, next + 0.02)) > audible / 100) say("a beat that has passed is heard");
    for (const note of melody.filter((it) => next + latency + 0.15 < it.held && it.held < next + 1.2)) {
      const loudness = level(ending(note));
      if (levelAt(note.pitch, ending(note)) < audible / 2) say(`${note.name} isn't heard`);
      if (loudness > 1.1 * Math.max(...usual) || loudness < 0.9 * Math.min(...usual)) say(`${note.name} isn't as loud as usual`);
    }
  }

  return { heard: `a walk with ${spans.length} of its stretches suspended`, faults: faults.slice(0, 10) };
}

// These last from a moment to five seconds, and fall anywhere in a beat. The last takes in the ending.
function scatteredSpans() {
  const spans = [];
  for (let at = 1; at * 9 + 10 < soloEnd; at++) {
    const from = at * 9 + 2 * ((at * 0.618) % 1);
    spans.push([from, from + 0.03 + 5 * ((at * 0.414) % 1) ** 2]);
  }

  return [...spans, [soloEnd - 1, soloEnd + 0.2]];
}

// A press wakes the audio, which takes a while. Carol 9 opens with a beat on 75, and then one on 74.
async function listenToWaking() {
  const checks = [];
  for (const label of ["Start singing", "Walk on"]) {
    for (const delay of [0.02, 0.1, 0.35, pace.walking + 0.2]) {
      await click("Start over");
      if (label === "Walk on") for (const step of ["Start singing", "Pause"]) await click(step);
      await playUntil(now + 3);
      await suspendAudio();
      const start = now, what = `${delay.toFixed(2)} s late after ${label}`;
      await click(label);
      await playUntil(start + delay);
      await resumeAudio();
      await playUntil(start + 2 * pace.walking + 0.1);
      if (delay < pace.walking) {
        checks.push({ what: `the first beat, ${what},`, pitch: 75, isHeard: true, from: start + pace.walking - 0.1 });
        checks.push({ what: `the second beat, ${what},`, pitch: 74, isHeard: true, from: start + pace.walking + 0.2 });
      }

      const from = start + pace.walking + Math.max(0.2, delay - pace.walking + 0.1);
      checks.push({ what: `the first beat, ${what}, in the second,`, pitch: 75, isHeard: false, from });
    }
  }

  return judge(checks);
}

// With no audio at all, carol 9's best way home can still be walked.
async function walkInSilence() {
  for (const name of ["Hugh", "Maud", "Nell", "Pip", "Bram", "Otto", "Edie"]) {
    await click("Hurry on");
    for (let beat = 0; beat < 8 && all(".holder .name")[0].textContent !== name; beat++) await playUntil(now + pace.door + 0.01);
    if (all("#press")[0].textContent !== `Send ${name} in`) return { heard: "nothing", faults: [`${name} can't be sent in`] };
    await click(`Send ${name} in`);
    await playUntil(now + 4 * pace.walking + 0.05);
  }

  await click("Hurry on");
  return { heard: "nothing", faults: all(".earned").length === 3 ? [] : ["the best way home doesn't earn three stars"] };
}

async function listen() {
  // Painting every beat would take far longer than the recording does.
  document.documentElement.style.display = "none";
  await click(paceName);
  await click("Start singing");
  if (query.has("suspended")) return listenToSuspensions([[2, 12]]);
  if (query.has("scattered")) return listenToSuspensions(scatteredSpans());
  if (query.has("waking")) return listenToWaking();
  if (query.has("refused")) return walkInSilence();
  return isInterrupted ? listenToInterruptions() : listenToWholeWalk();
}

listen()
  .catch((error) => ({ heard: "nothing", faults: [error.stack] }))
  .then((report) => location.assign(`/report?${encodeURIComponent(JSON.stringify(report))}`));
