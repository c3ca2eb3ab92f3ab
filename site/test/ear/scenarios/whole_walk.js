// On a walk with no presses, each singer's track has just the notes that the page drew for them.
import { attack, audible, cut, decay, level, moments, pitchOf } from "../measures.js";
import { amble, latency, stride } from "../paces.js";
import { all, holder, notesDrawn, singersShown, startSinging } from "../page.js";
import { Studio } from "../studio.js";

// The fastest pace has the shortest notes. This walk loses its last note, so it has no echo.
export const walkWithoutEcho = () => wholeWalk({ carol: 3, pace: stride, hasEcho: false });

// The slowest pace shows that lengths follow the pace.
export const walkWithEcho = () => wholeWalk({ carol: 9, pace: amble, hasEcho: true });

async function wholeWalk({ carol, pace, hasEcho }) {
  const { soloEnd, echoLength, walkLength } = pace;
  const studio = new Studio({ seconds: walkLength });
  await startSinging(carol, pace);
  const hums = await passEveryDoor(studio.clock, pace);
  await studio.clock.runUntil(walkLength);
  const { voices, mix } = await studio.finish();

  const faults = [];
  let noteCount = 0;
  const soloist = all(".range").findIndex((range) => !range.disabled);
  const lastNote = notesDrawn(singersShown()[soloist], pace).at(-1);
  const isEchoed = lastNote.gone > soloEnd;
  for (const [place, singer] of singersShown().entries()) {
    const notes = [...notesDrawn(singer, pace), ...hums.filter((hum) => hum.who === singer.name)];
    if (isEchoed && place !== soloist) notes.push(...echoDue(singer, lastNote, pace));
    notes.sort((a, b) => a.from - b.from);
    faults.push(...faultsOf(singer, notes, voices[place], mix, pace));
    noteCount += notes.length;
  }

  const endings = voices.map((voice) => cut(voice, latency + soloEnd, soloEnd + echoLength));
  const echo = level(endings[0].map((_, at) => endings.reduce((sum, ending) => sum + ending[at], 0)));
  const share = echo / level(cut(voices[soloist], lastNote.from, lastNote.held));
  if (isEchoed !== hasEcho) faults.push("the walk doesn't end as it was meant to");
  if (share > 0.6) faults.push("the echo is too loud to be from indoors");

  if (noteCount < 500) faults.push("too few notes were drawn for this to show anything");
  return { heard: `${noteCount} notes, and an echo at ${Math.round(share * 100)}% of the solo`, faults: faults.slice(0, 10) };
}

// Nobody presses, so every holder hums. A hum may be at any pitch in the singer's range.
async function passEveryDoor(clock, pace) {
  const hums = [];
  for (let door = 0; door < 7; door++) {
    for (let beat = 0; beat < 16; beat++) {
      const time = door * pace.verseToVerse + 32 * pace.walking + beat * pace.door;
      await clock.runUntil(time + 0.1);
      const from = time + latency, held = from + 0.8 * pace.door;
      hums.push({ name: `door ${door + 1}, beat ${beat}`, who: holder(), from, held, gone: held + decay });
    }
  }

  return hums;
}

// A neighbor echoes the solo's last note in whichever octave is the most central, if they have one.
function echoDue(singer, lastNote, { soloEnd, echoLength }) {
  const offCenter = (pitch) => Math.abs(pitch - (singer.lowest + singer.highest) / 2);
  const range = Array.from({ length: singer.highest - singer.lowest + 1 }, (_, at) => singer.lowest + at);
  const [pitch] = range.filter((it) => it % 12 === lastNote.pitch % 12).sort((a, b) => offCenter(a) - offCenter(b));
  const from = latency + soloEnd, held = from + echoLength;
  return pitch ? [{ name: "the echo", pitch, from, held, gone: held + decay }] : [];
}

function* faultsOf(singer, notes, track, mix, { soloEnd, walkLength }) {
  // After the solo the voices are indoors, so it takes a keener ear.
  const audibleAt = (time) => (time < latency + soloEnd ? audible : audible / 3);
  const isAudible = (time) => level(cut(track, time, time + 0.02)) > audibleAt(time);
  let silentFrom = 0;
  for (const note of notes) {
    const say = (fault) => `${singer.name}, ${note.name}: ${fault}`;
    if (moments(silentFrom, note.from).some(isAudible)) yield say("is heard too early");

    // While one note gives way to the next, the two may cancel each other for a moment.
    const steadyFrom = note.from + (silentFrom > note.from ? decay : attack);
    if (!moments(steadyFrom, note.held - 0.02).every(isAudible)) yield say("is late, or cut short");

    const pitch = pitchOf(cut(track, note.held - 0.05, note.held));
    if (note.pitch && pitch !== note.pitch) yield say(`is heard at ${pitch}, and drawn at ${note.pitch}`);
    if (!(singer.lowest <= pitch && pitch <= singer.highest)) yield say(`${pitch} is out of range`);

    const loudness = (samples) => level(cut(samples, note.from, note.held));
    if (note.isMelody && loudness(mix) < loudness(track) / 2) yield say("doesn't reach the loudspeakers");

    silentFrom = note.gone;
    const next = notes[notes.indexOf(note) + 1]?.from ?? walkLength;
    if (moments(note.gone, Math.min(next, note.gone + 1)).some(isAudible)) yield say("goes on too long");
  }

  if (moments(silentFrom, walkLength).some(isAudible)) yield `${singer.name} is heard from indoors`;
}
