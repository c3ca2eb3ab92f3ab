// Once suspended audio is back, there's silence until the next beat, and then the melody that's drawn.
import { audible, cut, level, levelAt } from "../measures.js";
import { latency, stride, walk } from "../paces.js";
import { notesDrawn, singersShown, startSinging } from "../page.js";
import { Studio } from "../studio.js";

export const longSuspension = () => walkWithSuspensions(walk, [[2, 12]]);
export const scatteredSuspensions = () => walkWithSuspensions(stride, scatteredSpans(stride));

async function walkWithSuspensions(pace, spans) {
  const studio = new Studio({ seconds: pace.walkLength });
  const { clock } = studio;
  await startSinging(9, pace);
  for (const [from, to] of spans) {
    await clock.runUntil(from);
    await studio.beginSuspension();
    await clock.runUntil(to);
    await studio.endSuspension();
  }

  await clock.runUntil(pace.walkLength);
  const { mix } = await studio.finish();

  const melody = singersShown().flatMap((singer) => notesDrawn(singer, pace)).filter((note) => note.isMelody);
  const ending = (note) => cut(mix, note.held - 0.1, note.held);
  const undisturbed = melody.filter((note) => spans.every(([from, to]) => note.held < from || to + 1 < note.from));
  const usual = undisturbed.map((note) => level(ending(note)));
  const faults = [];
  for (const [from, to] of spans) {
    const say = (fault) => faults.push(`after a suspension from ${from.toFixed(2)} to ${to.toFixed(2)}, ${fault}`);
    const next = beatTimes(pace).find((time) => time > to) ?? pace.walkLength;
    if (level(cut(mix, to + 0.01, next + 0.02)) > audible / 100) say("a beat that has passed is heard");
    for (const note of melody.filter((it) => next + latency + 0.15 < it.held && it.held < next + 1.2)) {
      const loudness = level(ending(note));
      if (levelAt(note.pitch, ending(note)) < audible / 2) say(`${note.name} isn't heard`);
      if (loudness > 1.1 * Math.max(...usual) || loudness < 0.9 * Math.min(...usual)) say(`${note.name} isn't as loud as usual`);
    }
  }

  return { heard: `a walk with ${spans.length} of its stretches suspended`, faults: faults.slice(0, 10) };
}

// These last from a moment to five seconds, and fall anywhere in a beat. The last takes in the ending.
function scatteredSpans({ soloEnd }) {
  const spans = [];
  for (let at = 1; at * 9 + 10 < soloEnd; at++) {
    const from = at * 9 + 2 * ((at * 0.618) % 1);
    spans.push([from, from + 0.03 + 5 * ((at * 0.414) % 1) ** 2]);
  }

  return [...spans, [soloEnd - 1, soloEnd + 0.2]];
}

// When each beat of a walk with no presses is drawn.
function beatTimes(pace) {
  return Array.from({ length: 7 * 52 + 33 }, (_, beat) => {
    const atDoor = Math.min(Math.max((beat % 52) - 32, 0), 16);
    return Math.floor(beat / 52) * pace.verseToVerse + ((beat % 52) - atDoor) * pace.walking + atDoor * pace.door;
  });
}
