// A press wakes the audio, which takes a while. Only what's left of the beat being drawn is heard.
import { runChecks } from "../measures.js";
import { amble as pace } from "../paces.js";
import { click, startSinging } from "../page.js";
import { Studio } from "../studio.js";

// Carol 9 opens with a beat on 75, and then one on 74.
export async function slowWaking() {
  const studio = new Studio({ seconds: 40, hasReverberation: false });
  const { clock } = studio;
  await startSinging(9, pace);

  const checks = [];
  for (const label of ["Start singing", "Walk on"]) {
    for (const delay of [0.02, 0.1, 0.35, pace.walking + 0.2]) {
      await click("Start over");
      if (label === "Walk on") for (const step of ["Start singing", "Pause"]) await click(step);
      await clock.runFor(3);
      await studio.beginSuspension();
      const start = clock.now, what = `${delay.toFixed(2)} s late after ${label}`;
      await click(label);
      await clock.runUntil(start + delay);
      await studio.endSuspension();
      await clock.runUntil(start + 2 * pace.walking + 0.1);
      if (delay < pace.walking) {
        checks.push({ what: `the first beat, ${what},`, pitch: 75, isHeard: true, from: start + pace.walking - 0.1 });
        checks.push({ what: `the second beat, ${what},`, pitch: 74, isHeard: true, from: start + pace.walking + 0.2 });
      }

      const from = start + pace.walking + Math.max(0.2, delay - pace.walking + 0.1);
      checks.push({ what: `the first beat, ${what}, in the second,`, pitch: 75, isHeard: false, from });
    }
  }

  const { mix } = await studio.finish();
  return runChecks(checks, mix);
}
