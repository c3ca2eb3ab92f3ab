// A pause, a mute or a press stops the sound, and a long note is taken up again afterward.
import { runChecks } from "../measures.js";
import { amble as pace } from "../paces.js";
import { click, startSinging } from "../page.js";
import { Studio } from "../studio.js";

// Carol 9's first two lines each end on a note of two beats, at 70 and at 72, and Bram hums 48.
export async function interruptions() {
  const studio = new Studio({ seconds: 30, hasReverberation: false });
  const { clock } = studio;
  await startSinging(9, pace);

  const checks = [];
  async function check(what, pitch, isHeard) {
    checks.push({ what, pitch, isHeard, from: clock.now + 0.25 });
    await clock.runFor(0.35);
  }

  await clock.runUntil(7 * pace.walking + 0.01);
  await click("Pause");
  await clock.runFor(1);
  const resumed = clock.now;
  await click("Walk on");
  await check("a long note, once the choir walks on", 70, true);

  await clock.runUntil(resumed + 7 * pace.walking + 0.01);
  await click("Mute");
  await check("a note after a mute", 72, false);
  await click("Mute");
  await clock.runUntil(resumed + 8 * pace.walking + 0.01);
  await check("a long note, once the mute is off", 72, true);

  await click("Hurry on");
  await check("a hum", 48, true);
  await click("Pause");
  await check("a hum after a pause", 48, false);
  await click("Walk on");
  await check("a hum, once the choir walks on", 48, true);
  await click("Send Bram in");
  await check("a hum after its singer is sent in", 48, false);

  const { mix } = await studio.finish();
  return runChecks(checks, mix);
}
