// With no audio at all, carol 9's best way home can still be walked.
import { Clock } from "../clock.js";
import { walk as pace } from "../paces.js";
import { all, click, holder, startSinging } from "../page.js";

export async function refusedAudio() {
  const clock = new Clock();
  window.AudioContext = function () { throw new DOMException("There's no audio here.", "NotAllowedError"); };
  await startSinging(9, pace);

  for (const name of ["Hugh", "Maud", "Nell", "Pip", "Bram", "Otto", "Edie"]) {
    await click("Hurry on");
    for (let beat = 0; beat < 8 && holder() !== name; beat++) await clock.runFor(pace.door + 0.01);
    if (all("#press")[0].textContent !== `Send ${name} in`) return { heard: "nothing", faults: [`${name} can't be sent in`] };
    await click(`Send ${name} in`);
    await clock.runFor(4 * pace.walking + 0.05);
  }

  await click("Hurry on");
  return { heard: "nothing", faults: all(".earned").length === 3 ? [] : ["the best way home doesn't earn three stars"] };
}
