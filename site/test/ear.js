// Runs the scenario that the address names, and reports what it heard and any faults. listen.py
// puts this ahead of the page's code, so a scenario can replace the page's clock and its audio, if
// it does so before it first waits. Times are in seconds throughout.
import { interruptions } from "./ear/scenarios/interruptions.js";
import { refusedAudio } from "./ear/scenarios/refused_audio.js";
import { slowWaking } from "./ear/scenarios/slow_waking.js";
import { longSuspension, scatteredSuspensions } from "./ear/scenarios/suspensions.js";
import { walkWithEcho, walkWithoutEcho } from "./ear/scenarios/whole_walk.js";

const scenarios = { walkWithoutEcho, walkWithEcho, interruptions, longSuspension, scatteredSuspensions, slowWaking, refusedAudio };

scenarios[new URLSearchParams(location.search).get("scenario")]()
  .catch((error) => ({ heard: "nothing", faults: [error.stack] }))
  .then((report) => location.assign(`/report?${encodeURIComponent(JSON.stringify(report))}`));
