// Works the page's buttons, and reads back what it shows.
import { settle } from "./clock.js";
import { decay } from "./measures.js";
import { latency } from "./paces.js";

export const all = (selector, within = document) => [...within.querySelectorAll(selector)];
const number = (element, name) => Number(element.getAttribute(name));

// A scenario calls this before it first waits, since the page reads its address as it loads.
export async function startSinging(carol, pace) {
  history.replaceState(null, "", `/?carol=${carol}`);

  // Painting every beat would take far longer than the recording does.
  document.documentElement.style.display = "none";
  await click(pace.name);
  await click("Start singing");
}

export async function click(label) {
  const find = () => all("button").find((button) => (button.ariaLabel ?? button.textContent) === label);
  while (!find()) await settle();
  find().click();
  await settle();
}

export const holder = () => all(".holder .name")[0].textContent;

function pitchNamed(name) {
  const tones = ["C", "C♯", "D", "E♭", "E", "F", "F♯", "G", "A♭", "A", "B♭", "B"];
  return tones.indexOf(name.slice(0, -1)) + 12 * (Number(name.at(-1)) + 1);
}

export function singersShown() {
  return all(".range").map((range) => {
    const [, name, low, high] = range.ariaLabel.match(/(\w+), (\S+) to (\S+),/);
    const color = range.style.getPropertyValue("--voice");
    return { name, color, lowest: pitchNamed(low), highest: pitchNamed(high) };
  });
}

// A note starts at `from`, is held at least until `held`, and is silent from `gone`.
export function notesDrawn(singer, pace) {
  return all(".verse").flatMap((verse, at) => {
    const time = (tick) => latency + at * pace.verseToVerse + (tick * pace.walking) / 2;
    const breaths = [64, ...all(".breath", verse).map((path) => Number(path.getAttribute("d").split(" ")[1]))];
    return all(".melody, .harmony", verse).filter((bar) => bar.getAttribute("fill") === singer.color).map((bar) => {
      const start = number(bar, "x"), end = start + Math.round(number(bar, "width"));
      const note = {
        name: `verse ${at + 1}, tick ${start}`,
        pitch: 84 - number(bar, "y"),
        isMelody: bar.classList.contains("melody"),
        from: time(start),
      };

      // A phrase's last note stops early enough for a breath, but keeps half its length or more.
      if (!breaths.includes(end)) return { ...note, held: time(end), gone: time(end) + decay };
      return { ...note, held: time(Math.max(end - 0.9, (start + end) / 2)), gone: time(end) - 0.03 };
    });
  });
}
