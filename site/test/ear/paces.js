// When things are due at each pace, on a walk with no presses. None of it is taken from the page.
export const amble = pace("Amble", 0.66, 1.3);
export const walk = pace("Walk", 0.54, 0.8);
export const stride = pace("Stride", 0.44, 0.48);

// The speaker plays this far behind the picture.
export const latency = 0.06;

// `walking` and `door` are the lengths of a beat. All is silent again by `walkLength`.
function pace(name, walking, door) {
  const verseToVerse = (32 + 4) * walking + 16 * door;
  const soloEnd = 7 * verseToVerse + 32 * walking;
  const echoLength = 3 * walking;
  return { name, walking, door, verseToVerse, soloEnd, echoLength, walkLength: soloEnd + echoLength + 1 };
}
