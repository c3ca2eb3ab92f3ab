# Reviews

## 2027-01-09, at 83360e6

**No bug found.**

### What was tried

All of it was on the built page, in Chromium.

- 1,115 walks on about 560 carols, among them 1 and 99,999, were compared with a separate model:
  range, breath, the fewest lost notes, each phrase's octave, the forecasts' counts at every door,
  the ending's counts, the first two stars, and the echo's pitches, marks and labels. Every "best way
  home" that was offered got three stars. In about 190 of the walks, every note given to the
  synthesizer in a verse was compared with the chart. The model didn't search for fuller chords.
- The echo's sound, after a mute and an unmute, "Walk it again" and "Another carol".
- The mouse, a finger and the keys, around pauses, the help and buttons that become disabled, and a
  double click on "Hurry on" at eight sizes of screen.
- Odd links, damaged saved settings, two tabs, a hidden tab, a reload, leaving and coming back, and a
  processor slowed six times.

### For the owner to decide

1. **A carol that's replaced can't be got back without its number.** Send two singers in on carol 9,
   and click "New carol". The walk and the number go at once, and Back doesn't return to them. On a
   phone it can happen by accident: at 390 by 844, a three-star ending puts "Another carol" where
   "Hurry on" was. A quick double tap is ignored, but a second tap 0.7 seconds later threw the ending
   away. Should Back return to the last carol? A reload loses the walk too, as README.md says, but
   keeps the carol.
2. **A damaged link gives another puzzle, and doesn't say so.** `?carol=9.` and `?carol=9)`, as a link
   may come out of a sentence, each give a random carol, and so do 0 and 100000. The address is
   rewritten, so only the number beside the title shows it. Should the page say that it couldn't
   read the link?
3. **README.md's open question still stands.** On carol 6, send in Bram, Hugh, Tom, Maud, Edie, Nell
   and Pip. Six neighbors echo, and Tom is silent and unmarked, since he has no E. The ticket has all
   of them echo, and the spec forbids a note out of range. The help explains it.

The chart's silence about verses that can't both be kept, and a note's length after a change of pace,
aren't listed, since the owner has already chosen to keep both.

## 2027-01-09, at a6684bb

**No bug found.** This review looked where the one above didn't.

### What was tried

It was on the built page, in Chromium. Nobody has listened by ear yet.

- Every possible choir of 62 carols, in 4,340 walks, was compared with separate searches: the most
  full chords around each melody, that each chord is a major or minor triad, the third star and its
  target, and that the "best way home" is the best. So were the notes and pitches that each forecast
  marks, the tree's candles, and who is at each window.
- After "New carol", the page was the same as a fresh load of that link, for 60 carols, both before
  the walk and partway through it. The pinned carols also come out the same as JavaScript.
- One whole walk in real time at Stride, with real audio: no late note, uneven beat or clipping. Over
  300 carols, the slowest ending took 0.1 seconds to work out.
- Pointing at a singer by mouse, finger and Tab, and then sending them in or starting over. Held keys,
  and keys while the help is open. Copying the link, with the clipboard refused or missing. Storage
  that's refused or full, and a browser with no Web Audio.
- Fifteen sizes of window, and high-contrast colors.

### For the owner to decide

The three above still stand.

1. **On a phone, a swipe that starts on the big button sends someone in.** At 390 by 664, hurry to
   carol 9's first door, where the chart is mostly below the screen. Swipe up from the button to see
   it. The page doesn't scroll, and Bram goes in, which costs two stars. In a verse, the same swipe
   scrolls. It follows from "a press counts as it goes down". Is that worth it for a finger?
2. **Space after a click on "New carol" replaces the carol again.** Open the page, click "New carol",
   look the puzzle over, and press Space to start. The focus is still on that button, so another
   carol comes, and the last can't be got back. On a fresh page, or if "New carol" was clicked in
   mid-walk, Space starts the singing. Should it here too?
3. **A short laptop window hides the tree's star.** At 1366 by 650 or 690, send in Hugh, Maud, Nell,
   Pip, Bram, Otto and Edie on carol 9. The star that README.md promises is wholly above the picture's
   edge. At 1366 by 730 it shows. The ending's own three stars are there either way.
4. **High-contrast mode loses the singers' bars.** With forced colors, "The voices" keeps only the
   names of each range's two ends, though the help speaks of "their colored bar". In the light
   theme, the verses are pale notes on gray. The counts, the stars and the echo's marks can be read.
5. **If the browser suspends the audio, the missed beats all sound at once when it's back.** With the
   audio suspended for ten seconds of carol 9's first verse, the walk went on in silence, and then
   about 19 beats played together, at full scale, where the usual peak is two thirds of that. This
   was forced by a script. Whether a call or an alarm does it on a real phone wasn't tried.
