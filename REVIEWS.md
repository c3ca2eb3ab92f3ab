# Reviews

## 2027-01-09, at 83360e6

**No bug found.**

### What was tried

All of it was on the built page, in Chromium.

- 1,115 walks on about 560 carols, among them 1 and 99,999, were compared with a separate model:
  range, breath, the fewest lost notes, each phrase's octave, the forecasts' counts at every door,
  the ending's counts, the first two stars, and the echo's pitches, marks and labels. Every "best way
  home" that was offered got three stars. In about 190 of the walks, every note given to the
  synthesizer in a verse was compared with the chart. The model didn't search for fuller chords.
- The echo's sound, after a mute and an unmute, "Walk it again" and "Another carol".
- The mouse, a finger and the keys, around pauses, the help and buttons that become disabled, and a
  double click on "Hurry on" at eight sizes of screen.
- Odd links, damaged saved settings, two tabs, a hidden tab, a reload, leaving and coming back, and a
  processor slowed six times.

### For the owner to decide

1. **A carol that's replaced can't be got back without its number.** Send two singers in on carol 9,
   and click "New carol". The walk and the number go at once, and Back doesn't return to them. On a
   phone it can happen by accident: at 390 by 844, a three-star ending puts "Another carol" where
   "Hurry on" was. A quick double tap is ignored, but a second tap 0.7 seconds later threw the ending
   away. Should Back return to the last carol? A reload loses the walk too, as README.md says, but
   keeps the carol.
2. **A damaged link gives another puzzle, and doesn't say so.** `?carol=9.` and `?carol=9)`, as a link
   may come out of a sentence, each give a random carol, and so do 0 and 100000. The address is
   rewritten, so only the number beside the title shows it. Should the page say that it couldn't
   read the link?
3. **README.md's open question still stands.** On carol 6, send in Bram, Hugh, Tom, Maud, Edie, Nell
   and Pip. Six neighbors echo, and Tom is silent and unmarked, since he has no E. The ticket has all
   of them echo, and the spec forbids a note out of range. The help explains it.

The chart's silence about verses that can't both be kept, and a note's length after a change of pace,
aren't listed, since the owner has already chosen to keep both.
