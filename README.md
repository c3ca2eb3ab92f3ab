# One Fewer Caroler

One Fewer Caroler is a musical puzzle that runs in a web page. Eight carolers walk home through the
snow, singing a carol that the page has just composed and passing a lantern along on each beat. At
each of seven doors one of them goes in, and those who are left share out the song as best they can.
You choose who goes, and hope to leave one voice that can finish the tune alone. All the sound is
synthesized in the browser.

It's written in Stet, whose pages are experimental, and it has been tried only in Chromium.

## Try it

You need Stet, and Node 22.15 or later. Serve the page from this folder:

    stet run --watch

1. Open <http://127.0.0.1:8080/?carol=9>, and click "Start singing".
2. Listen to the verse, or press **H** to hurry to the door.
3. At the door, the big button names whoever has the lantern. Press **Space** when it says "Send
   Hugh in".
4. At the next six doors, send in Maud, Nell, Pip, Bram, Otto and Edie, in that order. If you miss
   someone, wait for the lantern to come round again.
5. Tom sings the last verse alone. The ending shows three stars, and says "Tom brings it home. No
   walk could have gone better."

Then click "Another carol", and find its way home yourself.

## How to play

Each singer has a **range**, which is the notes that they can reach, and a **breath**, which is how
many beats they can sing without a rest. On carol 9, Tom reaches from G3 to A♭4 and has twelve beats
of breath, which is enough for the solo.

A carol has eight verses, each with one singer fewer than the last, and a verse is made of phrases.
The choir shares out each phrase's melody first, and then its chords. If it saves a note, they take
the whole phrase up or down by octaves. So each note is sung **as written**, or is **moved** to
another octave, or is **lost** because nobody can sing it.

At a door you have sixteen beats to press the big button or **Space**, which sends in whoever has
the lantern. If you don't press, the last holder goes in. **P** pauses, **H** hurries to the end of
a verse, and **M** mutes. Amble, Walk and Stride set the pace.

To choose, look at the chart, which has each singer's range beside all eight verses. Point at a
singer, or tap them, to see which notes would be moved or lost without them.

You win up to three stars, and every carol has a way home that earns them all.

- The first is for singing all of the solo as written.
- The second is for singing every verse as written.
- The third is for doing that with as many full chords as any such walk gets. A chord is **full**
  when all three of its tones are sung.

So a moved note spoils a star just as a lost one does.

## The fine print

This adds to the rules under [What's proved](#whats-proved), which say who leaves, who sings what
and in which octave, who echoes, and what a forecast promises.

### Pressing

- The keys and the mouse's main button count as they go down.
- A finger counts as it lifts, so that a swipe from the button scrolls the page and never chooses
  who goes. A pen is taken for a finger.
- If a finger goes down while the button offers to send someone in, the lantern and the door's time
  wait. If it lifts without having moved over 10 pixels, that holder goes in. If it moves farther,
  or the touch is cancelled, or the walk is paused or started over, it sends nobody in and the wait
  ends. After a swipe or a cancelled touch, the beat has just the time left that it had before.
- A key or the mouse still counts under a finger, which then sends nobody else in. With several
  fingers down, the door waits for them all, and the first tap counts.
- For 0.3 seconds after a click or a tap on "Walk on" at a door, another click or tap sends nobody
  in, and the button says "Walking on…". The holder then still has a whole beat. Going on by the
  keyboard has no such wait, and a key's press always counts.
- Whenever and however a new carol is taken, the big button gets the focus, so Space starts that
  carol. Before a walk, Space presses any other button that you've moved to.
- Hiding the tab, or opening the help, pauses the walk.

### Sharing out the song

- Each phrase's octave is decided by itself.
- A note that nobody sings counts only as lost, even if its phrase moved.
- The melody never changes hands or octave to make room for a chord. Once a phrase has all the full
  chords that will fit, the breath that's left goes to the tones that a chord still lacks, and then
  to doubling.

### The chart and the words

- At a door, the chart shows the verses without whoever has the lantern. If you pause there, you can
  point at someone else.
- A verse ahead is "in reach" if some choir of its size could still sing it all as written, and
  "whole" once one has. Otherwise it gives the best case, such as "11 moved", "4 lost" or "3 lost,
  25 moved".
- Each verse is judged by itself, so two may be in reach and yet need more voices than you can keep.
  The chart gives no warning of that, since working it out is the puzzle.
- A moved note is drawn where it's sung, on a stem from a faint copy of the written one. A lost note
  is drawn where it's written, even in a phrase that moved.
- In the words, a moved syllable is in italics with a wavy line under it, and a lost one is struck
  out.

### The ending and the echo

- The ending counts every note that was sung, and says how many of them were moved. It counts the
  full chords of a moved phrase too, so a walk may reach the target, or pass it, "but not as
  written".
- The tree lights a candle for each note of the solo that was sung. Its own star lights just when
  the first star is earned.
- When the solo ends, the neighbors who went in echo its last note, softly and on its vowel. The
  echo starts with the closing bells, and lasts three beats at the walking pace. It comes after a
  hurried solo too. It's in no verse, and counts for nothing.
- Muting, starting over or taking another carol cuts the echo off, and unmuting doesn't bring it
  back.
- While the ending is shown, "The voices" marks each echo's pitch on its singer's bar and in their
  label, even if the sound is muted. A mark names its pitch, and may cover the name of the note at
  that end of the bar. A neighbor who can't reach the note in any octave stays silent and unmarked.

### Sound

- A beat is heard when it's drawn, or not at all. If the browser suspends the audio, the walk goes
  on in silence, and what was missed or cut off is never heard.
- After a mute, or once suspended audio is back, the song picks up on the next beat, with the rest
  of any long note.
- If the audio is slow to wake after "Start singing" or "Walk on", what's left of the beat that's
  being drawn is heard. If the browser refuses any audio, the whole walk is silent.
- A note that's sounding when the pace changes keeps its length.

### Links and settings

- A carol's number is always in the address, as in `?carol=9`, so a link or a bookmark gives the
  same puzzle.
- If a link's `carol` isn't a number from 1 to 99,999, the page doesn't guess. It opens a new carol
  and says "That link names no carol, so here’s a new one." That shows without scrolling, is told to
  a screen reader, and stays until the singing starts or another carol is taken. An address with no
  `carol` gets no notice.
- The pace and the mute are remembered. If what was saved can't be read, the page opens at Walk and
  unmuted, with no notice. A walk isn't remembered, so a reload goes back to its start.

### Small windows

In any window at least 320 wide and 390 high, the page never scrolls sideways, and the ending's
picture holds the tree's star, every candle and the soloist. For that, a short or a narrow window
draws the lane smaller once the walk is over.

### Known limits

- Back doesn't return to a carol that was replaced. On a phone, a late second tap on "Hurry on" in
  the solo can land on "Another carol".
- With forced colors, "The voices" loses its bars, and keeps the names of each range's ends.
- P does nothing on a Russian keyboard layout.

## What's proved

The rules below are proved for every tune, every choir and every run of presses, though a proof says
nothing of a call that panics or never ends. The page around them is only tested: that it gives them
the right verse, singers and presses, and that it draws and plays what they decide.

### The walk

- **Exactly one singer leaves at each door.** A press there sends in the lantern holder, and a press
  anywhere else changes nothing. If nobody presses, the last holder goes, and that's the singer whom
  the door named. Whenever a beat ends with nobody leaving, the lantern passes to the next in line.
  No door or verse is skipped, nobody leaves twice, and the walk ends with one singer out.
  (`walk.stet`)

### The song

- **A verse is sung as it's written, but for each phrase's octave.** Every note comes in its turn,
  with its own words and chord, and is either lost or has exactly one singer on the melody. Only the
  choir sings, and nobody has two notes at once. (`rendition.stet`)
- **A phrase moves only whole, and only if that saves a note.** It then loses fewer than any sharing
  of it as written would. Of the octaves that lose the fewest, it takes the nearest, and up before
  down. The next five rules hold in the octave where it's sung. (`octaves.stet`, `rendition.stet`)
- **No singer is given a note outside their range,** in the melody or the harmony, the note that
  they hum at a door, or the echo. (`rendition.stet`, `cues.stet`, `echo.stet`)
- **Within a phrase, nobody goes longer than their breath without a rest.** Sitting out one note,
  however short, counts as a rest. (`rendition.stet`)
- **The melody is covered before any harmony.** There's never harmony under a note that nobody
  sings. A note is lost only if no singer could add it to their share of the melody, even by giving
  up all their harmony. If one singer has the range and the breath for a whole phrase, none of it is
  lost. (`rendition.stet`)
- **No other way of sharing a phrase's melody, in any octave, would lose fewer notes.**
  (`relay.stet`, `octaves.stet`, `rendition.stet`)
- **Each phrase has the most full chords that its melody allows.** With the same singer on each note
  of the melody, no other harmony within the singers' ranges and breath has more. That a chord's
  three tones are its root, third and fifth is only tested. (`harmony.stet`, `arrange.stet`,
  `rendition.stet`)

### The sound

- **On each beat of a verse, the synthesizer is asked for just the notes that begin on it,** each
  with its own singer and pitch. After a pause, a mute or suspended audio, it's also asked for the
  rest of a long note. Noticing those, when a note starts within the beat, how long it lasts, and
  that none is asked for twice, are only tested. (`cues.stet`)
- **The echo is the solo's last note and no other,** and comes only if that was sung, as written or
  moved, and the walk is over. Everyone indoors who can reach it sings it, in the octave nearest the
  middle of their voice, or the lower of two that are equally near. The soloist doesn't. At the end,
  the synthesizer is asked for those singers at those pitches, and no other voice.
  (`echo.stet`, `cues.stet`)

### Forecasts and stars

- **A forecast is the best case for that verse by itself.** Given enough singers to choose from,
  some choir of the verse's size would lose and move just the notes that it marks, to just those
  pitches. No such choir would lose fewer, or lose as few and move fewer. It doesn't promise that
  one walk can get the best case in every verse. (`outlook.stet`, `rendition.stet`)
- **No order of leaving beats the best way home.** None has fewer notes that are lost or moved, or
  as few with more full chords. A walk gets the second star exactly when it loses and moves no note,
  and the third when, as well as that, no order beats it. (`score.stet`, `verdict.stet`)
- **A walk's totals match its verses.** They count the notes that go unsung, the notes whose melody
  is sung at another pitch than the written one, and the chords that are sung in full. A verse has a
  lost or a moved note exactly when it would have lost one as written. (`score.stet`,
  `verdict.stet`)

### The carols

- **A carol has eight verses and all eight singers,** and looking a singer up by name gives their
  own range and breath. (`carol.stet`)
- **A carol doesn't depend on the time or on chance.** Composing reads no clock and no outside
  randomness. It also never calls `Rng.choice`, `between` or `chance`, whose answers a later Stet
  may change. (`carol.stet`, `draws.stet`)

Two things are checked on every call: that nobody is in a choir twice, and that a carol has eight
verses when a walk on it is scored.

## What's only tested

Whatever the fine print adds to those rules is at most tested, and not proved. This is what the
tests cover.

- **Presses.** Eighty random touches, at any moment of a door and among pauses, keys and clicks, are
  compared with a model of the rule. The wait after a click on "Walk on" is tried with a mouse, a
  finger, a screen reader's click and the keys. Space is tried after each way of taking a new carol,
  at each point of a walk. No test uses a pen.
- **The harmony.** Tests check how spare breath is spent, that whatever is sung belongs to the
  chord, and that a moved phrase has the very singers and harmony that it would have had if written
  at that height. Five carols pin who has the melody in every choir, and all that duets and solos
  sing, when no phrase moves.
- **The chart and the ending.** Tests read back the first star, and the counts and the words that
  are shown. For three whole walks, the notes that are drawn and counted as moved are compared with
  those that the synthesizer is asked for.
- **What's heard is what's drawn, and everyone breathes between phrases.** site/test/listen.py
  records two whole walks in Chromium, with a track for each singer. It measures each note's pitch
  to the nearest semitone, and its start and end to within a tenth of a second, and hears each
  holder hum at a door. It also listens to a press, a pause and a mute, and game.tests compares the
  notes that are asked for with the picture through random runs of those. One door's knocks, bells
  and hums are pinned as they're asked for. Nothing listens to the timbre, the bells, the footsteps
  or any balance but the echo's.
- **Suspended audio.** listen.py also records walks whose audio is suspended, at twenty moments and
  for up to ten seconds, and starts whose audio is slow to wake. It imitates the suspension, by
  stopping the recording's clock. One more walk is refused any audio.
- **The echo.** Tests check that it comes once in a walk, with the bells, on its vowel and for three
  beats, what cuts it off, and that the marks and labels match it. One of the recorded walks has an
  echo, which has to be at most 60% as loud as the soloist, and the other has none.
- **A link keeps its puzzle.** The tests pin the title, voices, notes, chords and words of about 200
  carols, and the third star's target for eight. slow/every_carol.stet pins all 99,999, without
  their targets. Four are read back from the page. Twelve pin their best way home, and the stars of
  five walks each.
- **A link opens the carol that it names, or says that it couldn't.** About 180 links are tried,
  most of them damaged. The notice is marked as an alert, but no real screen reader has been tried.
- **Every carol has a way home that loses and moves nothing,** and its voices fit the chart. The
  tests try a sample, and slow/every_carol.stet tries them all.
- **Small windows.** The page and the ending's picture are measured at 22 widths, from 320 to 1,530
  pixels.

The relay of the melody, the octaves, the full chords, the echo, the forecasts and the best way home
are also compared with plain searches on real carols, in case a claim has the rule wrong.

## Working on the code

    stet test --scripts # some of the tests need Chromium, and the script needs Python too
    stet prove
    stet release        # writes the site to site/dist

After a change to how carols are composed, also check every one of them. It takes about six minutes
on four cores.

    stet build slow/every_carol.stet -o tmp/every_carol && tmp/every_carol

The program is all in site/src, with the longer proofs in site/src/proofs. The scenarios that
listen.py records are in site/test/ear/scenarios.

| Job | Files |
|-|-|
| The rules | `walk`, `singers`, `music`, `sheet`, `relay`, `octaves`, `harmony`, `arrange`, `rendition`, `echo` |
| Composing | `tune`, `lyrics`, `setting`, `carol`, `draws` |
| Looking ahead, and scoring | `outlook`, `score`, `verdict` |
| Sound | `cues`, `vowels`, `synth`, `speaker` |
| State | `game`, `preferences`, `links` |
| What counts as a press | `presses`, `keys` |
| Views | `app`, `toolbar`, `help`, `stand`, `controls`, `chart`, `rolls`, `ending` |
| The picture | `scene`, `figures`, `buildings`, `landscape` |
| Pinning a carol, for the tests | `transcript` |
| The tests' helpers | `helpers.tests` for the rules, and `playing.tests` and `listening.tests` for the page |

The page uses Stet's look, icons, dialog, toasts and shortcuts. It leaves out extra/data_table,
since the chart is a drawing on a scale of pitch with nothing to sort or filter, and tooltips, since
pointing at a singer redraws the chart that a popup would cover. The notice of a damaged link isn't
a toast, since the page can't take a plain toast away when the singing starts.
