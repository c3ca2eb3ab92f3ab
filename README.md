# One Fewer Caroler

Eight carolers walk home through the snow, singing a carol that the page has just composed and
passing a lantern along on each beat. At each of seven doors, one of them goes in. Those who are left
share out the melody and the chords as far as their range and breath allow. You choose who goes, and
hope to leave one voice that can finish the tune alone. All the sound is synthesized in the browser.

    stet run --watch    # serves it at http://127.0.0.1:8080, and needs Node 22.15 or later
    stet test           # some of the tests need Chromium
    stet prove
    stet release        # writes the site to site/dist

It's written in Stet, whose pages are experimental. It has been tried only in Chromium.

## Playing

- At a door, press the big button or **Space** to send in whoever has the lantern. You have sixteen
  beats. **P** pauses, **H** hurries to the end of a verse, and **M** mutes.
- The chart has each singer's range beside all eight verses. Point at a singer, or tap them, to see
  which notes would be lost without them. At a door it does that for whoever has the lantern.
- A verse is "in reach" if some choir of its size could still sing it all. Each verse is judged by
  itself, so two may be in reach and yet need more voices than you can keep.
- There's a star for a whole solo, a second for losing no note in any verse, and a third for doing
  that with as many full chords as any order of leaving gets.
- A carol's number is in the address, as in `?carol=9`, so a link gives a friend the same puzzle.
  The pace and the mute are remembered. A walk isn't, so a reload goes back to its start.

## The rules, and what's proved

These are proved for every tune, every choir and every run of presses.

- **Exactly one singer leaves at each door.** A press there sends in the lantern holder, and a press
  anywhere else changes nothing. If nobody presses, the last holder goes. No door is skipped, nobody
  leaves twice, and the walk ends with one singer out. (`walk.stet`)
- **No singer is given a note outside their range,** in the melody or the harmony, or the note that
  they hum at a door. (`sheet.stet`, `rendition.stet`, `singers.stet`)
- **Within a phrase, nobody sings for longer than their breath.** Everyone breathes between phrases.
  (`sheet.stet`)
- **The melody is covered before any harmony.** There's never harmony under a note that nobody
  sings. A note is lost only if no singer could add it to their share of the melody, even by giving
  up all their harmony. If one singer has the range and the breath for a whole phrase, none of it is
  lost. (`sheet.stet`, `arrange.stet`)

These are only tested.

- No other way of sharing the melody would lose fewer notes. A test tries every way, on short phrases.
- Every carol has a way home that loses nothing, and the "best way home" is the best.
- Whatever is sung belongs to the chord. Chords are filled greedily, so a cleverer choir might
  sometimes complete more of them.
- The chart's forecasts, the counts and the stars.
- That the page gives the rules the right singers and presses, and that what it draws and sends to
  the speaker is what they decided.

No test listens to the synthesizer. Tests only check that Web Audio accepts its calls.

## The code

It's all in site/src.

| Job | Files |
|-|-|
| The rules | `walk`, `singers`, `music`, `sheet`, `relay`, `arrange`, `rendition` |
| Composing | `tune`, `lyrics`, `setting`, `carol` |
| Looking ahead, and scoring | `outlook`, `score`, `verdict` |
| Sound | `cues`, `vowels`, `synth`, `speaker` |
| State | `game`, `preferences`, `keys` |
| Views | `app`, `toolbar`, `help`, `stand`, `controls`, `chart`, `rolls`, `ending` |
| The picture | `scene`, `figures`, `buildings`, `landscape` |

It uses Stet's look, icons, dialog, toasts and shortcuts. It leaves out extra/data_table, since the
chart is a drawing on a scale of pitch with nothing to sort or filter, and tooltips, since pointing at
a singer redraws the chart that a popup would cover.
