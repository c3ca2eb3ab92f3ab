import test_tabs { css, open_tab, wait }
import ./carol { Number, compose }
import ./cues { Cue, Tone }
import ./music { pitch_name }
import ./listening { voices_played }
import ./playing {
  QuietSpeaker, door_time, goodnight_time, send_in, start, verse_time, walking_beat,
}

with test_tabs, Speaker = QuietSpeaker {}

// Each note of the lead voice so far, with the beat that it starts on.
fn lead_notes() -> List<(F64, Tone)> {
  voices_played().filter(it => it.tone.is_lead).map(it => (F64(it.beat) + it.delay, it.tone))
}

test "the first line is played as it's written" {
  _ = start()
  wait(walking_beat * 8 - 50ms)
  expect lead_notes().map(it => it.1.pitch) == [75, 74, 72, 68, 67, 68, 70]
  expect lead_notes().map(it => it.0) == [0.0, 1.0, 2.0, 3.0, 4.0, 5.5, 6.0]
  expect lead_notes().map(it => it.1.beats) == [1.0, 1.0, 1.0, 1.0, 1.5, 0.5, 1.55]
}

test "nothing sounds before the start, or during a pause" {
  tab = open_tab("/?carol=9")
  wait(2s)
  expect Speaker.play.calls.is_empty()
  tab.click("Start singing")
  tab.click("Pause")
  wait(5s)
  expect Speaker.wake.calls.size == 1 and Speaker.play.calls.size == 1
  expect Speaker.hush.calls.size == 1
}

test "the phrase that only Pip can reach is heard an octave down once Pip is indoors" {
  tab = start()
  send_in(tab, ["Pip"])
  before = lead_notes().size
  wait(verse_time - 100ms)
  heard = lead_notes()[before - 1..].map(it => it.1.pitch)
  written = compose(9).verses[1].notes().map(note => note.pitch)
  expect (written[14], heard[14]) == (79, 67)
  expect heard == written[..14] + written[14..25].map(pitch => pitch - 12) + written[25..]
}

test "the notes that are drawn and counted as moved are just those that are heard moved" {
  set_time_limit(120s)
  number: Number = each(1, 9, 77)
  tab = start(number)
  wait(5m)
  heard = lead_notes()
  var total = 0
  for at, verse in compose(number).verses {
    // With no presses, a verse, its door and its goodnight take 52 beats.
    moved = verse.notes().filter(note => {
      beat = F64(52 * at) + F64(note.start) / 2.0
      heard.any(it => it.0 == beat and it.1.pitch != note.pitch)
    })

    card = ".verse:nth-child({at + 1})"
    expect tab.count(css("{card} .written")) == moved.size
    expect moved.all(note => tab.count(css("{card} .written[x='{note.start}']")) == 1)
    expect tab.texts(css("{card} .fate .caution")).join("")
      == if moved.is_empty() { "" } else { "{moved.size} moved" }
    total += moved.size
  }

  expect tab.texts(css(".ending .figure"))[1].ends_with(" notes, {total} moved")
}

fn in_words(cue: Cue) -> Text {
  sound = match cue.sound {
    :voice(tone) => "{tone.who.title} {pitch_name(tone.pitch)} for {tone.beats}"
    :bell(pitch) => "bell {pitch_name(pitch)}"
    :footstep => "footstep"
    :knock => "knock"
  }

  if cue.delay == 0.0 { sound } else { "{sound} after {cue.delay}" }
}

test "a door has two knocks, four bells and each holder's hum, and a goodnight has only bells" {
  _ = start()
  wait(verse_time + door_time + goodnight_time - 50ms)
  expect Speaker.play.calls[32..].map(call => call.args.cues.map(in_words).join(", ")) == [
    "knock, knock after 0.25, bell C5, Bram C3 for 0.8",
    "Otto E♭3 for 0.8",
    "Hugh G3 for 0.8",
    "Tom C4 for 0.8",
    "bell F5, Maud C4 for 0.8",
    "Edie A♭4 for 0.8",
    "Nell C5 for 0.8",
    "Pip C5 for 0.8",
    "bell C5, Bram C3 for 0.8",
    "Otto E♭3 for 0.8",
    "Hugh G3 for 0.8",
    "Tom C4 for 0.8",
    "bell F5, Maud C4 for 0.8",
    "Edie A♭4 for 0.8",
    "Nell C5 for 0.8",
    "Pip C5 for 0.8",
    "bell A5",
    "bell E5",
    "bell C♯5",
    "bell A4",
  ]
}

test "a hum stops when its singer is sent in" {
  tab = start()
  tab.click("Hurry on")
  hushes = Speaker.hush.calls.size
  tab.click("Send Bram in")
  expect Speaker.hush.calls.size == hushes + 1
}

test "a long note that a pause or a mute cut off is taken up again" {
  tab = start()
  key = each("p", "m")

  // The first line ends on a note of two beats. This breaks into the second, or just before it.
  wait(if key == "p" { walking_beat * 7 + 50ms } else { walking_beat * 7 - 50ms })
  tab.press(key)
  before = lead_notes().size
  tab.press(key)
  wait(100ms)
  expect lead_notes()[before..].map(it => (it.1.pitch, it.1.beats)) == [(70, 0.55)]
}
