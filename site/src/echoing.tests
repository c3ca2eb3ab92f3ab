// The echo on the page, from the end of the solo until the ending goes.
import test_tabs { BrowserTab, css, wait }
import ./cues { Cue }
import ./music { pitch_name }
import ./listening { Voice, is_all_cut_off, last_cues, voices_played }
import ./playing { QuietSpeaker, best_way_home, finish, send_in, start, verse_time }
import ./singers { Caroler }
import ./speaker { Speaker }

with test_tabs, Speaker = QuietSpeaker {}

const after_tom = "Bram C3, Otto C3, Hugh C4, Maud C4, Edie C5, Nell C5, Pip C5"

// This returns a quarter of a second into the ending.
fn hear_solo_out() { wait(verse_time + 200ms) }

// Every voice that has come from indoors since the page was opened.
fn echoes() -> List<Voice> { voices_played().filter(voice => voice.tone.is_indoors) }

fn heard() -> Text {
  echoes().map(it => "{it.tone.who.title} {pitch_name(it.tone.pitch)}").join(", ")
}

// The marks in "The voices". Each singer's label has to end with theirs, or else with their breath.
fn marked(tab: BrowserTab) -> Text {
  var marks = List<Text>()
  for who in Caroler.all {
    range = ".range[aria-label^='{who.title},']"
    pitches = tab.texts(css("{range} .echo"))
    label = tab.attribute(css(range), "aria-label") else ""
    expect label.ends_with(" beats of breath" + pitches.map(it => ", echoes {it}").join(""))
    marks.extend(pitches.map(it => "{who.title} {it}"))
  }

  marks.join(", ")
}

// Carol 9's closing bells, as they were before there was an echo.
fn closing_bells() -> List<Cue> {
  List.filled_by(5, at => Cue { sound: :bell([72, 75, 79, 84, 87][at]), delay: F64(at) / 2.0 })
}

test "the neighbors echo the last note together, with the bells, as the ending appears" {
  tab = start()
  send_in(tab, best_way_home)
  wait(verse_time - 100ms)
  expect heard() == "" and marked(tab) == "" and tab.count(css(".ending")) == 0
  wait(100ms)
  expect heard() == after_tom and not is_all_cut_off()
  expect marked(tab) == after_tom
  expect tab.is_visible("Bram, A♭2 to F3, 3 beats of breath, echoes C3")
  expect tab.count(css(".earned")) == 3
  expect tab.texts(css(".ending .figure"))[1..]
    == ["224 of 224 notes", "166 full chords; the best walk has 166"]

  // The last word is "storm".
  cues = last_cues()
  expect cues[..5] == closing_bells() and cues.size == 12
  expect cues[5..].all(cue => cue.delay == 0.0)
  expect cues[5..].all(cue => cue.sound is :voice(tone) and tone.vowel == :oh and not tone.is_lead)
}

test "it lasts three beats at the walking pace" {
  (pace, ms) = each(("Amble", 1980.0), ("Walk", 1620.0), ("Stride", 1320.0))
  tab = start()
  send_in(tab, best_way_home)
  tab.click(pace)
  tab.click("Hurry on")
  expect echoes().map(it => it.tone.beats * F64(it.beat_length.ms())) == List.filled(7, ms)
}

test "a last note that's moved is echoed, after a hurried solo too" {
  tab = finish(["Tom", "Hugh", "Maud", "Otto", "Edie", "Nell", "Bram"])
  expect heard() == "Bram C3, Otto C3, Hugh C4, Tom C4, Maud C4, Edie C5, Nell C5"
  expect marked(tab) == heard() and not is_all_cut_off()
  expect tab.texts(css(".ending .figure"))[1] == "210 of 224 notes, 105 moved"
}

test "if the last note is lost, only the bells ring" {
  tab = finish(["Hugh", "Maud", "Nell", "Pip", "Bram", "Otto", "Tom"])
  expect heard() == "" and marked(tab) == "" and last_cues() == closing_bells()
}

test "of two octaves that are equally near the middle of his voice, Pip takes the lower" {
  tab = finish(["Pip", "Nell", "Edie", "Maud", "Tom", "Hugh", "Otto"], carol: 3)
  expect heard() == "Otto A3, Hugh A3, Tom A3, Maud A4, Edie A4, Nell A4, Pip A4"
  expect marked(tab) == heard()
}

test "Tom is silent when the last note is an E, since he has only F3 to E♭4" {
  tab = finish(["Bram", "Hugh", "Tom", "Maud", "Edie", "Nell", "Pip"], carol: 6)
  expect heard() == "Bram E3, Hugh E3, Maud E4, Edie E4, Nell E5, Pip E5"
  expect marked(tab) == heard()
}

test "a mute during the solo leaves the marks, but nothing to hear, even once it's off" {
  tab = start()
  send_in(tab, best_way_home)
  tab.click("Mute")
  played = Speaker.play.calls.size
  hear_solo_out()
  expect marked(tab) == after_tom
  wait(750ms)
  tab.click("Mute")
  wait(5s)
  expect marked(tab) == after_tom and Speaker.play.calls.size == played
}

test "muting, starting over or taking another carol cuts the echo off, for good" {
  tab = finish(best_way_home)
  wait(500ms)
  expect not is_all_cut_off()
  button = each("Mute", "Start over", "Walk it again", "New carol", "Another carol")
  tab.click(button)
  expect is_all_cut_off()
  expect marked(tab) == if button == "Mute" { after_tom } else { "" }
  if button == "Mute" { tab.click("Mute") }
  wait(5s)
  expect is_all_cut_off() and heard() == after_tom
}

test "nothing else that's done during the ending cuts the echo off, or brings it again" {
  tab = finish(best_way_home)
  for key in ["p", "p", "h", "space"] { tab.press(key) }
  tab.click("Stride")
  tab.hide()
  tab.show()
  tab.click("How to play")
  tab.press("escape")
  wait(1m)
  expect heard() == after_tom and marked(tab) == after_tom and not is_all_cut_off()
}

test "the same walk again ends with the same echo" {
  tab = start()
  send_in(tab, best_way_home)
  hear_solo_out()
  wait(250ms)
  tab.click("Walk it again")
  expect is_all_cut_off() and marked(tab) == ""
  tab.click("Start singing")
  send_in(tab, best_way_home)
  expect heard() == after_tom
  hear_solo_out()
  expect heard() == "{after_tom}, {after_tom}" and not is_all_cut_off()
  expect marked(tab) == after_tom
}

test "a mark lies on its singer's bar, level with the verses' notes of that pitch" {
  set_time_limit(120s)
  tab = finish(best_way_home)
  tab.resize(1280, 800)

  // The solo ends on 60, and its bar is one semitone high.
  note = tab.bounding_box(css(".verse:last-child .melody:last-of-type"))
  for (name, pitch) in [("Bram", 48), ("Hugh", 60), ("Pip", 72)] {
    range = ".range[aria-label^='{name},']"
    (mark, bar) = (tab.bounding_box(css("{range} .echo")), tab.bounding_box(css("{range} .span")))
    level = note.y + note.height * (0.5 + F64(60 - pitch))
    expect (mark.y + mark.height / 2.0 - level).abs() < 1.0
    expect mark.x < bar.x and bar.x + bar.width < mark.x + mark.width
  }
}
