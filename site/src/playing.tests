// Helpers for the page tests, which play carol 9. Their answers were worked out by hand from this:
//
//   Bram 44-53, breath 3     Tom  55-68, breath 12     Nell 64-78, breath 6
//   Otto 46-59, breath 10    Maud 57-66, breath 9      Pip  68-80, breath 4
//   Hugh 50-60, breath 7     Edie 62-72, breath 8
//
// The second verse climbs once to 79, and the fifth drops once to 44. The solo lies from 55 to 65,
// with three notes under 57 and a last phrase of twelve beats.
import test_tabs { BrowserTab, becomes_true, css, open_tab, wait }
import ./cues { Cue }
import ./speaker { Speaker }

pub const everyone = "Bram Otto Hugh Tom Maud Edie Nell Pip"

// This leaves Tom to sing the solo, and earns three stars.
pub const best_way_home = ["Hugh", "Maud", "Nell", "Pip", "Bram", "Otto", "Edie"]

// How long things take at Walk. They aren't taken from the game, so that they check it.
pub const walking_beat = 540ms
pub const door_beat = 800ms
pub const verse_time = walking_beat * 32
pub const door_time = door_beat * 16
pub const goodnight_time = walking_beat * 4

// With this in place of Web Audio, a test doesn't need Chromium.
pub data QuietSpeaker {}

pub QuietSpeaker is Speaker {
  fn wake(self) {}
  fn play(self, _cues: [Cue], _beat: Duration) {}
  fn hush(self) {}
  fn was_cut_off(self) -> Bool { false }
}

pub fn start(carol: Int = 9) -> BrowserTab {
  tab = open_tab("/?carol={carol}")
  tab.click("Start singing")
  tab
}

pub fn outside(tab: BrowserTab) -> Text { tab.texts(css(".caroler:not(.leaving) .name")).join(" ") }

pub fn holder(tab: BrowserTab) -> Text { tab.texts(css(".holder .name")).join(" ") }

pub table Way   | is_key: Bool {
  mouse         | false
  finger        | false
  screen_reader | false
  space         | true
  enter         | true
}

pub fn press_by(tab: BrowserTab, way: Way, target: Str) {
  match way {
    :mouse => tab.click(target)
    :finger => tab.tap(target)
    :screen_reader => {
      tab.focus(target)
      tab.fire_event(target, "click")
    }
    :space | :enter => tab.press_in(target, way.name)
  }
}

// Sends these in at the next doors, and returns just after the following verse has begun. A test
// can look at the page as each of them gets the lantern, and as their goodnight begins.
pub fn send_in(
  tab: BrowserTab,
  names: [Str],
  at_door: fn() = do_nothing,
  at_goodnight: fn() = do_nothing,
) {
  for name in names {
    tab.click("Hurry on")
    expect becomes_true(13s, () => holder(tab) == name)
    at_door()
    tab.click("Send {name} in")
    at_goodnight()
    wait(goodnight_time + 50ms)
  }
}

pub fn do_nothing() {}

// Sends these in, and hurries through the solo to the ending.
pub fn finish(order: [Str], carol: Int = 9) -> BrowserTab {
  tab = start(carol)
  send_in(tab, order)
  tab.click("Hurry on")
  tab
}
