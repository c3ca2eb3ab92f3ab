import test_tabs { css, open_tab, role, wait }
import ./playing { QuietSpeaker, everyone, holder, outside, send_in, start, walking_beat }
import ./speaker { Speaker }

with test_tabs, Speaker = QuietSpeaker {}

test "an amble leaves longer at the door, and is remembered" {
  tab = open_tab("/?carol=9")
  tab.click("Amble")
  tab.reload()
  tab.click("Start singing")
  tab.click("Hurry on")
  wait(1.2s)
  expect holder(tab) == "Bram"
  wait(200ms)
  expect holder(tab) == "Otto"
}

test "the pace and the mute go with the player to another carol, unless they can't be read" {
  tab = open_tab("/?carol=9")
  tab.click("Stride")
  tab.press("m")
  tab.visit("/?carol=7")
  expect tab.attribute("Stride", "aria-pressed") == "true"
  expect tab.attribute("Mute", "aria-pressed") == "true"

  expect tab.stored(:local, "preferences") is not none
  tab.store(:local, "preferences", `{oops`, is_heard: false)
  tab.reload()
  expect tab.attribute("Walk", "aria-pressed") == "true"
  expect tab.attribute("Mute", "aria-pressed") == "false"
  damaged = tab.screen()
  expect tab.texts(role(:alert)).all(text => text.is_empty())
  tab.click("Start singing")
  expect tab.is_visible("Next door in 32") and Speaker.play.calls.size == 1

  // It showed just what a first visit does, so there was no notice of any kind.
  expect damaged == open_tab("/?carol=7", browser: "another").screen()
}

test "muting cuts the sound off, but the walk goes on" {
  tab = start()
  tab.click("Mute")
  wait(1.2s)
  expect Speaker.hush.calls.size == 1 and Speaker.play.calls.size == 1 and holder(tab) == "Hugh"
  tab.click("Mute")
  wait(walking_beat)
  expect Speaker.play.calls.size == 2
}

test "muting works even if it can't be saved" {
  tab = start()
  tab.set_storage_full(true)
  tab.click("Mute")
  wait(2s)
  expect Speaker.play.calls.size == 1
}

test "starting over at a door brings everyone back, and stops the clock" {
  tab = start()
  send_in(tab, ["Tom"])
  tab.click("Hurry on")
  tab.click(each("Start over", "New carol"))
  wait(1m)
  expect outside(tab) == everyone and holder(tab) == "Bram"
  expect tab.is_visible("Start singing") and tab.count(css(".roll .lost")) == 0
}

test "the walk waits while the help is read" {
  tab = start()
  tab.click("Hurry on")
  tab.click("How to play")
  wait(1m)
  expect tab.is_visible("Range and breath") and tab.is_visible("Another octave")
  expect tab.has_text(css(".help"), "echo it from indoors")
  tab.press("escape")
  expect not tab.is_visible("Range and breath")
  tab.click("Walk on")
  wait(300ms)
  expect tab.is_visible("Send Bram in")
}
