import test_tabs { css, wait }
import ./playing { QuietSpeaker, send_in, start }
import ./speaker { Speaker }

with test_tabs, Speaker = QuietSpeaker {}

test "the words light up as they're sung" {
  tab = start()
  expect tab.texts(css(".words p"))[..2]
    == ["Eight of us and one small flame,", "Turning home the way we came."]
  wait(540ms * 2 + 50ms)
  expect tab.texts(css(".sung")) == ["Eight", "of", "us"]
}

test "a syllable that nobody can sing is struck out" {
  tab = start()
  expect tab.count(css("del")) == 0
  send_in(tab, ["Tom", "Hugh", "Maud", "Otto", "Edie"])
  expect tab.texts(css("del")) == ["door,"] and tab.count(css(".words .moved")) == 27
}

test "the syllables of a moved phrase are marked, and light up like any other" {
  tab = start()
  expect tab.count(css(".words .moved")) == 0
  send_in(tab, ["Pip"])
  expect tab.texts(css(".words .moved")).join(" ")
    == "Boots are heav y, hearts are light, Leave a lamp for"
  wait(540ms * 16)
  expect tab.texts(css(".moved.sung")) == ["Boots"] and tab.count(css("del")) == 0
}

test "a door says who'll go if nobody presses, and they do" {
  tab = start()
  send_in(tab, ["Hugh"])
  tab.click("Hurry on")
  expect tab.is_visible("Door 2 of 7. Who goes in?")

  // Tom took the lantern from Hugh, and it passes 4 + 32 + 15 times round a ring of seven.
  expect tab.is_visible(
    "Press the button, or Space, when they have the lantern. If you don’t, it’ll be Edie."
  )
  wait(13s)
  expect tab.is_visible("Goodnight, Edie.") and tab.is_visible("That leaves 6 voices.")
}
