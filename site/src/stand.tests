import test_tabs { BrowserTab, css, open_tab, wait }
import ./playing {
  QuietSpeaker, best_way_home, door_time, goodnight_time, holder, outside, send_in, start,
  verse_time, walking_beat,
}
import ./speaker { Speaker }

with test_tabs, Speaker = QuietSpeaker {}

test "the words light up as they're sung" {
  tab = start()
  expect tab.texts(css(".words p"))[..2]
    == ["Eight of us and one small flame,", "Turning home the way we came."]
  wait(walking_beat * 2 + 50ms)
  expect tab.texts(css(".sung")) == ["Eight", "of", "us"]
}

test "a syllable that nobody can sing is struck out" {
  tab = start()
  expect tab.count(css("del")) == 0
  send_in(tab, ["Tom", "Hugh", "Maud", "Otto", "Edie"])
  expect tab.texts(css("del")) == ["door,"] and tab.count(css(".words .moved")) == 27
}

test "the syllables of a moved phrase are marked, and light up like any other" {
  tab = start()
  expect tab.count(css(".words .moved")) == 0
  send_in(tab, ["Pip"])
  expect tab.texts(css(".words .moved")).join(" ")
    == "Boots are heav y, hearts are light, Leave a lamp for"
  wait(walking_beat * 16)
  expect tab.texts(css(".moved.sung")) == ["Boots"] and tab.count(css("del")) == 0
}

test "a door says who'll go if nobody presses, and they do" {
  tab = start()
  send_in(tab, ["Hugh"])
  tab.click("Hurry on")
  expect tab.is_visible("Door 2 of 7. Who goes in?")

  // Tom took the lantern from Hugh, and it passes 4 + 32 + 15 times round a ring of seven.
  expect tab.is_visible(
    "Press the button, or Space, when they have the lantern. If you don’t, it’ll be Edie."
  )
  wait(13s)
  expect tab.is_visible("Goodnight, Edie.") and tab.is_visible("That leaves 6 voices.")
}

test "left alone, each door takes its last holder, and the lantern goes to the next in line" {
  tab = start()
  wait(50ms)
  for (gone, next, rest) in [
    ("Pip", "Bram", "Bram Otto Hugh Tom Maud Edie Nell"),
    ("Hugh", "Tom", "Bram Otto Tom Maud Edie Nell"),
    ("Nell", "Bram", "Bram Otto Tom Maud Edie"),
    ("Otto", "Tom", "Bram Tom Maud Edie"),
    ("Bram", "Tom", "Tom Maud Edie"),
    ("Tom", "Maud", "Maud Edie"),
    ("Edie", "Maud", "Maud"),
  ] {
    wait(verse_time + door_time)
    expect tab.is_visible("Goodnight, {gone}.") and (holder(tab), outside(tab)) == (next, rest)
    wait(goodnight_time)
  }

  wait(verse_time)
  expect tab.is_visible("Maud can’t carry the last verse alone.")
}

fn picture_label(tab: BrowserTab) -> Text? { tab.attribute(css(".scene"), "aria-label") }

test "after the last door the words are of one voice, and Space has nobody to send in" {
  tab = open_tab("/?carol=9")
  expect picture_label(tab) == "A snowy lane, with 8 carolers"
  tab.click("Start singing")
  send_in(tab, best_way_home[..6])
  send_in(tab, ["Edie"], at_goodnight: () => {
    expect tab.is_visible("That leaves 1 voice.") and tab.texts(css("#press")) == ["Goodnight!"]
    expect picture_label(tab) == "A snowy lane, with 1 caroler"
  })

  expect tab.texts(css("#press")) == ["Tom sings alone"]
  before = (tab.screen(), Speaker.play.calls.size, Speaker.hush.calls.size)
  tab.press("space")
  expect (tab.screen(), Speaker.play.calls.size, Speaker.hush.calls.size) == before
}
