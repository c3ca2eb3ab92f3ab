import test_tabs { css, open_tab, wait }
import ./playing {
  door_beat, door_time, everyone, holder, outside, send_in, start, verse_time, walking_beat,
}

// These keep the real speaker, so they also find any call that Web Audio refuses.
with test_tabs

test "the lantern waits for the start, and then passes on each beat" {
  tab = open_tab("/")
  wait(5s)
  expect holder(tab) == "Bram" and outside(tab) == everyone
  tab.click("Start singing")
  wait(600ms)
  expect holder(tab) == "Otto" and tab.is_visible("Next door in 31")
  wait(walking_beat)
  expect holder(tab) == "Hugh"
}

test "a press sends in the holder, but only at a door, and only once" {
  tab = start()
  tab.click(css("#press"))
  expect tab.count(css(".leaving")) == 0
  tab.click("Hurry on")
  wait(1.7s)
  tab.double_click("Send Hugh in")
  expect outside(tab) == "Bram Otto Tom Maud Edie Nell Pip"
}

test "the holder is whoever had the lantern when the button went down" {
  tab = start()
  tab.click("Hurry on")
  wait(700ms)
  tab.hover("Send Bram in")
  tab.pointer_down()
  wait(300ms)
  tab.pointer_up()
  expect outside(tab) == "Otto Hugh Tom Maud Edie Nell Pip"
}

test "a press that comes just before the door sends nobody in when it's let go" {
  tab = start()
  wait(verse_time - 100ms)
  tab.hover("Next door in 1")
  tab.pointer_down()
  wait(200ms)
  tab.pointer_up()
  expect outside(tab) == everyone
  expect tab.is_visible("Send Bram in")
}

test "a finger starts the walk, walks on after a pause, and sends the holder in" {
  tab = open_tab("/?carol=9")
  tab.tap("Start singing")
  tab.tap("Hurry on")
  tab.tap("Pause")
  tab.tap("Walk on")
  expect tab.count(css(".leaving")) == 0
  wait(300ms)
  tab.tap("Send Bram in")
  expect outside(tab) == "Otto Hugh Tom Maud Edie Nell Pip"
}

test "if nobody presses, the last holder goes in" {
  tab = start()
  wait(verse_time + door_time - 100ms)
  expect holder(tab) == "Pip" and tab.count(css(".leaving")) == 0
  wait(200ms)
  expect outside(tab) == "Bram Otto Hugh Tom Maud Edie Nell"
}

test "a pause holds the lantern, and walking on sends nobody in" {
  tab = start()
  tab.click("Hurry on")
  wait(900ms)
  tab.click("Pause")
  wait(1m)
  tab.click("Walk on")
  wait(300ms)
  expect tab.is_visible("Send Otto in") and tab.count(css(".leaving")) == 0
}

test "hiding the tab pauses the walk" {
  tab = start()
  tab.hide()
  wait(5m)
  tab.show()
  expect tab.is_visible("Walk on") and tab.count(css(".caroler")) == 8
}

test "a door opens for the choir, and its window lights once someone is home" {
  tab = start()
  expect tab.count(css(".cottage")) == 7 and tab.count(css(".open")) == 0
  tab.click("Hurry on")
  expect tab.texts(css(".open .number")) == ["1"] and tab.count(css(".lit")) == 0
  tab.click("Send Bram in")
  wait(3s)
  expect tab.texts(css(".lit .number")) == ["1"] and tab.count(css(".open")) == 0
}

test "no run of clicks and keys breaks the page" {
  set_time_limit(120s)
  tab = start()
  tab.run_random_steps(80)
}

test "a reload in the middle of a verse goes back to the start" {
  tab = start()
  wait(2s)
  tab.reload()
  expect tab.is_visible("Start singing") and holder(tab) == "Bram"
}

test "the one who has the melody is the one who's drawn singing it" {
  tab = start()
  send_in(tab, ["Hugh"])

  // The second verse opens on 65, in a phrase that only Tom could take in one breath.
  expect tab.texts(css(".caroler:has(.melody) .name")) == ["Tom"]
  wait(walking_beat * 16)
  expect tab.texts(css(".caroler:has(.melody) .name")) == ["Pip"]
}

test "the lantern is drawn in the holder's hand, and the fuse burns down" {
  tab = open_tab("/?carol=9")
  tab.set_reduced_motion(true)
  tab.click("Start singing")
  tab.click("Hurry on")
  wait(door_beat * 4 + 400ms)
  (lantern, body) = (tab.bounding_box(css(".flame")), tab.bounding_box(css(".holder .tag")))
  expect holder(tab) == "Maud" and body.x < lantern.x < body.x + body.width
  left = tab.bounding_box(css(".fuse")).width / tab.bounding_box(css("#press")).width
  expect (left - 0.75).abs() < 0.01
}

test "whoever went in stands at their own window" {
  tab = start()
  send_in(tab, ["Hugh"])
  expect tab.attribute(css(".resident .figure"), "style") == "color: rgb(69, 201, 165);"
}
