import test_tabs { BrowserTab, css, open_tab, wait }
import ./playing { QuietSpeaker, Way, holder, outside, press_by, send_in, start }
import ./speaker { Speaker }

with test_tabs, Speaker = QuietSpeaker {}

test "a door can be played by keyboard alone" {
  tab = open_tab("/?carol=9")
  tab.press("space")
  tab.press("h")
  wait(900ms)
  tab.press("p")
  wait(1m)
  tab.press("space")
  expect holder(tab) == "Otto" and tab.count(css(".leaving")) == 0
  tab.press("space")
  expect outside(tab) == "Bram Hugh Tom Maud Edie Nell Pip"
}

test "Space sends the holder in even if another button was the last to be clicked" {
  tab = start()
  tab.press("h")
  tab.click("Mute")
  tab.press("space")
  expect tab.is_visible("Goodnight, Bram.")
  expect tab.attribute("Mute", "aria-pressed") == "true"
}

test "Space walks on after a click on Pause" {
  tab = start()
  tab.click("Pause")
  tab.press("space")
  expect tab.is_visible("Next door in 32")
}

test "before the walk, Space works the button that has the focus" {
  tab = open_tab("/")
  tab.press_in("Amble", "space")
  expect tab.attribute("Amble", "aria-pressed") == "true" and tab.is_visible("Start singing")
}

test "a Space that's held down from before the door sends nobody in" {
  tab = start()
  tab.key_down("space")
  wait(18s)
  tab.key_repeat("space")
  tab.key_up("space")
  expect tab.is_visible("Door 1 of 7. Who goes in?")
}

test "hurrying does nothing at a door, or in a pause" {
  tab = start()
  tab.press("p")
  tab.press("h")
  tab.press("p")
  expect tab.is_visible("Next door in 32")
  tab.press("h")
  tab.press("h")
  expect tab.is_visible("Send Bram in")
}

test "Space starts the carol that a click on New carol brought" {
  tab = open_tab("/?carol=9")
  tab.click("New carol")
  chosen = tab.address()
  tab.press("space")
  expect tab.address() == chosen and tab.is_visible("Next door in 32")
}

type Occasion = fresh | in_verse | at_door | paused | paused_at_door | started_over | ending

fn come_to(occasion: Occasion) -> BrowserTab {
  tab = if occasion == :fresh { open_tab("/?carol=9") } else { start() }
  if occasion is :at_door | :paused_at_door { tab.click("Hurry on") }
  if occasion is :paused | :paused_at_door | :started_over { tab.click("Pause") }
  if occasion == :started_over { tab.click("Start over") }
  if occasion == :ending {
    send_in(tab, ["Bram", "Tom", "Otto", "Nell", "Hugh", "Edie", "Maud"])
    tab.click("Hurry on")
  }

  tab
}

test "whenever and however a new carol is taken, Space then starts it" {
  set_time_limit(120s)
  (occasion, way) = (each(Occasion.all), each(Way.all))

  // On the walk, Space is the big button wherever the focus is, so it can't take a carol.
  if way == :space and occasion is :in_verse | :at_door { return }
  label = if occasion == :ending { each("New carol", "Another carol") } else { "New carol" }
  tab = come_to(occasion)
  press_by(tab, way, label)
  chosen = tab.address()
  expect chosen != "/?carol=9" and tab.is_visible("Start singing")
  tab.press("space")
  expect tab.address() == chosen and tab.is_visible("Next door in 32")
}

test "after a new carol, Space still works another button that's given the focus" {
  tab = open_tab("/?carol=9")
  tab.click("New carol")
  tab.press_in("Mute", "space")
  expect tab.attribute("Mute", "aria-pressed") == "true" and tab.is_visible("Start singing")
}

test "in a short window, New carol stays under the pointer that clicked it" {
  tab = open_tab("/?carol=9")
  tab.resize(740, 300)
  tab.hover("New carol")
  before = tab.bounding_box("New carol")
  tab.click("New carol")
  expect tab.is_focused("Start singing") and tab.bounding_box("New carol").overlaps(before)
}
