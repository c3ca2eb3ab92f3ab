// A finger on the big button, which may be a tap or the start of a swipe.
import test_tabs { BrowserTab, css, open_blank_tab, wait }
import ./playing { QuietSpeaker, holder, outside }
import ./speaker { Speaker }

with test_tabs, Speaker = QuietSpeaker {}

const everyone = "Bram Otto Hugh Tom Maud Edie Nell Pip"

// This returns as Bram's beat begins, at carol 9's first door.
fn at_first_door(pace: Str) -> BrowserTab {
  tab = open_blank_tab()
  tab.add_touch_screen()
  tab.resize(390, 664)
  tab.visit("/?carol=9")
  for label in [pace, "Start singing", "Hurry on"] { tab.tap(label) }
  tab
}

fn put_finger_down(tab: BrowserTab) { tab.finger_down(css("#press"), 100.0, 28.0) }

test "a swipe from the button scrolls the page, and the door goes on without it" {
  tab = at_first_door("Walk")
  top = tab.bounding_box(css("h1")).y
  put_finger_down(tab)
  tab.finger_move(css("#press"), 100.0, 28.0 - 250.0)
  tab.finger_up()
  expect outside(tab) == everyone
  expect tab.bounding_box(css("h1")).y < top - 200.0
  wait(900ms)
  expect holder(tab) == "Otto"
  wait(800ms * 15)
  expect outside(tab) == "Bram Otto Hugh Tom Maud Edie Nell"
}

test "the lantern waits under a finger, and its holder goes in when that lifts" {
  tab = at_first_door("Stride")
  wait(400ms)
  put_finger_down(tab)
  wait(200ms)
  expect holder(tab) == "Bram" and outside(tab) == everyone
  tab.finger_up()
  expect outside(tab) == "Otto Hugh Tom Maud Edie Nell Pip"
}

test "a touch that's cancelled, paused or started over sends nobody in" {
  tab = at_first_door("Stride")
  wait(400ms)
  put_finger_down(tab)
  wait(200ms)
  label = each("Send Bram in", "Walk on", "Start singing")
  match label {
    "Send Bram in" => tab.cancel_touch()
    "Walk on" => tab.press("p")
    else => tab.press_in("Start over", "enter")
  }

  if label != "Send Bram in" { tab.finger_up() }
  expect outside(tab) == everyone and tab.is_visible(label)
}

test "the door's time doesn't run out under a finger" {
  tab = at_first_door("Walk")
  wait(800ms * 15 + 400ms)
  put_finger_down(tab)
  wait(2s)
  expect holder(tab) == "Pip" and outside(tab) == everyone
  tab.finger_up()
  wait(3s)
  expect outside(tab) == "Bram Otto Hugh Tom Maud Edie Nell"
}

test "Space counts at once under a finger, which then sends nobody in, even at the next door" {
  tab = at_first_door("Walk")
  put_finger_down(tab)
  expect outside(tab) == everyone
  tab.press("space")
  expect tab.is_visible("Goodnight, Bram.")
  if each(false, true) {
    wait(540ms * 36 + 100ms)
    expect tab.is_visible("Door 2 of 7. Who goes in?")
  }

  tab.finger_up()
  expect outside(tab) == "Otto Hugh Tom Maud Edie Nell Pip"
}
