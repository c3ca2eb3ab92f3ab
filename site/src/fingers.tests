// A finger on the big button, which may be a tap or the start of a swipe.
import random { Rng }
import test_tabs { BrowserTab, css, open_blank_tab, wait }
import ./draws { pick }
import ./playing {
  QuietSpeaker, door_beat, everyone, goodnight_time, holder, outside, send_in, verse_time,
}
import ./singers { Caroler }
import ./speaker { Speaker }

with test_tabs, Speaker = QuietSpeaker {}

// This returns as Bram's beat begins, at carol 9's first door.
fn at_first_door(pace: Str) -> BrowserTab {
  tab = open_blank_tab()
  tab.add_touch_screen()
  tab.resize(390, 664)
  tab.visit("/?carol=9")
  for label in [pace, "Start singing", "Hurry on"] { tab.tap(label) }
  tab
}

fn put_finger_down(tab: BrowserTab) { tab.finger_down(css("#press"), 100.0, 28.0) }

test "a swipe from the button scrolls the page, and the door goes on without it" {
  tab = at_first_door("Walk")
  top = tab.bounding_box(css("h1")).y
  put_finger_down(tab)
  tab.finger_move(css("#press"), 100.0, 28.0 - 250.0)
  tab.finger_up()
  expect outside(tab) == everyone
  expect tab.bounding_box(css("h1")).y < top - 200.0
  wait(900ms)
  expect holder(tab) == "Otto"
  wait(door_beat * 15)
  expect outside(tab) == "Bram Otto Hugh Tom Maud Edie Nell"
}

test "the lantern waits under a finger, and its holder goes in when that lifts" {
  tab = at_first_door("Stride")
  wait(400ms)
  put_finger_down(tab)
  wait(200ms)
  expect holder(tab) == "Bram" and outside(tab) == everyone
  tab.finger_up()
  expect outside(tab) == "Otto Hugh Tom Maud Edie Nell Pip"
}

test "a touch that's cancelled, paused or started over sends nobody in" {
  tab = at_first_door("Stride")
  wait(400ms)
  put_finger_down(tab)
  wait(200ms)
  label = each("Send Bram in", "Walk on", "Start singing")
  match label {
    "Send Bram in" => tab.cancel_touch()
    "Walk on" => tab.press("p")
    else => tab.press_in("Start over", "enter")
  }

  if label != "Send Bram in" { tab.finger_up() }
  expect outside(tab) == everyone and tab.is_visible(label)
}

test "a touch that was down as the tab was hidden neither sends anyone in nor walks on" {
  tab = at_first_door("Walk")
  put_finger_down(tab)
  tab.hide()
  tab.show()
  tab.finger_up()
  expect outside(tab) == everyone and tab.is_visible("Walk on")
}

test "the door's time doesn't run out under a finger" {
  tab = at_first_door("Walk")
  wait(door_beat * 15 + 400ms)
  put_finger_down(tab)
  wait(2s)
  expect holder(tab) == "Pip" and outside(tab) == everyone
  tab.finger_up()
  wait(3s)
  expect outside(tab) == "Bram Otto Hugh Tom Maud Edie Nell"
}

test "Space counts at once under a finger, which then sends nobody in, even at the next door" {
  tab = at_first_door("Walk")
  put_finger_down(tab)
  expect outside(tab) == everyone
  tab.press("space")
  expect tab.is_visible("Goodnight, Bram.")
  if each(false, true) {
    wait(goodnight_time + verse_time + 100ms)
    expect tab.is_visible("Door 2 of 7. Who goes in?")
  }

  tab.finger_up()
  expect outside(tab) == "Otto Hugh Tom Maud Edie Nell Pip"
}

test "the lantern waits for every finger, and a tap by any of them counts" {
  tab = at_first_door("Stride")
  put_finger_down(tab)
  wait(1s)
  tab.finger_down(css("#press"), 250.0, 28.0, finger: 2)
  wait(1s)
  expect holder(tab) == "Bram" and outside(tab) == everyone
  for finger in each([1, 2], [2, 1]) {
    tab.finger_up(finger: finger)
    expect outside(tab) == "Otto Hugh Tom Maud Edie Nell Pip"
  }
}

// A door at Stride, worked out from the rule. Time goes by in thirds of a beat.
data Door { thirds: Int = 0, is_waiting: Bool = false, gone_in: Caroler? = none }

fn Door.holder(self) -> Caroler { Caroler.all[@thirds / 3 % 8] }

fn Door.send_in(edit self) {
  if @gone_in is none { @gone_in = @holder() }
}

fn Door.pass_time(edit self, thirds: Int) {
  wait(160ms * thirds)
  for _ in 0..thirds {
    if @is_waiting { return }
    if @thirds == 16 * 3 - 1 { @send_in() } else { @thirds += 1 }
  }
}

fn Door.compare(self, tab: BrowserTab) {
  expect outside(tab) == Caroler.all.filter(who => who != @gone_in).map(who => who.title).join(" ")
  if @gone_in is none { expect holder(tab) == @holder().title }
}

table Heading | x: F64 | y: F64 {
  up          | 0.0    | -1.0
  down        | 0.0    | 1.0
  right       | 1.0    | 0.0
  aslant      | -0.6   | -0.8
}

// A wobble is under 10 pixels. A stray is over, though a browser may not scroll for a short one.
type Meanwhile = rest | wobble | stray | pause | space | mouse

fn slide(tab: BrowserTab, heading: Heading, pixels: F64) {
  tab.finger_move(css("#press"), 100.0 + heading.x * pixels, 28.0 + heading.y * pixels)
}

fn touch_at_random(tab: BrowserTab, edit rng: Rng) {
  var door = Door {}

  // This keeps each look clear of the moment when a beat ends.
  wait(50ms)
  door.pass_time(rng.below(16 * 3))
  put_finger_down(tab)
  door.is_waiting = true
  for _ in 0..rng.below(4) {
    door.compare(tab)
    event = pick(edit rng, Meanwhile.all)
    heading = pick(edit rng, Heading.all)
    match event {
      :rest => door.pass_time(1 + rng.below(12))
      :wobble => slide(tab, heading, 8.0)
      :stray => {
        slide(tab, heading, pick(edit rng, [12.0, 60.0]))
        door.is_waiting = false
      }
      :pause => {
        tab.press("p")
        tab.press("p")
        wait(50ms)
        door = Door { ..door, thirds: door.thirds / 3 * 3, is_waiting: false }
      }
      :space | :mouse => {
        if event == :space { tab.press("space") } else { tab.click(css("#press")) }
        door.send_in()
      }
    }
  }

  is_cancelled = rng.below(3) == 0
  if is_cancelled { tab.cancel_touch() } else { tab.finger_up() }
  if door.is_waiting and not is_cancelled { door.send_in() }
  door.is_waiting = false
  for _ in 0..4 {
    door.compare(tab)
    door.pass_time(1)
  }
}

// The touches come from a seed, since a new tab for each generated one would take minutes.
test "a touch stops the door's time, and sends the holder in only if it's a tap" {
  set_time_limit(120s)
  var rng = random.new(each(0..8))
  tab = at_first_door("Stride")
  for _ in 0..10 {
    touch_at_random(tab, edit rng)
    for label in ["Start over", "Start singing", "Hurry on"] { tab.click(label) }
  }
}
