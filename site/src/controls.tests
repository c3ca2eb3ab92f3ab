import test_tabs { BrowserTab, css, wait }
import ./playing { QuietSpeaker, Way, door_beat, everyone, holder, outside, press_by, start }
import ./preferences { Pace }
import ./singers { Caroler }
import ./speaker { Speaker }

with test_tabs, Speaker = QuietSpeaker {}

type Input = pointer | space | enter

// An input goes down if it's up, and comes up if it's down. A screen reader's click has no press.
type Move = toggle(Input) | repeat_keys | bare_click | pause | hurry | wait_a_beat

fn indoors(tab: BrowserTab) -> List<Text> { tab.texts(css(".range:disabled .title")) }

fn go_down(tab: BrowserTab, input: Input) {
  if input == :pointer { tab.pointer_down() } else { tab.key_down(input.name) }
}

fn come_up(tab: BrowserTab, input: Input) {
  if input == :pointer { tab.pointer_up() } else { tab.key_up(input.name) }
}

// No episode outlasts a door, so nobody goes in for want of a press.
fn play(tab: BrowserTab, moves: [Move]) {
  var held = Set<Input>(), sent = List<Text>()
  for move in moves {
    is_press = move == :bare_click or (move is :toggle(input) and not held.has(input))
    if is_press and tab.is_visible("Send {holder(tab)} in") { sent.push(holder(tab)) }
    match move {
      :toggle(input) if is_press => {
        held.add(input)
        go_down(tab, input)
      }
      :toggle(input) => {
        _ = held.swap_remove(input)
        come_up(tab, input)
      }
      :repeat_keys => for input in held {
        if input != :pointer { tab.key_repeat(input.name) }
      }
      :bare_click => tab.fire_event(css("#press"), "click")
      :pause => tab.press("p")
      :hurry => tab.press("h")
      :wait_a_beat => wait(door_beat)
    }

    expect (moves, indoors(tab)) == (moves, sent)
  }
}

test "someone goes in just when a press begins on a button that names them" {
  set_time_limit(120s)
  input = each(Input.all)

  // The press begins in a verse or at a door, with the choir walking or paused.
  opening: List<Move> = each([], [:pause], [:hurry], [:hurry, :pause])
  var while_held: List<List<Move>> = [
    [],
    [:wait_a_beat, :repeat_keys],
    [:hurry, :repeat_keys],
    [:pause, :hurry, :repeat_keys],
    [:bare_click, :hurry, :bare_click],
  ]

  for other in Input.all {
    if other != input {
      while_held.push([:toggle(other), :hurry, :toggle(other), :wait_a_beat])
    }
  }

  tab = start()
  for moves in while_held {
    tab.hover(css("#press"))
    play(tab, opening + [:toggle(input)] + moves + [:toggle(input), :bare_click])
    tab.click("Start over")
    tab.click("Start singing")
  }
}

test "the right mouse button sends nobody in, and doesn't spoil the next click" {
  tab = start()
  tab.click("Hurry on")
  tab.right_click("Send Bram in")
  expect outside(tab) == everyone
  wait(door_beat + 50ms)
  tab.click("Send Otto in")
  expect outside(tab) == "Bram Hugh Tom Maud Edie Nell Pip"
}

// Pauses on this beat of the first door, where Bram has the lantern on beat 0.
fn pause_at_door(tab: BrowserTab, pace: Pace, beat: Int = 0) {
  tab.click(pace.title)
  tab.click("Hurry on")
  wait(Duration.from_ms(pace.doorstep_ms * beat + 100))
  tab.click("Pause")
}

test "a double click on Walk on sends nobody in, and the walk goes on" {
  tab = start()
  pause_at_door(tab, :walk)
  if each(false, true) { tab.double_click("Walk on") } else { tab.click("Walk on") }
  wait(100ms)
  tab.click(css("#press"))
  expect outside(tab) == everyone
  wait(1100ms)
  expect tab.is_visible("Send Otto in")
}

test "whoever the walk was paused on can still be sent in, at the fastest pace" {
  tab = start()
  pause_at_door(tab, :stride)
  tab.click("Walk on")
  wait(700ms)
  tab.click(css("#press"))
  expect outside(tab) == "Otto Hugh Tom Maud Edie Nell Pip"
}

// Walks on from a pause at a door, presses again `delay` milliseconds later, and starts over.
fn press_twice(tab: BrowserTab, pace: Pace, beat: Int, first: Way, delay: Int, second: Way) {
  pause_at_door(tab, pace, beat)
  press_by(tab, first, css("#press"))
  wait(Duration.from_ms(delay))

  // After a click, the holder's beat begins 0.3 seconds late, and until then only a key counts.
  walked = delay - if first.is_key { 0 } else { 300 }
  now = beat + max(walked, 0) / pace.doorstep_ms
  name = Caroler.all[min(now, 15) % 8].title
  is_offered = tab.texts(css("#press"))[0].starts_with("Send")
  press_by(tab, second, css("#press"))
  sent: List<Text> = if walked >= 0 or second.is_key { [name] } else { [] }
  expect (first, delay, second, is_offered, indoors(tab))
    == (first, delay, second, walked >= 0 and now < 16, sent)
  tab.click("Start over")
  tab.click("Start singing")
}

test "a click just after a click on Walk on is the only press at a door that's ignored" {
  set_time_limit(120s)
  first = each(Way.all)
  tab = start()
  for second in Way.all { press_twice(tab, :stride, 0, first, 100, second) }
}

test "walking on leaves the holder a whole beat in which a click sends them in" {
  set_time_limit(120s)
  (pace, first) = (each(Pace.all), each(Way.mouse, Way.space))
  beat_ends = pace.doorstep_ms + if first.is_key { 0 } else { 300 }
  tab = start()
  for beat in [0, 15] {
    for delay in [0, 290, 310, beat_ends - 10, beat_ends + 10] {
      press_twice(tab, pace, beat, first, delay, :mouse)
    }
  }
}

test "the holder hums through the wait after a click, and a key's press cuts it short" {
  tab = start()
  pause_at_door(tab, :stride)
  tab.click("Walk on")
  expect tab.is_disabled("Walking on…") and Speaker.play.calls.last()?.args.beat == 780ms
  tab.press("space")
  expect tab.is_visible("Goodnight, Bram.") and Speaker.play.calls.last()?.args.beat == 440ms
}

test "there's no wait after a click on Walk on in a verse, or after P at a door" {
  tab = start()
  tab.click("Pause")
  tab.click("Walk on")
  wait(550ms)
  expect tab.is_visible("Next door in 31")

  pause_at_door(tab, :stride)
  tab.click("Walk on")
  tab.press("p")
  wait(1s)
  expect tab.is_visible("Walk on")
  tab.press("p")
  expect tab.is_visible("Send Bram in")
}
