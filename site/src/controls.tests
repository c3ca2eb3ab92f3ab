import test_tabs { BrowserTab, css, wait }
import ./playing { QuietSpeaker, holder, outside, start }
import ./preferences { Pace }
import ./speaker { Speaker }

with test_tabs, Speaker = QuietSpeaker {}

type Input = pointer | space | enter

// An input goes down if it's up, and comes up if it's down. A screen reader's click has no press.
type Move = toggle(Input) | repeat_keys | bare_click | pause | hurry | wait_a_beat

fn indoors(tab: BrowserTab) -> List<Text> { tab.texts(css(".range:disabled .title")) }

fn go_down(tab: BrowserTab, input: Input) {
  if input == :pointer { tab.pointer_down() } else { tab.key_down(input.name) }
}

fn come_up(tab: BrowserTab, input: Input) {
  if input == :pointer { tab.pointer_up() } else { tab.key_up(input.name) }
}

// No episode outlasts a door, so nobody goes in for want of a press.
fn play(tab: BrowserTab, moves: [Move]) {
  var held = Set<Input>(), sent = List<Text>()
  for move in moves {
    is_press = move == :bare_click or (move is :toggle(input) and not held.has(input))
    if is_press and tab.is_visible("Send {holder(tab)} in") { sent.push(holder(tab)) }
    match move {
      :toggle(input) if is_press => {
        held.add(input)
        go_down(tab, input)
      }
      :toggle(input) => {
        _ = held.swap_remove(input)
        come_up(tab, input)
      }
      :repeat_keys => for input in held {
        if input != :pointer { tab.key_repeat(input.name) }
      }
      :bare_click => tab.fire_event(css("#press"), "click")
      :pause => tab.press("p")
      :hurry => tab.press("h")
      :wait_a_beat => wait(800ms)
    }

    expect (moves, indoors(tab)) == (moves, sent)
  }
}

test "someone goes in just when a press begins on a button that names them" {
  set_time_limit(120s)
  input = each(Input.all)

  // The press begins in a verse or at a door, with the choir walking or paused.
  opening: List<Move> = each([], [:pause], [:hurry], [:hurry, :pause])
  var while_held: List<List<Move>> = [
    [],
    [:wait_a_beat, :repeat_keys],
    [:hurry, :repeat_keys],
    [:pause, :hurry, :repeat_keys],
    [:bare_click, :hurry, :bare_click],
  ]

  for other in Input.all {
    if other != input {
      while_held.push([:toggle(other), :hurry, :toggle(other), :wait_a_beat])
    }
  }

  tab = start()
  for moves in while_held {
    tab.hover(css("#press"))
    play(tab, opening + [:toggle(input)] + moves + [:toggle(input), :bare_click])
    tab.click("Start over")
    tab.click("Start singing")
  }
}

// The walk is paused on this beat of the first door, where Bram has the lantern on beat 0.
fn paused_at_door(pace: Pace, beat: Int = 0) -> BrowserTab {
  tab = start()
  tab.click(pace.title)
  tab.click("Hurry on")
  wait(Duration.from_ms(pace.doorstep_ms * beat + 100))
  tab.click("Pause")
  tab
}

test "a double click on Walk on sends nobody in, and the walk goes on" {
  tab = paused_at_door(:walk)
  tab.click("Walk on")
  wait(100ms)
  tab.click(css("#press"))
  expect outside(tab) == "Bram Otto Hugh Tom Maud Edie Nell Pip"
  wait(1100ms)
  expect tab.is_visible("Send Otto in")
}

test "whoever the walk was paused on can still be sent in, at the fastest pace" {
  tab = paused_at_door(:stride)
  tab.click("Walk on")
  wait(700ms)
  tab.click(css("#press"))
  expect outside(tab) == "Otto Hugh Tom Maud Edie Nell Pip"
}
