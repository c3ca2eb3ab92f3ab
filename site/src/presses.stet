// What counts as a press of the big button.
//
// - A key counts as it goes down, always. keys.stet says when Space is the big button's.
// - The mouse counts as it goes down, and a screen reader as it clicks.
// - A finger or a pen counts as it lifts, unless it has swiped. The door waits to see which.
// - Just after a click on "Walk on" at a door, only a key counts. The door waits for that too.
import ./game

// A second click within this time may be the other half of a double click.
pub const settling_time = 300ms

// A finger that moves more than this many pixels is swiping.
const tap_radius = 10.0

// Whether a click has only just ended a pause at a door.
pub var is_settling = false
pub live can_click_to_send = game.is_at_door and not @is_settling

// Where each finger went down on the big button, for as long as it may yet send the holder in.
var fingers = Map<Int, (F64, F64)>()
pub live is_touched = not @fingers.is_empty()

// A touch never outlasts the offer that it began on.
tested claim if @is_touched { @can_click_to_send }

pub fn press_by_key() {
  if game.is_walking { game.send_holder_in() } else { game.walk_on() }
}

// A screen reader's press counts as a pointer's.
fn press_by_pointer() {
  if not game.is_walking {
    @is_settling = game.walk.stage == :doorstep
    game.walk_on()
  } else if @can_click_to_send {
    game.send_holder_in()
  }
}

pub fn wait_until_settled() {
  await sleep(settling_time)
  @is_settling = false
}

// Once the game has been interrupted, the door no longer waits for a finger or a second click.
pub fn stop_waiting() {
  @fingers.clear()
  @is_settling = false
}

pub fn follow_finger(finger: PointerEvent) {
  (x, y) = @fingers.get(finger.id) else return
  if (finger.client_x - x).hypot(finger.client_y - y) > tap_radius { forget_finger(finger) }
}

fn forget_finger(finger: PointerEvent) { _ = @fingers.swap_remove(finger.id) }

// A button that turns the browser's events into presses. Whatever is round it has to pass a
// pointer's moves to `follow_finger`. If the button itself heard moves, it would capture the mouse,
// and click wherever that's let go.
pub view PressButton(children: view(), ...button) {
  // The browser clicks as a pointer or Space comes up, as Enter goes down, and for a screen reader.
  // The click doesn't say which it was, so these remember what led up to it.
  var has_pointer_lifted = false
  var has_door_waited = false
  var is_key_due = false

  fn put_pointer_down(pointer: PointerEvent) {
    if pointer.button != 0 { return }

    // A pen scrolls the page just as a finger does.
    is_finger = pointer.touch or pointer.pen
    @has_door_waited = is_finger and @can_click_to_send
    if @has_door_waited { @fingers[pointer.id] = (pointer.client_x, pointer.client_y) }
    if not is_finger and game.is_walking { press_by_pointer() }
  }

  fn lift_pointer(pointer: PointerEvent) {
    @has_pointer_lifted = pointer.button == 0
    follow_finger(pointer)
    if @fingers.has(pointer.id) { game.send_holder_in() }
  }

  // On the walk, Space has already counted as it went down, so it's kept from clicking.
  fn release_key(event: KeyEvent) {
    @is_key_due = event.key == " " and not game.is_walking
    if event.key == " " and game.is_walking { event.prevent_default() }
  }

  // On the walk a pointer's click does nothing, since the lantern may have moved on or a door may
  // have come. Nor does it undo a pause or a fresh start, if the door waited for that finger.
  fn click(click_count: Int) {
    is_spent = @has_pointer_lifted and click_count > 0 and (game.is_walking or @has_door_waited)
    is_by_key = @is_key_due and click_count == 0
    @has_pointer_lifted = false
    @is_key_due = false
    if is_by_key { press_by_key() } else if not is_spent { press_by_pointer() }
  }

  <button
    on.pointerdown={put_pointer_down(event)}
    on.pointerup={lift_pointer(event)}
    on.pointercancel={forget_finger(event)}
    on.pointerleave={forget_finger(event)}
    on.contextmenu={if @is_touched { event.prevent_default() }}
    on.keydown={@is_key_due = event.key == "Enter"}
    on.keyup={release_key(event)}
    on.click={click(event.click_count)}
    ...
  >
    children()
  </button>
}
