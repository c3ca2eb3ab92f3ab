// The one big button, whose job follows the walk, and the small ones beside it.
import browser
import icons { Icon }
import ./game
import ./walk { doorstep_beats, verse_beats, verse_count }

fn label() -> Text {
  walk = game.walk
  match (game.motion, walk.stage) {
    (_, :finished) => "Finished"
    (:waiting, _) => "Start singing"
    (:paused, _) => "Walk on"
    (_, :doorstep) if game.can_click_to_send => "Send {walk.holder().title} in"
    (_, :doorstep) => "Walking on…"
    (_, :goodnight) => "Goodnight!"
    (_, :singing) if walk.verse == verse_count - 1 => "{walk.holder().title} sings alone"
    (_, :singing) => "Next door in {verse_beats - walk.beat}"
  }
}

pub fn take_new_carol() {
  game.compose_another()

  // If the focus stayed on the button that asked for this carol, Space would replace it. At the
  // ending there's no big button yet, and it takes the focus as it appears.
  if document.get_element_by_id("press") is some(button) { button.focus(prevent_scroll: true) }
}

pub view Controls() {
  live is_idle = game.is_walking and not game.can_click_to_send
  live beats_left = if game.walk.stage == :doorstep { doorstep_beats - game.walk.beat } else { 0 }

  // The mouse and the keys count as they go down. A pointer and Space also click as they come up,
  // when the lantern may have moved on or a door may have come, so on the walk that does nothing.
  // Enter's click and a screen reader's are presses in themselves.
  var has_pointer_lifted = false

  // Whether a key is about to click the button, which the click itself doesn't tell.
  var is_key_due = false

  // If the door waited for a finger, its click doesn't undo a pause or a fresh start either.
  var has_door_waited = false

  fn go_down(event: PointerEvent) {
    if event.button != 0 { return }

    // A pen scrolls the page just as a finger does.
    is_finger = event.touch or event.pen
    @has_door_waited = is_finger and game.can_click_to_send
    if is_finger { game.put_finger_down(event) } else if game.is_walking { game.click() }
  }

  fn come_up(event: PointerEvent) {
    @has_pointer_lifted = event.button == 0
    game.lift_finger(event)
  }

  fn click(click_count: Int) {
    is_spent = @has_pointer_lifted and click_count > 0 and (game.is_walking or @has_door_waited)
    is_by_key = @is_key_due and click_count == 0
    @has_pointer_lifted = false
    @is_key_due = false
    if is_by_key { game.press() } else if not is_spent { game.click() }
  }

  fn release_key(event: KeyEvent) {
    @is_key_due = event.key == " " and not game.is_walking
    if event.key == " " and game.is_walking { event.prevent_default() }
  }

  // If the button itself heard moves, it would capture the mouse, and click wherever that's let go.
  <div class="controls" on.pointermove={game.move_finger(event)}>
    <button
      id="press"
      class="plain press"
      class.at-door={game.can_click_to_send}
      style.--holder={game.walk.holder().color}
      aria-disabled={@is_idle}
      aria-describedby={if game.is_link_damaged { "notice" } else { none }}
      autofocus={not game.is_walking}
      on.pointerdown={go_down(event)}
      on.pointerup={come_up(event)}
      on.pointercancel={game.forget_finger(event)}
      on.pointerleave={game.forget_finger(event)}
      on.contextmenu={if game.is_touched { event.prevent_default() }}
      on.keydown={@is_key_due = event.key == "Enter"}
      on.keyup={release_key(event)}
      on.click={click(event.click_count)}
    >
      {label()}
      <span class="fuse" style.width="{@beats_left * 100 / doorstep_beats}%"></span>
    </button>
    <div class="minor">
      <button class="ghost small" disabled={not game.is_walking} on.click={game.pause()}>
        <Icon name={icons.pause}/>"Pause"
      </button>
      <button
        class="ghost small"
        disabled={not game.is_walking or game.walk.stage != :singing}
        on.click={game.hurry()}
      >
        <Icon name={icons.fast_forward}/>"Hurry on"
      </button>
    </div>
  </div>
}
