// The one big button, whose job follows the walk, and the small ones beside it.
import browser
import icons { Icon }
import ./game
import ./presses { PressButton }
import ./walk { doorstep_beats, verse_beats, verse_count }

fn label() -> Text {
  walk = game.walk
  match (game.motion, walk.stage) {
    (_, :finished) => "Finished"
    (:waiting, _) => "Start singing"
    (:paused, _) => "Walk on"
    (_, :doorstep) if presses.can_click_to_send => "Send {walk.holder().title} in"
    (_, :doorstep) => "Walking on…"
    (_, :goodnight) => "Goodnight!"
    (_, :singing) if walk.verse == verse_count - 1 => "{walk.holder().title} sings alone"
    (_, :singing) => "Next door in {verse_beats - walk.beat}"
  }
}

pub fn take_new_carol() {
  game.compose_another()

  // If the focus stayed on the button that asked for this carol, Space would replace it. At the
  // ending there's no big button yet, and it takes the focus as it appears.
  if document.get_element_by_id("press") is some(button) { button.focus(prevent_scroll: true) }
}

pub view Controls() {
  live is_idle = game.is_walking and not presses.can_click_to_send
  live beats_left = if game.walk.stage == :doorstep { doorstep_beats - game.walk.beat } else { 0 }

  <div class="controls" on.pointermove={presses.follow_finger(event)}>
    <PressButton
      id="press"
      class="plain press"
      class.at-door={presses.can_click_to_send}
      style.--holder={game.walk.holder().color}
      aria-disabled={@is_idle}
      aria-describedby={if game.is_link_damaged { "notice" } else { none }}
      autofocus={not game.is_walking}
    >
      {label()}
      <span class="fuse" style.width="{@beats_left * 100 / doorstep_beats}%"></span>
    </PressButton>
    <div class="minor">
      <button class="ghost small" disabled={not game.is_walking} on.click={game.pause()}>
        <Icon name={icons.pause}/>"Pause"
      </button>
      <button
        class="ghost small"
        disabled={not game.is_walking or game.walk.stage != :singing}
        on.click={game.hurry()}
      >
        <Icon name={icons.fast_forward}/>"Hurry on"
      </button>
    </div>
  </div>
}
