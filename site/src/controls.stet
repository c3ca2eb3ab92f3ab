// The one big button, whose job follows the walk, and the small ones beside it.
import icons { Icon }
import ./game
import ./walk { doorstep_beats, verse_beats, verse_count }

fn label() -> Text {
  walk = game.walk
  match (game.motion, walk.stage) {
    (_, :finished) => "Finished"
    (:waiting, _) => "Start singing"
    (:paused, _) => "Walk on"
    (_, :doorstep) => "Send {walk.holder().title} in"
    (_, :goodnight) => "Goodnight!"
    (_, :singing) if walk.verse == verse_count - 1 => "{walk.holder().title} sings alone"
    (_, :singing) => "Next door in {verse_beats - walk.beat}"
  }
}

pub view Controls() {
  live is_idle = game.is_walking and not game.is_at_door
  live beats_left = if game.walk.stage == :doorstep { doorstep_beats - game.walk.beat } else { 0 }

  <div class="controls">
    // A click comes when the finger lifts, and by then the lantern may have moved on.
    <button
      id="press"
      class="plain press"
      class.at-door={game.is_at_door}
      style.--holder={game.walk.holder().color}
      aria-disabled={@is_idle}
      autofocus={not game.is_walking}
      on.pointerdown={if event.button == 0 { game.send_holder_in() }}
      on.click={game.press()}
    >
      {label()}
      <span class="fuse" style.width="{@beats_left * 100 / doorstep_beats}%"></span>
    </button>
    <div class="minor">
      <button class="ghost small" disabled={not game.is_walking} on.click={game.pause()}>
        <Icon name={icons.pause}/>"Pause"
      </button>
      <button
        class="ghost small"
        disabled={not game.is_walking or game.walk.stage != :singing}
        on.click={game.hurry()}
      >
        <Icon name={icons.fast_forward}/>"Hurry on"
      </button>
    </div>
  </div>
}
