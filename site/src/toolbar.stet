// The settings and commands at the top of the page.
import icons { Icon }
import ./game
import ./preferences { Pace }

pub view Toolbar() {
  <div class="toolbar">
    <div class="segmented" role="group" aria-label="Pace">
      for pace in Pace.all {
        <button
          class="small"
          aria-pressed={preferences.pace == pace}
          on.click={preferences.set_pace(pace)}
        >
          {pace.title}
        </button>
      }
    </div>
    <button
      class="ghost small"
      aria-label="Mute"
      aria-pressed={preferences.is_muted}
      on.click={preferences.toggle_sound()}
    >
      <Icon name={if preferences.is_muted { icons.volume_x } else { icons.volume_2 }}/>
    </button>
    <button
      class="ghost small"
      aria-label="Start over"
      disabled={game.motion == :waiting}
      on.click={game.start_over()}
    >
      <Icon name={icons.rotate_ccw}/><span class="wide-only">"Start over"</span>
    </button>
    <button class="ghost small" aria-label="New carol" on.click={game.compose_another()}>
      <Icon name={icons.music}/><span class="wide-only">"New carol"</span>
    </button>
  </div>
}
