// The settings and commands at the top of the page.
import icons { Icon }
import ./controls { take_new_carol }
import ./game
import ./help { Help }
import ./preferences { Pace }

pub view Toolbar() {
  var is_helping = false

  fn show_help() {
    game.pause()
    @is_helping = true
  }

  if @is_helping { <Help on.close={@is_helping = false}/> }
  <div class="toolbar">
    <div class="segmented" role="group" aria-label="Pace">
      for pace in Pace.all {
        <button
          class="small"
          aria-pressed={preferences.pace == pace}
          on.click={preferences.set_pace(pace)}
        >
          {pace.title}
        </button>
      }
    </div>
    <button
      class="ghost small"
      aria-label="Mute"
      aria-pressed={preferences.is_muted}
      on.click={preferences.toggle_sound()}
    >
      <Icon name={if preferences.is_muted { icons.volume_x } else { icons.volume_2 }}/>
    </button>
    <button
      class="ghost small"
      aria-label="Start over"
      disabled={game.motion == :waiting}
      on.click={game.start_over()}
    >
      <Icon name={icons.rotate_ccw}/><span class="wide-only">"Start over"</span>
    </button>
    <button class="ghost small" aria-label="New carol" on.click={take_new_carol()}>
      <Icon name={icons.music}/><span class="wide-only">"New carol"</span>
    </button>
    <button class="ghost small" aria-label="How to play" on.click={show_help()}>
      <Icon name={icons.circle_help}/><span class="wide-only">"How to play"</span>
    </button>
  </div>
}
