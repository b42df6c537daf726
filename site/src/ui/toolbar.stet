// The settings under the narrator.
import icons { Icon }
import ../rules/playback { Pace }
import ../state/game
import ../state/sound

pub view Toolbar() {
  <div class="row toolbar">
    <div class="segmented" role="group" aria-label="Pace">
      for pace in Pace.all {
        <button aria-pressed={game.pace == pace} on.click={game.set_pace(pace)}>
          {pace.title}
        </button>
      }
    </div>
    <button class="ghost" aria-pressed={sound.is_on} on.click={sound.toggle()}>
      <Icon name={if sound.is_on { icons.volume_2 } else { icons.volume_x }}/>"Sound"
    </button>
  </div>
}
