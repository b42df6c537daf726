// The settings under the narrator.
import icons { Icon }
import ../rules/playback { Pace }
import ../state/dialogs
import ../state/game
import ../state/sound
import ./help { Help }
import ./question { Question }

pub view Toolbar() {
  <div class="row toolbar">
    <div class="segmented" role="group" aria-label="Pace">
      for pace in Pace.all {
        <button aria-pressed={game.pace == pace} on.click={game.set_pace(pace)}>
          {pace.title}
        </button>
      }
    </div>
    <button class="ghost" aria-pressed={sound.is_on} on.click={sound.toggle()}>
      <Icon name={if sound.is_on { icons.volume_2 } else { icons.volume_x }}/>"Sound"
    </button>
    <button class="ghost end" on.click={dialogs.open_help()}>
      <Icon name={icons.info}/>"How it works"
    </button>
    <button class="ghost" on.click={new_ride()}><Icon name={icons.shuffle}/>"New ride"</button>
  </div>
  if dialogs.shows_help { <Help on.close={dialogs.close_help()}/> }
  if dialogs.is_asking {
    <Question
      on.answer={
        dialogs.close_question()
        if value { game.start_another_ride() }
      }
    />
  }
}

fn new_ride() {
  if game.is_under_way { dialogs.open_question() } else { game.start_another_ride() }
}
