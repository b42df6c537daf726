// The strip under the scene, which says what's happening or what to do next.
import icons { Icon }
import ../rules/playback { Pace }
import ../rules/words { sentence }
import ../state/game
import ../state/hand

pub view Narrator() {
  <div class="narrator">
    <p role="status">{line()}</p>
    if game.is_playing {
      <button on.click={game.toggle_pause()}>
        if game.is_paused {
          <Icon name={icons.play}/>"Go on"
        } else {
          <Icon name={icons.pause}/>"Pause"
        }
      </button>
    }
  </div>
}

fn line() -> Text {
  if game.beat is some(beat) { return sentence(beat.who, beat.deed) }
  if hand.chosen is some(person) {
    return "Choose a gap for the {person.role}. Both neighbors will get a nudge."
  }

  "It's full. Drag one more aboard anyway."
}

pub view PaceChooser() {
  <div class="segmented" role="group" aria-label="Pace">
    for pace in Pace.all {
      <button aria-pressed={game.pace == pace} on.click={game.set_pace(pace)}>{pace.title}</button>
    }
  </div>
}
