// The strip under the scene, which says what's happening or what to do next.
import icons { Icon }
import ../rules/words { gap_name, sentence }
import ../state/camera
import ../state/game
import ../state/hand

pub view Narrator() {
  <div class="narrator">
    <div class="playback">
      <Control
        label={if game.is_paused { "Go on" } else { "Pause" }}
        icon={if game.is_paused { icons.play } else { icons.pause }}
        disabled={not game.is_playing}
        on.click={game.toggle_pause()}
      />
      <Control
        label="Step"
        icon={icons.step_forward}
        disabled={not game.is_playing}
        on.click={game.step()}
      />
      <Control
        label="Skip"
        icon={icons.fast_forward}
        disabled={not game.is_playing}
        on.click={skip()}
      />
    </div>
    <p role="status"><span>{line()}</span></p>
    <NextStep/>
    <Control
      label="Undo"
      icon={icons.undo_2}
      disabled={not game.can_undo}
      on.click={game.take_back()}
    />
  </div>
}

view Control(label: Str, icon: icons.Drawing, ...button) {
  <button class="control" ...><Icon name={icon}/>{label}</button>
}

fn skip() {
  game.skip()
  camera.cut()
}

fn line() -> Text {
  if game.beat is some(beat) { return sentence(beat.who, beat.deed) }
  match (hand.hint, hand.chosen) {
    (some(:board(person, gap)), _) =>
      "The driver would put the {person.role} {gap_name(game.crowd.bench, gap)}."
    (some(:load(parcel, rider)), _) =>
      "The driver would hand the {parcel.noun} to the {rider.role}."
    (_, some(:newcomer(person))) =>
      "Choose a gap for the {person.role}. Each neighbor will get a nudge."
    (_, some(:freight(parcel))) =>
      "Choose a rider for the {parcel.noun}. Each neighbor will get a nudge."
    (_, none) => outcome()
  }
}

fn outcome() -> Text {
  wish = game.missed_wish() else return prompt()
  holder = game.crowd.holder(wish.parcel) else panic("a wish's parcel stays inside")
  "The {holder.role} has the {wish.parcel.noun}, but the {wish.wisher.role} is gracious about it. Undo, or carry on."
}

fn prompt() -> Text {
  match game.ride.phase {
    :boarding if game.ride.stop == :jacmel => "It's full. Drag one more aboard anyway."
    :boarding if game.queue.size == 1 => "There's always room for one more."
    :boarding => "Two are waiting at {game.ride.stop.title}. Drag either one aboard."
    :ready if game.freight is some(parcel) =>
      "Everything has settled. Hand the {parcel.noun} to a rider, or it goes on the roof."
    :ready => "Everything has settled. {comfort(game.crowd.bench.size)}"
    :tapped => "This is the {game.crowd.bench[0].role}'s stop. There are only {game.crowd.bench.size - 1} laps in the way."
    :terminus => "Marigot, and the end of the line. Now, whose is whose?"
    :finished => "Everybody got there, and so did everything."
  }
}

table comfort(riders: Int) -> Str {
  7    => "It's agreed that this is rather cozy."
  8    => "Several elbows have been introduced."
  9    => "They've arranged to breathe in turns."
  10   => "The springs would like a word."
  else => "Everybody is perfectly comfortable."
}

view NextStep() {
  phase = game.phase else return

  match phase {
    :boarding => {}
    :ready => <button class="next" on.click={game.play(:drive)}>"Drive on"</button>
    :tapped => <button class="next" on.click={game.play(:let_out)}>"Make way"</button>
    :terminus => <button class="next" on.click={game.play(:let_out)}>"Everybody out"</button>
    :finished => <button class="next" on.click={game.start_another_ride()}>"Ride again"</button>
  }
}
