// The scene, with the buttons and speech that lie over it.
import ../rules/cast { Parcel, Person }
import ../rules/ride { Move }
import ../rules/words { Phrase, gap_name, phrase }
import ../stage/floor_plan { ceiling, gap_x, seat_x, sunk }
import ../stage/geometry { Point, point }
import ../stage/speech { Bubble }
import ../state/camera
import ../state/game
import ../state/hand { Pick }
import ./scene { Scene }
import ./signs { Signs }

pub view Stage() {
  <div class="stage"><Signs/><Boards/></div>
}

view Boards() {
  <div class="boards" style.--frame-width={camera.frame.width}>
    <Scene shown={camera.shown} frame={camera.frame} wish={game.wish}/>
    if game.phase == :boarding or game.freight is not none {
      for person in game.crowd.bench { <Rider person={person}/> }
    }
    for person in game.queue {
      <Handle pick={:newcomer(person)} name={person.role} anchor={camera.shown.pose(person).lap}/>
    }
    if game.freight is some(parcel) {
      <Handle pick={:freight(parcel)} name={parcel.noun} anchor={camera.shown.foot(parcel)}/>
    }
    match hand.chosen {
      some(:newcomer(person)) => for gap in 0..=game.crowd.bench.size {
        <Gap person={person} gap={gap}/>
      }
      some(:freight(parcel)) => for seat, rider in game.crowd.bench key seat {
        <Lap parcel={parcel} rider={rider} seat={seat}/>
      }
      none => {}
    }
    if hand.chosen is none and game.queue.first() is some(person) {
      <Speech speaker={person} words={:any_room}/>
    }
    if game.phase == :tapped { <Tapper person={game.crowd.bench[0]}/> }
    if game.beat is some(beat) { <Speech speaker={beat.who} words={phrase(beat.deed)}/> }
  </div>
}

// Puts its children at a point in the scene.
view Pinned(at: Point, children: view()) {
  <div
    class="pin"
    style.--across={(at.x - camera.frame.left) / camera.frame.width}
    style.top="{(at.y - camera.frame.top) / camera.frame.height * 100.0}%"
  >
    children()
  </div>
}

// Resting the pointer on a rider explains their habit.
view Rider(person: Person) {
  <Pinned at={camera.shown.pose(person).lap}>
    <div class="rider" data-tip="The {person.role} {person.habit.verb} {person.habit.rule}"></div>
  </Pinned>
}

// What a newcomer or a piece of freight is picked up by.
view Handle(pick: Pick, name: Str, anchor: Point) {
  <Pinned at={anchor}>
    <button
      class={if pick is :newcomer(_) { "newcomer" } else { "freight" }}
      class.carried={hand.carried_to is not none}
      aria-label="Pick up the {name}"
      aria-pressed={hand.chosen == pick}
      on.click={hand.toggle(pick, event)}
      on.pointerdown={hand.grab(pick, anchor, event)}
      on.pointermove={hand.drag(event, camera.frame, game.crowd.bench)}
      on.pointerup={if hand.release(event) is some(move) { game.play(move) }}
      on.pointercancel={hand.cancel(event)}
    ></button>
  </Pinned>
}

view Gap(person: Person, gap: Int) {
  <Target
    move={:board(person, gap)}
    x={gap_x(gap, game.crowd.bench.size)}
    label="Seat {gap_name(game.crowd.bench, gap)}"
  />
}

view Lap(parcel: Parcel, rider: Person, seat: Int) {
  <Target
    move={:load(parcel, rider)}
    x={seat_x(seat, game.crowd.bench.size)}
    label="Hand the {parcel.noun} to the {rider.role}"
  />
}

// Somewhere on the bench to put what has been picked up.
view Target(move: Move, x: F64, label: Str) {
  <Pinned at={sunk(point(x, ceiling), camera.shown.sag)}>
    <button
      class={if move is :board(_, _) { "gap" } else { "lap" }}
      class.open={hand.aim == move}
      class.hinted={hand.hint == move}
      style.--riders={game.crowd.bench.size}
      aria-label={label}
      on.pointerenter={hand.hold_over(move)}
      on.pointerleave={hand.hold_over(none)}
      on.focus={hand.hold_over(move)}
      on.click={game.play(move)}
    ></button>
  </Pinned>
}

// The narrator has a button for this too, which is the one for keyboards.
view Tapper(person: Person) {
  <Pinned at={camera.shown.pose(person).lap}>
    <button class="tapper" tabindex="-1" on.click={game.play(:let_out)}>"tap tap!"</button>
  </Pinned>
  <Speech speaker={person} words={:stop}/>
}

view Speech(speaker: Person, words: Phrase) {
  live lap = camera.shown.pose(speaker).lap
  live bubble = Bubble(camera.frame, game.crowd, speaker, @lap)

  <Pinned at={@bubble.at}>
    <p
      class="speech"
      lang="ht"
      style.--clear-left={@bubble.clear_left}
      style.--clear-right={@bubble.clear_right}
    >
      {words.kreyol}
    </p>
  </Pinned>
}
