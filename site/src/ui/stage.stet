// The scene, with the buttons and speech that lie over it.
import ../rules/cast { Person }
import ../rules/words { Phrase, gap_name, phrase }
import ../stage/floor_plan { ceiling, gap_x, sunk }
import ../stage/pose { Point, point }
import ../state/camera
import ../state/game
import ../state/hand
import ./scene { Scene }
import ./signs { Signs }

pub view Stage() {
  <div class="stage"><Signs/><Boards/></div>
}

view Boards() {
  <div class="boards" style.--frame-width={camera.frame.width}>
    <Scene shown={camera.shown} frame={camera.frame} wish={game.wish}/>
    if game.phase == :boarding {
      for person in game.crowd.bench { <Rider person={person}/> }
    }
    for person in game.queue { <Newcomer person={person}/> }
    if hand.chosen is not none {
      for gap in 0..=game.crowd.bench.size { <Gap gap={gap}/> }
    }
    if hand.chosen is none and game.queue.first() is some(person) {
      <Speech speaker={person} words={:any_room}/>
    }
    if game.phase == :tapped { <Tapper person={game.crowd.bench[0]}/> }
    if game.beat is some(beat) { <Speech speaker={beat.who} words={phrase(beat.deed)}/> }
  </div>
}

// Puts its children at a point in the scene.
view Pinned(at: Point, children: view()) {
  <div
    class="pin"
    style.--across={(at.x - camera.frame.left) / camera.frame.width}
    style.top="{(at.y - camera.frame.top) / camera.frame.height * 100.0}%"
  >
    children()
  </div>
}

// Resting the pointer on a rider explains their habit.
view Rider(person: Person) {
  <Pinned at={camera.shown.pose(person).lap}>
    <div class="rider" data-tip="The {person.role} {person.habit.verb} {person.habit.rule}"></div>
  </Pinned>
}

view Newcomer(person: Person) {
  <Pinned at={camera.shown.pose(person).lap}>
    <button
      class="newcomer"
      class.carried={hand.carried_to is not none}
      aria-label="Pick up the {person.role}"
      aria-pressed={hand.chosen == person}
      on.click={hand.toggle(person, event)}
      on.pointerdown={hand.grab(person, camera.shown.pose(person).lap, event)}
      on.pointermove={hand.drag(event, camera.frame)}
      on.pointerup={hand.release(event)}
      on.pointercancel={hand.cancel(event)}
    ></button>
  </Pinned>
}

view Gap(gap: Int) {
  <Pinned at={sunk(point(gap_x(gap, game.crowd.bench.size), ceiling), camera.shown.sag)}>
    <button
      class="gap"
      class.open={hand.gap == gap}
      class.hinted={hand.hinted_gap == gap}
      aria-label="Seat {gap_name(game.crowd.bench, gap)}"
      on.pointerenter={hand.hold_over(gap)}
      on.pointerleave={hand.hold_over(none)}
      on.focus={hand.hold_over(gap)}
      on.click={hand.seat_at(gap)}
    ></button>
  </Pinned>
}

// The narrator has a button for this too, which is the one for keyboards.
view Tapper(person: Person) {
  <Pinned at={camera.shown.pose(person).lap}>
    <button class="tapper" tabindex="-1" on.click={game.play(:let_out)}>"tap tap!"</button>
  </Pinned>
  <Speech speaker={person} words={:stop}/>
}

// A rider speaks up by the roof, since anywhere lower would hide the parcels on people's heads.
view Speech(speaker: Person, words: Phrase) {
  live lap = camera.shown.pose(speaker).lap
  live is_high = game.crowd.bench.has(speaker) or not game.crowd.pile(speaker, :overhead).is_empty()

  <Pinned at={@lap - point(0.0, if @is_high { 272.0 } else { 226.0 })}>
    <p class="speech" lang="ht">{words.kreyol}</p>
  </Pinned>
}
