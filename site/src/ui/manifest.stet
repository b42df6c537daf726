// Everybody and everything in words: who has which habit, who holds what, and what just happened.
import ../art/cargo { Cargo }
import ../art/heads { Face }
import ../rules/cast { Person }
import ../rules/freight { Freight }
import ../rules/words { sentence, tracking, whereabouts }
import ../state/game

pub view Manifest() {
  live waiting_here = game.ride.newcomers().filter(person => game.crowd.waiting.has(person))

  <div class="manifest">
    <div>
      <Group id="aboard" title="Aboard, from the cab to the tailgate" people={game.crowd.bench}/>
      <Group id="waiting" title="Waiting at {game.ride.stop.title}" people={@waiting_here}/>
      <section id="freight">
        <h2>"Freight"</h2>
        <ul>
          for piece in Freight.all { <Piece piece={piece}/> }
        </ul>
      </section>
      <Group id="arrived" title="Safely arrived" people={game.crowd.arrived}/>
    </div>
    <Story/>
  </div>
}

view Group(id: Literal, title: Str, people: [Person]) {
  if people.is_empty() { return }
  <section id={id}>
    <h2>{title}</h2>
    <ul>
      for person in people { <Passenger person={person}/> }
    </ul>
  </section>
}

view Passenger(person: Person) {
  <li class="passenger" class.acting={game.beat?.who == person}>
    <svg class="pink-ink" viewBox="-48 -50 96 104" aria-hidden="true"><Face person={person}/></svg>
    <div>
      <h3>"The {person.role}"</h3>
      <p class="called" lang="ht">{person.called}</p>
    </div>
    <p class="rule"><b>{person.habit.verb}</b> " {person.habit.rule}"</p>
    if person == :baby {
      <p class="note">
        "Only a hat goes on her head. Her mother catches anything else, and it lands on the lap."
      </p>
    }
    <p class="load">{whereabouts(game.crowd, person)}</p>
  </li>
}

view Piece(piece: Freight) {
  <li class="piece">
    <svg class="blue-ink" viewBox="-62 -90 124 104" aria-hidden="true">
      <Cargo parcel={piece.parcel}/>
    </svg>
    <div>
      <h3>"The {piece.parcel.noun}"</h3>
      <p class="tag">"For {piece.to.title}"</p>
    </div>
    <p class="load">{tracking(game.crowd, piece)}</p>
  </li>
}

view Story() {
  <section class="story">
    <h2>"What just happened"</h2>
    if game.playback.beats.is_empty() {
      <p>
        "Nothing yet. A newcomer nudges the neighbors, each answers with a habit, and the nudge travels on along the bench."
      </p>
    }
    <ol>
      for at, beat in game.playback.begun() key at { <li>{sentence(beat.who, beat.deed)}</li> }
    </ol>
  </section>
}
