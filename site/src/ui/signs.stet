// The signs that hang in the sky: the current wish, and the result of the ride.
import ../art/cargo { Cargo }
import ../art/heads { Face }
import ../rules/freight { Freight }
import ../rules/wishes { Wish }
import ../state/game
import ../state/hand

pub view Signs() {
  <div class="signs">
    if game.wish is some(wish) { <WishSign wish={wish}/> }
    if game.phase == :finished { <Result/> }
  </div>
}

view WishSign(wish: Wish) {
  <section class="sign wish" aria-label="A wish">
    <svg viewBox="-84 -96 268 104" aria-hidden="true">
      <g class="blue-ink" transform="translate(0 -4)"><Cargo parcel={wish.parcel}/></g>
      <path class="arrow" d="M52 -66 Q76 -92 100 -68 m-1 -12 l1 12 l-12 -1"/>
      <g class="pink-ink" transform="translate(138 -46)">
        <Face person={wish.wisher}/>
      </g>
    </svg>
    <p aria-live="polite">
      "The " <b>{wish.wisher.role}</b> " would love a turn with the " <i>{wish.parcel.noun}</i> "."
    </p>
    <button class="small" disabled={game.is_playing} on.click={hand.suggest(wish)}>"Hint"</button>
  </section>
}

view Result() {
  live arrived = game.crowd.arrived
  live parcels = @arrived.sum(person => game.crowd.held_by(person).size)
  live deliveries = Freight.all.count(piece => game.crowd.place(piece.parcel) == :delivered)

  <section class="sign result">
    <h2 lang="ht">"Nou rive!"</h2>
    <p>"{@arrived.size} passengers and {@parcels} belongings shared a bench for five."</p>
    <p>"You made {@deliveries} deliveries of freight."</p>
    <p>
      "You granted {game.wishes_granted} of {game.ride.wishes_made} wishes, and they said mèsi {game.thanks} times."
    </p>
  </section>
}
