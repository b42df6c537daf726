// The title, the route and the tallies.
import ../rules/route { Stop, official_seats }
import ../state/camera
import ../state/game

pub view Masthead() {
  <header>
    <h1 style.--sag={camera.shown.sag.round_to(2)}>
      "Room for One More"
      <span aria-hidden="true">"Room for One More"</span>
    </h1>
    <ol class="route" aria-label="The route">
      for stop in Stop.all {
        <li aria-current={if stop == game.stop { "location" }}>
          <span>{stop.title}</span>
        </li>
      }
    </ol>
    <ul class="tallies">
      <li><b>"{game.crowd.bench.size}"</b> " in {official_seats} seats"</li>
      <li tabindex="0" data-tip="One thank-you for each favor"><b>"{game.thanks}"</b> " mèsi"</li>
      <li tabindex="0" data-tip="Wishes granted">
        <b>"{game.wishes_granted}"</b> if game.wishes_granted == 1 { " wish" } else { " wishes" }
      </li>
    </ul>
  </header>
}
