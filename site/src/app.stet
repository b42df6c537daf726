import ./rules/ride { Ride }
import ./stage/picture { Picture, Setting }
import ./ui/scene { Scene }

view Page() {
  live first = Ride.first()
  live shown = Picture(Setting { frame: :wide, crowd: @first.crowd, roadside: @first.queue() })

  <main class="light">
    <h1>"Room for One More"</h1>
    <Scene shown={@shown} frame={:wide}/>
  </main>
}
