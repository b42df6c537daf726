import ./art/scenery { Scenery }
import ./art/tap_tap { Bodywork, Cabin, Wheels }

view Page() {
  <main class="light">
    <h1>"Room for One More"</h1>
    <svg viewBox="0 0 1360 660" role="img" aria-label="A painted tap-tap">
      <Scenery distance={0.0}/>
      <Cabin/>
      <Bodywork/>
      <Wheels degrees={0.0}/>
    </svg>
  </main>
}
