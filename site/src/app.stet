import ./state/hand
import ./ui/narrator { Narrator, PaceChooser }
import ./ui/stage { Stage }

view Page() {
  <main class="light" on.keydown.escape={hand.put_back()}>
    <h1>"Room for One More"</h1>
    <Stage/>
    <Narrator/>
    <PaceChooser/>
  </main>
}
