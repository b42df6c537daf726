import widgets/tooltips { Tooltips }
import ./state/hand
import ./ui/manifest { Manifest }
import ./ui/masthead { Masthead }
import ./ui/narrator { Narrator, PaceChooser }
import ./ui/stage { Stage }

view Page() {
  <main class="light" on.keydown.escape={hand.put_back()}>
    <Masthead/>
    <Stage/>
    <Narrator/>
    <PaceChooser/>
    <Manifest/>
    <Tooltips/>
  </main>
}
