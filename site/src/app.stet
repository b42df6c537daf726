import widgets/tooltips { Tooltips }
import ./state/hand
import ./ui/manifest { Manifest }
import ./ui/masthead { Masthead }
import ./ui/narrator { Narrator }
import ./ui/stage { Stage }
import ./ui/toolbar { Toolbar }

view Page() {
  <main class="light" on.keydown.escape={hand.put_back()}>
    <Masthead/>
    <Stage/>
    <Narrator/>
    <Toolbar/>
    <Manifest/>
    <Tooltips/>
  </main>
}
