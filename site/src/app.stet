import widgets/tooltips { Tooltips }
import ./state/hand
import ./state/sound { BrowserSpeaker, Speaker }
import ./ui/manifest { Manifest }
import ./ui/masthead { Masthead }
import ./ui/narrator { Narrator }
import ./ui/stage { Stage }
import ./ui/toolbar { Toolbar }

with Speaker = BrowserSpeaker {}

view Page() {
  <main class="light" on.keydown.escape={hand.put_back()}>
    <Masthead/>
    <Stage/>
    <Narrator/>
    <Toolbar/>
    <Manifest/>
    <Tooltips/>
  </main>
}
