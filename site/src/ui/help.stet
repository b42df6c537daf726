import widgets/dialog { Dialog }
import ../rules/words { Phrase }

pub view Help(on.close) {
  <Dialog class="help" aria-label="How it works" on.close={on.close()}>
    <h2 tabindex="-1" autofocus>"How it works"</h2>
    <p>"A tap-tap is one of Haiti's shared taxis. You tap on its side when you want to get off."</p>
    <ol>
      <li>"Drag a newcomer into any gap on the bench. Or click them, and then a gap."</li>
      <li>"They nudge the neighbor on the cab's side, and then the one on the tailgate's."</li>
      <li>
        "Whoever is nudged answers with their habit, and nudges the next along. Nobody answers twice in the same direction, so it always comes to rest."
      </li>
      <li>
        "A lap holds one parcel, and so does a head. Where there are more, the lighter ones travel to the nearest room."
      </li>
      <li>
        "The baby's head takes only a hat. If anything else is tipped or sails her way, her mother catches it, and it lands on the baby's lap. Nothing else settles on her head either, so if that's the only room left, the nearest hat goes there to make way."
      </li>
      <li>
        "A wish is granted if the wisher has the parcel once everything has settled. There's always a way."
      </li>
    </ol>
    <h3>"Freight"</h3>
    <ol>
      <li>
        "Four stalls each have a piece of freight, tagged for the stop after next. Once the last newcomer has settled, drag it onto a rider. Or click it, and then a rider."
      </li>
      <li>
        "It lands on that rider's lap, and they nudge each neighbor as a newcomer does. It's a parcel like any other, but heavier, and a loading has its own wish."
      </li>
      <li>"If you drive on instead, it goes on the roof, and that wish goes ungranted."</li>
      <li>
        "If laps and heads run out, the newest freight inside goes on the roof too. It stays there until its stop, where no habit or wish can reach it. The baby's head counts only while there's a hat aboard."
      </li>
      <li>"At its stop, it's handed or lifted down to the stall before anybody gets up."</li>
    </ol>
    <h3>"At your own pace"</h3>
    <p>
      <b>"Step"</b>
      " plays the rest of what the narrator is telling, and pauses there. Press it again for the next sentence, or press Go on to let the chain play."
    </p>
    <p>
      <b>"Skip"</b>
      " ends the move at once, just as it would have ended. You can read it all under What just happened, and Undo takes it all back."
    </p>
    <h3>"A little Kreyòl"</h3>
    <ul>
      <Meaning kreyol="Toujou gen plas" english="There's always room"/>
      <Meaning kreyol="Men anpil, chay pa lou" english="With many hands, the load isn't heavy"/>
      <Meaning kreyol="Mèsi Bondye" english="Thank God"/>
      for phrase in Phrase.all {
        <Meaning kreyol={phrase.kreyol} english={phrase.english}/>
      }
      <Meaning kreyol="Nou rive!" english="We've arrived"/>
    </ul>
    <footer><button class="primary" on.click={on.close()}>"Back to the ride"</button></footer>
  </Dialog>
}

view Meaning(kreyol: Str, english: Str) {
  <li><i lang="ht">{kreyol}</i> " {english}"</li>
}
