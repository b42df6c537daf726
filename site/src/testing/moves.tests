// Plays the game as a player would.
import test_tabs { BoundingBox, BrowserTab, css, wait }
import ../rules/cast { Parcel, Person }
import ../rules/helpers { Turn }
import ../rules/words { gap_name }
import ./reading { narration }

// Touches the middle of a place in the window, whatever is there by now. If a dialog is open, the
// place has to be within it.
pub fn tap_at(tab: BrowserTab, place: BoundingBox, within: Str = "main") {
  page = tab.bounding_box(css(within))
  (x, y) = (place.x + place.width / 2.0, place.y + place.height / 2.0)
  tab.finger_down(css(within), x - page.x, y - page.y)
  tab.finger_up()
}

pub fn hand_to(tab: BrowserTab, parcel: Parcel, rider: Person) {
  tab.click("Pick up the {parcel.noun}")
  tab.click("Hand the {parcel.noun} to the {rider.role}")
}

// Waits for the move to play out, and returns what the narrator said of it.
pub fn watch(tab: BrowserTab) -> List<Text> {
  var lines = List<Text>()
  while tab.is_enabled("Pause") {
    if lines.last() != narration(tab) { lines.push(narration(tab)) }
    wait(400ms)
  }

  wait(1s)
  lines
}

pub fn click_through(tab: BrowserTab, turn: Turn) {
  if turn.move is :board(person, seat) {
    tab.click("Pick up the {person.role}")
    tab.click("Seat {gap_name(turn.before.crowd.bench, seat)}")
  } else if turn.move is :load(parcel, rider) {
    hand_to(tab, parcel, rider)
  } else {
    tab.click(css(".narrator .next"))
  }
}

// Makes whichever move comes next, with any newcomer going by the tailgate.
pub fn start_next_move(tab: BrowserTab) {
  if Person.all.first_where(person => tab.is_visible("Pick up the {person.role}")) is some(person) {
    tab.click("Pick up the {person.role}")
    tab.click("Seat by the tailgate")
  } else {
    tab.click(css(".narrator .next"))
  }
}

pub fn play_on(tab: BrowserTab) {
  start_next_move(tab)
  _ = watch(tab)
}

pub fn skip_on(tab: BrowserTab) {
  start_next_move(tab)
  tab.click("Skip")
}
