// Plays the game as a player would.
import test_tabs { BoundingBox, BrowserTab, css, wait }
import ../rules/cast { Parcel, Person }
import ../rules/helpers { Turn }
import ../rules/words { gap_name }
import ./reading { narration }

// The gap is named as the narrator would, as in "by the tailgate".
pub fn seat(tab: BrowserTab, newcomer: Person, gap: Str) {
  tab.click("Pick up the {newcomer.role}")
  tab.click("Seat {gap}")
}

pub fn hand_to(tab: BrowserTab, parcel: Parcel, rider: Person) {
  tab.click("Pick up the {parcel.noun}")
  tab.click("Hand the {parcel.noun} to the {rider.role}")
}

// Starts the move of a turn that was worked out by the rules.
pub fn click_through(tab: BrowserTab, turn: Turn) {
  match turn.move {
    :board(person, gap) => seat(tab, person, gap_name(turn.before.crowd.bench, gap))
    :load(parcel, rider) => hand_to(tab, parcel, rider)
    :drive | :let_out => tab.click(css(".narrator .next"))
  }
}

// Starts whichever move comes next on the plain ride. That seats each newcomer by the tailgate, in
// the order of the cast, and never picks up freight.
pub fn start_next_move(tab: BrowserTab) {
  if Person.all.first_where(person => tab.is_visible("Pick up the {person.role}")) is some(person) {
    seat(tab, person, "by the tailgate")
  } else {
    tab.click(css(".narrator .next"))
  }
}

pub fn play_on(tab: BrowserTab) {
  start_next_move(tab)
  _ = watch(tab)
}

// This doesn't wait, so a test can check what Skip shows at once.
pub fn skip_on(tab: BrowserTab) {
  start_next_move(tab)
  tab.click("Skip")
}

pub fn drive_on_and_make_way(tab: BrowserTab) {
  for _ in 0..2 { skip_on(tab) }
}

pub fn skip_to_the_end(tab: BrowserTab) {
  while not tab.is_visible("Ride again") { skip_on(tab) }
}

// Waits for the move to play out, and returns what the narrator said of it.
pub fn watch(tab: BrowserTab) -> List<Text> {
  var lines = List<Text>()
  while tab.is_enabled("Pause") {
    if lines.last() != narration(tab) { lines.push(narration(tab)) }
    wait(400ms)
  }

  wait(1s)
  lines
}

// Ends the move, and lets the picture come to rest.
pub fn skip(tab: BrowserTab) {
  tab.click("Skip")
  wait(1s)
}

// Plays a beat to its end, at the steady pace or faster.
pub fn step_once(tab: BrowserTab) {
  tab.click("Step")
  wait(5s)
}

// Steps until the narrator has said these words, and leaves the chain paused there.
pub fn step_to(tab: BrowserTab, words: Str) {
  loop {
    step_once(tab)
    if narration(tab).contains(words) { return }
  }
}

// Touches the middle of a place in the window, whatever is there by now. If a dialog is open, the
// place has to be within it.
pub fn tap_at(tab: BrowserTab, place: BoundingBox, within: Str = "main") {
  page = tab.bounding_box(css(within))
  (x, y) = (place.x + place.width / 2.0, place.y + place.height / 2.0)
  tab.finger_down(css(within), x - page.x, y - page.y)
  tab.finger_up()
}
