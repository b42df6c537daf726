// What the page tests share. They read the drawing back by where its shapes are.
import test_tabs { BoundingBox, BrowserTab, css, open_blank_tab, open_tab, wait }
import ./rules/cast { Parcel, Person }
import ./rules/crowd { Spot }
import ./rules/helpers { Turn }
import ./rules/words { gap_name }
import ./stage/pose { Point, point }

// The element's transform begins "translate(X Y)".
pub fn position(tab: BrowserTab, selector: Str) -> Point {
  transform = tab.attribute(css(selector), "transform") else panic("it has no transform")
  (numbers, _) = transform["translate(".size..].cut(')')
  [x, y] = numbers.words().list().filter_map(word => word.to_float()) else panic("not a position")
  point(x, y)
}

pub fn person_at(tab: BrowserTab, person: Person) -> Point {
  position(tab, "#scene [data-person={person.name}]")
}

// Who's drawn inside the tap-tap, from the cab outward.
pub fn drawn_bench(tab: BrowserTab) -> List<Person> {
  inside = Person.all.filter(person => tab.count(css("#inside [data-person={person.name}]")) == 1)
  inside.sorted_by(person => person_at(tab, person).x)
}

// Whose lap or head a parcel is drawn on, as in "baby's head".
pub fn drawn_on(tab: BrowserTab, parcel: Parcel) -> Text {
  spot = drawn_spots(tab, [parcel])[0]
  "{spot.holder.name}'s {if spot.perch == :overhead { "head" } else { "lap" }}"
}

pub fn drawn_spots(tab: BrowserTab, parcels: [Parcel]) -> List<Spot> {
  laps = drawn_bench(tab).map(rider => (rider, person_at(tab, rider)))
  parcels.map(parcel => {
    at = position(tab, "#inside [data-parcel={parcel.name}]")
    (holder, lap) = laps.min_by(seat => (seat.1.x - at.x).abs()) else panic("the bench is empty")
    Spot { holder, perch: if lap.y - at.y > 90.0 { :overhead } else { :lap } }
  })
}

pub fn drawn_on_the_roof(tab: BrowserTab) -> List<Parcel> {
  Parcel.all.filter(parcel => tab.count(css("#roof [data-parcel={parcel.name}]")) == 1)
}

pub fn narration(tab: BrowserTab) -> Text { tab.texts(css(".narrator p")).join("") }

pub fn tallies(tab: BrowserTab) -> List<Text> { tab.texts(css(".tallies li")) }

pub fn story(tab: BrowserTab) -> List<Text> { tab.texts(css(".story li")) }

// Waits for the move to play out, and returns what the narrator said of it.
pub fn watch(tab: BrowserTab) -> List<Text> {
  var lines = List<Text>()
  while tab.is_enabled("Pause") {
    if lines.last() != narration(tab) { lines.push(narration(tab)) }
    wait(400ms)
  }

  wait(1s)
  lines
}

// Few frames make a long ride quick to test.
pub fn open_page() -> BrowserTab {
  tab = open_tab("/")
  tab.set_frame_rate(8)
  wait(2s)
  tab
}

// For tests of layout. Chromium is slow to paint, so these hurry through the ride.
pub fn open_page_at(width: Int, height: Int) -> BrowserTab {
  tab = open_blank_tab()
  tab.resize(width, height)
  tab.visit("/")
  tab.set_frame_rate(4)
  tab.click("Brisk")
  wait(2s)
  tab
}

pub fn encloses(outer: BoundingBox, inner: BoundingBox) -> Bool {
  outer.x <= inner.x <= outer.x + outer.width - inner.width
    and outer.y <= inner.y <= outer.y + outer.height - inner.height
}

// Touches the middle of a place in the window, whatever is there by now. If a dialog is open, the
// place has to be within it.
pub fn tap_at(tab: BrowserTab, place: BoundingBox, within: Str = "main") {
  page = tab.bounding_box(css(within))
  (x, y) = (place.x + place.width / 2.0, place.y + place.height / 2.0)
  tab.finger_down(css(within), x - page.x, y - page.y)
  tab.finger_up()
}

pub fn seat_the_grocer(tab: BrowserTab) {
  tab.click("Pick up the grocer")
  tab.click("Seat by the tailgate")
}

pub fn hand_to(tab: BrowserTab, parcel: Parcel, rider: Person) {
  tab.click("Pick up the {parcel.noun}")
  tab.click("Hand the {parcel.noun} to the {rider.role}")
}

// How things stand once the grocer has been seated by the tailgate.
pub fn expect_opening_chain_over(tab: BrowserTab) {
  expect drawn_bench(tab) == [:judge, :baker, :baby, :trombonist, :nurse, :grocer]
  expect drawn_on(tab, :straw_hat) == "baby's head" and drawn_on(tab, :mango) == "baker's head"
  expect tallies(tab) == ["6 in 5 seats", "5 mèsi", "1 wish"]
  expect story(tab).size == 7
  expect story(tab).last() == "The baby gets her wish: a turn with the straw hat."
  expect tab.is_visible("Drive on") and tab.count(css(".playback button:enabled")) == 0
}

pub fn click_through(tab: BrowserTab, turn: Turn) {
  if turn.move is :board(person, seat) {
    tab.click("Pick up the {person.role}")
    tab.click("Seat {gap_name(turn.before.crowd.bench, seat)}")
  } else if turn.move is :load(parcel, rider) {
    hand_to(tab, parcel, rider)
  } else {
    tab.click(css(".narrator .next"))
  }
}

// Makes whichever move comes next, with any newcomer going by the tailgate.
pub fn start_next_move(tab: BrowserTab) {
  if Person.all.first_where(person => tab.is_visible("Pick up the {person.role}")) is some(person) {
    tab.click("Pick up the {person.role}")
    tab.click("Seat by the tailgate")
  } else {
    tab.click(css(".narrator .next"))
  }
}

pub fn play_on(tab: BrowserTab) {
  start_next_move(tab)
  _ = watch(tab)
}

pub fn skip_on(tab: BrowserTab) {
  start_next_move(tab)
  tab.click("Skip")
}

// For test/inks.mjs: takes a screenshot after each run of moves, and says where things are in it.
pub fn photograph(name: Str, runs: [Int]) -> Text {
  tab = open_page()
  tab.set_frame_rate(4)
  var photographs = ""
  for at, moves in runs {
    // A small window is quicker to paint on the way.
    tab.resize(900, 200)
    for _ in 0..moves { skip_on(tab) }
    tab.resize(1280, 800)
    tab.scroll_by(css(".narrator"), 0.0, -1000.0)
    wait(1s)
    photographs.add(snapshot(tab, "{name}-{at}"))
  }

  photographs
}

// The same for the starts of new rides, until the whole cast has been in one.
pub fn photograph_everybody(name: Str) -> Text {
  tab = open_page()
  tab.set_frame_rate(2)
  var unseen: List<Person> = Person.all, photographs = ""
  while not unseen.is_empty() {
    tab.click("New ride")
    wait(2s)
    seen = unseen.filter(person => tab.count(css("#scene [data-person={person.name}]")) == 1)
    if not seen.is_empty() { photographs.add(snapshot(tab, "{name}-{unseen.size}")) }
    unseen.retain(person => not seen.has(person))
  }

  photographs
}

fn snapshot(tab: BrowserTab, name: Str) -> Text {
  tab.screenshot(name)
  "<{name}; people: {boxes(tab, "[data-person]")}; parcels: {boxes(tab, "[data-parcel]")}>"
}

fn boxes(tab: BrowserTab, selector: Str) -> Text {
  tab.bounding_boxes(css("#scene {selector}"))
    .map(box => [box.x, box.y, box.width, box.height].map(pixels => pixels.to_fixed(0)).join(" "))
    .join(", ")
}
