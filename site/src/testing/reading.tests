// Reads the page back. The drawing is read by where its shapes are.
import test_tabs { BoundingBox, BrowserTab, css }
import ../rules/cast { Parcel, Person }
import ../rules/crowd { Spot }
import ../stage/geometry { Point, point }

// The element's transform begins "translate(X Y)".
pub fn position(tab: BrowserTab, selector: Str) -> Point {
  transform = tab.attribute(css(selector), "transform") else panic("it has no transform")
  (numbers, _) = transform["translate(".size..].cut(')')
  [x, y] = numbers.words().list().filter_map(word => word.to_float()) else panic("not a position")
  point(x, y)
}

pub fn person_at(tab: BrowserTab, person: Person) -> Point {
  position(tab, "#scene [data-person={person.name}]")
}

// Who's drawn inside the tap-tap, from the cab outward.
pub fn drawn_bench(tab: BrowserTab) -> List<Person> {
  inside = Person.all.filter(person => tab.count(css("#inside [data-person={person.name}]")) == 1)
  inside.sorted_by(person => person_at(tab, person).x)
}

// Whose lap or head a parcel is drawn on, as in "baby's head".
pub fn drawn_on(tab: BrowserTab, parcel: Parcel) -> Text {
  spot = drawn_spots(tab, [parcel])[0]
  "{spot.holder.name}'s {if spot.perch == :overhead { "head" } else { "lap" }}"
}

pub fn drawn_spots(tab: BrowserTab, parcels: [Parcel]) -> List<Spot> {
  laps = drawn_bench(tab).map(rider => (rider, person_at(tab, rider)))
  parcels.map(parcel => {
    at = position(tab, "#inside [data-parcel={parcel.name}]")
    (holder, lap) = laps.min_by(seat => (seat.1.x - at.x).abs()) else panic("the bench is empty")
    Spot { holder, perch: if lap.y - at.y > 90.0 { :overhead } else { :lap } }
  })
}

pub fn drawn_on_the_roof(tab: BrowserTab) -> List<Parcel> {
  Parcel.all.filter(parcel => tab.count(css("#roof [data-parcel={parcel.name}]")) == 1)
}

pub fn narration(tab: BrowserTab) -> Text { tab.texts(css(".narrator p")).join("") }

pub fn tallies(tab: BrowserTab) -> List<Text> { tab.texts(css(".tallies li")) }

pub fn story(tab: BrowserTab) -> List<Text> { tab.texts(css(".story li")) }

pub fn encloses(outer: BoundingBox, inner: BoundingBox) -> Bool {
  outer.x <= inner.x <= outer.x + outer.width - inner.width
    and outer.y <= inner.y <= outer.y + outer.height - inner.height
}
