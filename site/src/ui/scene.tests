import random
import test_tabs { BoundingBox, BrowserTab, css, wait }
import ../rules/cast { Parcel, Person }
import ../rules/crowd { Crowd }
import ../rules/helpers { turns_from }
import ../rules/ride { Ride }
import ../rules/words { sentence }
import ../stage/geometry { Point }
import ../testing/moves { click_through, skip_on, watch }
import ../testing/reading {
  drawn_bench, drawn_on_the_roof, drawn_spots, encloses, narration, position, story,
}
import ../testing/tabs { open_page, open_page_at }

with test_tabs

fn cargo(crowd: Crowd) -> List<Parcel> { crowd.parcels_inside() }

// This also finds someone who's still climbing in. A group with no shapes in it doesn't count.
fn draws_all_aboard(tab: BrowserTab, crowd: Crowd) -> Bool {
  marks = crowd.bench.map(rider => "[data-person={rider.name}]")
    + Parcel.all
      .filter(parcel => crowd.is_inside(parcel) or crowd.place(parcel) == :on_the_roof)
      .map(parcel => "[data-parcel={parcel.name}]")
  tab.count(css("#scene :is({marks.join(", ")}):has(path)")) == marks.size
}

test "over a whole ride, every beat is told, and everybody and everything aboard is drawn" {
  set_time_limit(20m)
  tab = open_page(pace: :brisk, frame_rate: 4)
  for turn in turns_from(Ride.first(), 1) {
    click_through(tab, turn)
    for at, beat in turn.beats {
      expect narration(tab) == sentence(beat.who, beat.deed)
      while tab.is_enabled("Pause") and tab.count(css(".story li")) == at + 1 {
        expect draws_all_aboard(tab, beat.crowd)
        wait(250ms)
      }
    }

    expect tab.is_disabled("Pause")
    wait(1s)
    crowd = turn.after.crowd
    expect drawn_bench(tab) == crowd.bench
    on_the_roof = Parcel.all.filter(parcel => crowd.place(parcel) == :on_the_roof)
    expect drawn_on_the_roof(tab) == on_the_roof
    expect tab.count(css("#inside [data-parcel]")) == cargo(crowd).size
    expect drawn_spots(tab, cargo(crowd)) == cargo(crowd).filter_map(parcel => crowd.spot(parcel))
  }
}

// All that the page says of a ride at rest, and just where it draws everybody and everything
// aboard.
fn outcome(tab: BrowserTab, crowd: Crowd) -> (List<Text>, List<Point>) {
  wait(2s)
  shapes = crowd.bench.map(rider => "#inside [data-person={rider.name}]")
    + cargo(crowd).map(parcel => "#inside [data-parcel={parcel.name}]")
    + ["#bodywork", "#inside .blue-plate"]
  words = css(".tallies, .route [aria-current], .sign, .narrator, .passenger, .piece, .story li")
  (tab.texts(words), shapes.map(shape => position(tab, shape)))
}

test "every move of a ride ends as it does when watched, however it's stepped, skipped or held" {
  set_time_limit(10m)
  tab = open_page(pace: :brisk, frame_rate: 4)
  var rng = random.new(1)
  for turn in turns_from(Ride.first(), 3) {
    click_through(tab, turn)
    _ = watch(tab)
    watched = outcome(tab, turn.after.crowd)
    tab.click("Undo")
    click_through(tab, turn)
    while tab.is_enabled("Skip") {
      told = story(tab).size
      labels: List<Text> = match rng.below(10) {
        0 => ["Skip"]
        1 => ["How it works", "Back to the ride"]
        2 => ["New ride", "Cancel"]
        3..=5 => [if tab.is_visible("Go on") { "Go on" } else { "Pause" }]
        else => ["Step"]
      }

      for label in labels { tab.click(label) }
      wait(500ms)
      expect labels == ["Skip"] or told <= story(tab).size <= told + 1
    }

    expect outcome(tab, turn.after.crowd) == watched
  }
}

test "each stop has a stall of its own, with its name, and nothing hides the name" {
  set_time_limit(5m)
  tab = open_page_at(320, 640, pace: :brisk)
  for stop in Stop.all {
    while tab.texts(css(".route [aria-current]")) != [stop.title] { skip_on(tab) }
    if tab.is_visible("Make way") { skip_on(tab) }
    for (width, height) in [(320, 640), (568, 340), (568, 521), (821, 521), (1280, 800)] {
      tab.resize(width, height)
      wait(2s)
      expect tab.texts(css("[data-stall={stop.name}] .stall-name")) == [stop.title]
      name = tab.bounding_box(css(".stall-name"))
      expect encloses(tab.bounding_box(css("#scene")), name)
      middle = BoundingBox { ..name, y: name.y + name.height * 0.25, height: name.height * 0.5 }
      covers = tab.bounding_boxes(css(".boards :is([data-person], [data-parcel], .speech), .sign"))
      expect not covers.any(cover => cover.overlaps(middle))
    }
  }
}

test "the first four stalls each have a piece of freight, tagged for the stop after next" {
  set_time_limit(120s)
  tab = open_page()
  stalls = [
    (Parcel.chair, "for Raymond"),
    (Parcel.kola, "for Cayes-Jacmel"),
    (Parcel.tire, "for Kabic"),
    (Parcel.rice, "for Marigot"),
  ]

  for at, (parcel, label) in stalls {
    while tab.texts(css(".route [aria-current]")) != [Stop.all[at].title] { skip_on(tab) }
    expect tab.count(css(".stall [data-parcel]")) == 1
    expect tab.count(css(".stall .blue-ink [data-parcel={parcel.name}]")) == 1
    expect tab.texts(css(".stall .label")) == [label]
  }
}

// A card has the same word in the same face at 13.28 px, with 0.4 of that as padding on each side.
fn habit_sizes(tab: BrowserTab) -> List<F64> {
  Person.all
    .filter(person => tab.count(css("#scene [data-person={person.name}]")) == 1)
    .flat_map(person => {
      on_card = tab.bounding_boxes(css(".rule b", text: person.habit.verb))[0].width - 0.8 * 13.28
      tab.bounding_boxes(css(".habit", text: person.habit.verb))
        .map(box => 13.28 * box.width / on_card)
    })
}

// Plates tilt with the springs, so the boxes of two that only meet at a corner overlap a little.
fn inset(box: BoundingBox) -> BoundingBox {
  BoundingBox { ..box, y: box.y + box.width * 0.03, height: box.height - box.width * 0.06 }
}

test "from 320 wide up, either way up, each habit is at least 10 px, and no plate covers another" {
  set_time_limit(10m)
  (moves, riders) = each((0, 5), (15, 8), (17, 10))
  tab = open_page_at(320, 640, pace: :brisk)
  for _ in 0..moves { skip_on(tab) }
  expect drawn_bench(tab).size == riders
  windows = [
    (320, 640), (320, 200), (360, 740), (390, 844), (480, 320), (510, 900), (568, 300), (568, 340),
    (568, 521), (667, 375), (844, 340), (844, 390), (821, 1180), (1280, 800),
  ]

  for (width, height) in windows {
    tab.resize(width, height)
    wait(1s)
    sizes = habit_sizes(tab)
    expect sizes.size >= riders and sizes.all(size => size >= 10.0)
    (scene, plates) = (tab.bounding_box(css("#scene")), tab.bounding_boxes(css(".name-plate rect")))
    habits = tab.bounding_boxes(css(".habit"))
    covers = tab.bounding_boxes(css(".speech, .sign, .narrator"))
    for at, plate in plates {
      expect encloses(scene, plate)
        and not plates[..at].any(other => inset(other).overlaps(inset(plate)))
      expect not covers.any(cover => cover.overlaps(habits[at]))
    }
  }
}

test "with nine or ten aboard, most of each parcel on a lap is clear of its neighbors" {
  set_time_limit(5m)
  tab = open_page_at(900, 500, pace: :brisk)
  for turn in turns_from(Ride.first(), each(0..3)) {
    click_through(tab, turn)
    tab.click("Skip")
    crowd = turn.after.crowd
    if crowd.bench.size < 9 { continue }
    laps = crowd.bench.flat_map(rider => crowd.pile(rider, :lap))
    boxes = laps.map(parcel => tab.bounding_box(css("#inside [data-parcel={parcel.name}]")))
    for at in 1..boxes.size {
      (inner, outer) = (boxes[at - 1], boxes[at])
      expect inner.x + inner.width - outer.x < 0.3 * min(inner.width, outer.width)
    }
  }
}
