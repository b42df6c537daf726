import test_tabs { BoundingBox, BrowserTab, css, wait }
import ../reading { click_through, encloses, narration, open_page_at, play_on, watch }
import ../rules/helpers { turns_from }
import ../rules/ride { Ride }

with test_tabs

// The lowest part of a parcel, which is all that's sure to show under the roof.
fn foot(parcel: BoundingBox) -> BoundingBox {
  BoundingBox { ..parcel, y: parcel.y + parcel.height * 0.7, height: parcel.height * 0.3 }
}

test "the trombonist's warning doesn't hide the mango that he has tipped" {
  set_time_limit(120s)
  tab = open_page_at(390, 800)
  tab.click("Pick up the grocer")
  tab.click("Seat between the baker and the baby")
  _ = watch(tab)
  for _ in 0..2 { play_on(tab) }
  tab.click("Pick up the student")
  tab.click("Seat between the trombonist and the nurse")
  _ = watch(tab)
  tab.click("Pick up the postman")
  tab.click("Seat between the student and the nurse")
  while not narration(tab).contains("tips the package and the mango") { wait(250ms) }
  wait(1250ms)
  mango = tab.bounding_box(css("#inside [data-parcel=mango]"))
  expect not tab.bounding_box(css(".speech", text: "Atansyon!")).overlaps(foot(mango))
}

test "on a small phone, the judge's knock and her words are both in the scene" {
  set_time_limit(120s)
  tab = open_page_at(320, 568)
  for _ in 0..2 { play_on(tab) }
  scene = tab.bounding_box(css("#scene"))
  expect encloses(scene, tab.bounding_box(css(".speech", text: "Mèsi, chofè!")))
  expect encloses(scene, tab.bounding_box(css(".tapper", text: "tap tap!")))
}

// Speech doesn't shrink with the scene, so the smallest phone is the hardest case.
test "through three stops, all that's said is in the scene, and hides no parcel on the bench" {
  set_time_limit(5m)
  tab = open_page_at(320, 568)
  for turn in turns_from(Ride.first(), 2)[..9] {
    click_through(tab, turn)
    while tab.is_enabled("Pause") {
      speech = tab.bounding_box(css(".speech"))
      expect encloses(tab.bounding_box(css("#scene")), speech)

      // Someone who's climbing in or out carries their words past the bench.
      deed = turn.beats[tab.count(css(".story li")) - 1].deed
      if deed is not (:boards | :steps_down) {
        parcels = tab.bounding_boxes(css("#inside [data-parcel]"))
        expect not parcels.any(parcel => speech.overlaps(foot(parcel)))
      }

      wait(500ms)
    }

    wait(1s)
  }
}

test "a swipe that starts on the judge scrolls the page, and doesn't let her out" {
  set_time_limit(120s)
  tab = open_page_at(390, 640)
  for _ in 0..2 { play_on(tab) }
  tab.finger_down(css(".tapper"), 40.0, 150.0)
  tab.finger_move(css("#scene"), 330.0, 20.0)
  tab.finger_up()
  expect narration(tab).starts_with("This is the judge's stop")
  tab.tap(css(".tapper"))
  expect narration(tab).starts_with("The judge leaves")
}

test "at each point of a stop, no control acts on a touch that's canceled" {
  set_time_limit(5m)
  tab = open_page_at(390, 900)
  for _ in 0..3 {
    prompt = narration(tab)
    for control in tab.bounding_boxes(css("button, .pin > *")) {
      (x, y) = (control.x + control.width / 2.0, control.y + control.height / 2.0)
      tab.finger_down(css("main"), x, y)
      tab.cancel_touch()
      expect narration(tab) == prompt
    }

    play_on(tab)
  }
}
