import test_tabs { BrowserTab, css, wait }
import ../stage/geometry { Point }
import ../testing/first_move { seat_the_grocer }
import ../testing/moves { play_on, skip_on }
import ../testing/reading { drawn_bench, drawn_on, narration, person_at, position }
import ../testing/tabs { open_page }

with test_tabs

// How far something moves along the bench in each frame of a beat.
fn steps_during(tab: BrowserTab, words: Str, selector: Str, frame_rate: Int) -> List<F64> {
  tab.set_frame_rate(frame_rate)
  while not narration(tab).starts_with(words) { wait(1s / frame_rate) }
  var places = List<F64>()
  while narration(tab).starts_with(words) {
    places.push(position(tab, selector).x)
    wait(1s / frame_rate)
  }

  List.filled_by(places.size - 1, at => (places[at + 1] - places[at]).abs())
}

// It gets to the next seat in small steps, over most of the beat, and then rests there.
fn expect_easy_to_follow(steps: [F64], least_journey: F64 = 100.0) {
  journey = steps.sum()
  expect journey > least_journey and steps.all(step => step < journey / 10.0)
  expect steps.count(step => step > 0.0) * 3 >= steps.size * 2
  expect steps[steps.size * 5 / 6..].all(step => step == 0.0)
}

test "at every pace, the mango is seen crossing to the baker" {
  set_time_limit(120s)
  tab = open_page()
  tab.click(each("Gentle", "Steady", "Brisk"))
  seat_the_grocer(tab)
  expect_easy_to_follow(steps_during(tab, "The baby hands", "#inside [data-parcel=mango]", 25))
}

test "even in the shortest beats, the judge and her books are seen crossing each lap" {
  set_time_limit(120s)
  tab = open_page(pace: :brisk)
  for _ in 0..2 { play_on(tab) }
  tab.click("Make way")
  (judge, books) = ("#inside [data-person=judge]", "#inside [data-parcel=books]")
  expect_easy_to_follow(steps_during(tab, "The judge squeezes past the baby", judge, 50))

  // The books go from the middle of one pile to the near side of the next, which is less than a
  // seat.
  expect_easy_to_follow(steps_during(tab, "The trombonist passes", books, 50), least_journey: 90.0)
  expect drawn_on(tab, :books) == "nurse's lap"
}

test "turning the phone in the middle of a scoot leaves the nurse where she is" {
  tab = open_page()
  seat_the_grocer(tab)
  wait(3s)
  tab.click("Pause")
  wait(1s)
  held_at = person_at(tab, :nurse)
  tab.resize(390, 800)
  wait(1s)
  expect person_at(tab, :nurse) == held_at
}

test "wherever a chain is paused, nothing short of Undo or a new ride moves the bench" {
  set_time_limit(5m)
  tab = open_page()
  seat_the_grocer(tab)
  wait(2500ms)
  while tab.is_enabled("Pause") {
    tab.click("Pause")
    wait(250ms)
    held_at = places_aboard(tab)
    for label in ["Gentle", "Steady", "How it works", "Back to the ride"] { tab.click(label) }
    for (width, height) in [(390, 800), (800, 390)] {
      tab.resize(width, height)
      wait(500ms)
      expect places_aboard(tab) == held_at
    }

    tab.click("Go on")
    wait(1300ms)
  }
}

fn places_aboard(tab: BrowserTab) -> List<Point> {
  riders = drawn_bench(tab)
  parcels = riders.flat_map(rider => rider.belongings())
  riders.map(rider => person_at(tab, rider))
    + parcels.map(parcel => position(tab, "#inside [data-parcel={parcel.name}]"))
}

test "someone at the roadside follows a turn of the phone, even once a beat's movement is over" {
  set_time_limit(120s)
  tab = open_page(pace: :brisk)
  for _ in 0..2 { play_on(tab) }
  tab.click("Make way")
  while not narration(tab).contains("steps down") { wait(125ms) }
  wait(1125ms)
  tab.click("Pause")
  expect person_at(tab, :judge).x == 1158.0
  tab.resize(390, 800)
  wait(1s)
  expect person_at(tab, :judge).x == 540.0
}

test "the tap-tap stays at the stall until the chair has been lifted, step by step, onto the roof" {
  set_time_limit(120s)
  tab = open_page()
  skip_on(tab)
  tab.click("Drive on")
  tab.click("Step")
  tab.set_frame_rate(25)
  var heights = List<F64>()
  while tab.is_visible("Pause") {
    heights.push(position(tab, "#scene [data-parcel=chair]").y)
    expect position(tab, ".stall:has([data-stall=jacmel])").x == 0.0
    wait(40ms)
  }

  expect heights[0] > 600.0 and position(tab, "#roof [data-parcel=chair]").y < 140.0
  for at in 1..heights.size { expect (heights[at] - heights[at - 1]).abs() < 50.0 }
  expect tab.texts(css(".route [aria-current]")) == ["Jacmel"]
}

test "the scenery slides by on a drive, unless the browser asks for reduced motion" {
  set_time_limit(120s)
  is_reduced = each(true, false)
  tab = open_page()
  tab.set_reduced_motion(is_reduced)
  skip_on(tab)
  tab.click("Drive on")
  drive = "The grocer calls to the driver, and off they go to Cyvadier."
  while narration(tab) != drive { wait(125ms) }
  if is_reduced {
    // The picture follows the sentence by two frames.
    wait(250ms)
    expect narration(tab) == drive
    while narration(tab) == drive {
      expect tab.count(css("[data-stall=jacmel]")) == 0
      expect position(tab, ".stall:has([data-stall=cyvadier])").x == 0.0
      wait(125ms)
    }
  } else {
    wait(1s)
    expect narration(tab) == drive and tab.count(css("[data-stall=jacmel]")) == 1
    expect position(tab, ".stall:has([data-stall=jacmel])").x > 0.0
  }
}
