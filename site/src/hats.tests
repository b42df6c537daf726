// The baby's head takes only a hat. These all start on the first ride.
import test_tabs { BoundingBox, BrowserTab, css, wait }
import ./rules/cast { Parcel, Person }
import ./testing/first_move { expect_opening_chain_over, seat_the_grocer }
import ./testing/moves { drive_on_and_make_way, hand_to, seat, skip, step_once, step_to, watch }
import ./testing/reading { drawn_on, narration, story, tallies }
import ./testing/tabs { open_page, open_page_at }

with test_tabs

fn on_the_babys_head(tab: BrowserTab) -> List<Parcel> {
  Parcel.all.filter(parcel => {
    tab.count(css("#inside [data-parcel={parcel.name}]")) == 1
      and drawn_on(tab, parcel) == "baby's head"
  })
}

test "the baby's mother catches the trombone case, which is handed on and comes back to her lap" {
  set_time_limit(120s)
  tab = open_page()
  seat_the_grocer(tab)
  skip(tab)
  expect_opening_chain_over(tab)
  hand_to(tab, :chair, :nurse)
  if each(false, true) {
    step_to(tab, "catches")
    expect drawn_on(tab, :trombone) == "baby's lap" and drawn_on(tab, :straw_hat) == "baby's head"

    // There's one for the nurse and one for the trombonist, and none for the catch.
    expect story(tab).size == 2 and tallies(tab)[1] == "7 mèsi"
    tab.click("Go on")
    _ = watch(tab)
  } else {
    skip(tab)
  }

  expect story(tab)[1..5] == [
    "The trombonist stretches, which tips his trombone case, and the baby's mother catches it.",
    "The baby hands the trombone case to the baker.",
    "The baker holds perfectly still.",
    "The grocer has run out of bench, and breathes in.",
  ]
  expect drawn_on(tab, :trombone) == "baby's lap" and drawn_on(tab, :straw_hat) == "baby's head"
  expect drawn_on(tab, :bag) == "nurse's head"
}

test "in one beat, the straw hat lands on the baby's head and her mother catches the mango" {
  set_time_limit(120s)
  tab = open_page()
  seat(tab, :grocer, "between the baker and the baby")
  skip(tab)
  drive_on_and_make_way(tab)
  seat(tab, :student, "between the trombonist and the nurse")
  skip(tab)
  seat(tab, :postman, "by the tailgate")
  step_to(tab, "The student ducks")
  expect drawn_on(tab, :mango) == "trombonist's head"
  expect drawn_on(tab, :straw_hat) == "trombonist's head"
  step_once(tab)
  expect narration(tab)
    .ends_with("which tips his straw hat onto the baby, and her mother catches the mango.")
  expect drawn_on(tab, :straw_hat) == "baby's head" and drawn_on(tab, :mango) == "baby's lap"
}

test "handed to the baby, the chair stays on her lap, and the mango goes to the trombonist's" {
  set_time_limit(120s)
  tab = open_page()
  seat(tab, :grocer, "furthest in")
  skip(tab)
  hand_to(tab, :chair, :baby)
  skip(tab)
  expect drawn_on(tab, :chair) == "baby's lap" and drawn_on(tab, :mango) == "trombonist's lap"
  expect on_the_babys_head(tab).is_empty()
}

test "the baby's mother catches the package that sails over the student, and it settles on her lap" {
  set_time_limit(120s)
  tab = open_page()
  seat(tab, :grocer, "furthest in")
  skip(tab)
  drive_on_and_make_way(tab)
  seat(tab, :student, "between the baby and the trombonist")
  skip(tab)
  seat(tab, :postman, "between the student and the trombonist")
  skip(tab)
  expect story(tab)[1..3] == [
    "The student ducks, the package sails over, and the baby's mother catches it.",
    "The baby hands the package to the baker.",
  ]
  expect drawn_on(tab, :package) == "baby's lap" and drawn_on(tab, :mango) == "baker's head"
  expect on_the_babys_head(tab).is_empty()
}

test "the Sunday hat still settles on the baby's head" {
  set_time_limit(120s)
  tab = open_page()
  seat(tab, :grocer, "furthest in")
  skip(tab)
  hand_to(tab, :chair, :judge)
  skip(tab)
  drive_on_and_make_way(tab)
  seat(tab, :student, "between the judge and the baker")
  skip(tab)
  expect on_the_babys_head(tab) == [:sunday_hat] and drawn_on(tab, :mango) == "baby's lap"
  expect drawn_on(tab, :books) == "baker's head"
}

// It's about as tall as her eyes and mouth, and twice as wide.
fn top_of_the_babys_head(tab: BrowserTab) -> BoundingBox {
  face = tab.bounding_box(css("#scene .eyes-and-mouth"))
  BoundingBox {
    x: face.x - face.width / 2.0,
    y: face.y - 2.0 * face.height,
    width: 2.0 * face.width,
    height: face.height,
  }
}

test "the mango goes from the trombonist's head to the baby's lap, and never touches her head" {
  set_time_limit(5m)
  (width, height) = each((1280, 800), (320, 640), (568, 340))
  tab = open_page_at(width, height, pace: :brisk)
  seat(tab, :grocer, "between the baker and the baby")
  skip(tab)
  hand_to(tab, :chair, :baker)
  for _ in 0..8 {
    tab.click("Step")
    while tab.is_visible("Pause") { wait(250ms) }
  }

  expect drawn_on(tab, :mango) == "trombonist's head"
  tab.set_frame_rate(25)
  tab.click("Step")
  expect narration(tab) == "The trombonist passes the mango to the baby."
  while narration(tab).contains("mango") and tab.is_visible("Pause") {
    mango = tab.bounding_box(css("#inside [data-parcel=mango]"))
    expect not mango.overlaps(top_of_the_babys_head(tab))
    wait(40ms)
  }

  expect drawn_on(tab, :mango) == "baby's lap"
}
