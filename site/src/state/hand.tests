import test_tabs { BrowserTab, css, wait }
import ../rules/words { gap_name }
import ../testing/moves { skip_on, watch }
import ../testing/reading { drawn_bench, drawn_on, narration, person_at, position, story }
import ../testing/tabs { open_page, open_page_at }

with test_tabs

// The place is in the scene's units.
fn move_to(tab: BrowserTab, x: F64, y: F64) {
  tab.point_at(css("#scene"), x, y)
  wait(1s)
}

fn carry_the_grocer_to(x: F64, y: F64) -> BrowserTab {
  tab = open_page()
  tab.hover("Pick up the grocer")
  tab.pointer_down()
  move_to(tab, x, y)
  tab
}

fn is_grocer_waiting(tab: BrowserTab) -> Bool {
  wait(1s)
  person_at(tab, :grocer) == point(1158.0, 510.0) and tab.count(css(".gap")) == 0
}

test "a newcomer follows the pointer, is made room for, and sits where she's dropped" {
  set_time_limit(120s)
  tab = carry_the_grocer_to(590.0, 300.0)
  expect person_at(tab, :grocer).x.is_near(590.0, 2.0)
  expect person_at(tab, :baby).x > 665.0
  tab.pointer_up()
  _ = watch(tab)
  expect drawn_bench(tab) == [:judge, :baker, :grocer, :baby, :trombonist, :nurse]
}

test "dropped away from the bench, a newcomer goes back to the roadside" {
  set_time_limit(120s)
  tab = carry_the_grocer_to(100.0, 100.0)
  tab.pointer_up()
  expect is_grocer_waiting(tab)
  tab.click("Pick up the grocer")
  expect tab.count(css(".gap")) == 6
}

test "Escape ends a drag, and letting go afterward does nothing" {
  set_time_limit(120s)
  tab = carry_the_grocer_to(590.0, 300.0)
  tab.press("escape")
  move_to(tab, 600.0, 300.0)
  tab.pointer_up()
  expect is_grocer_waiting(tab)
}

test "on a phone, a touch that's canceled seats nobody, and the next one works" {
  set_time_limit(120s)
  tab = open_page_at(390, 800, frame_rate: 60, has_touch_screen: true)
  for is_canceled in [true, false] {
    expect drawn_bench(tab).size == 5
    tab.finger_down("Pick up the grocer", 28.0, 80.0)
    tab.finger_move(css("#scene"), 300.0, 300.0)
    if is_canceled { tab.cancel_touch() } else { tab.finger_up() }
    wait(3s)
  }

  expect drawn_bench(tab).first() == Person.grocer
  expect not tab.overflows_horizontally(css("html"))
}

test "held by her name plate and dropped on an arrow, a newcomer sits in that gap" {
  set_time_limit(120s)
  tab = open_page()
  grocer = tab.bounding_box("Pick up the grocer")
  tab.point_at("Pick up the grocer", grocer.width / 2.0, grocer.height * 0.76)
  tab.pointer_down()
  move_to(tab, 585.0, 125.0)
  tab.pointer_up()
  wait(2s)
  expect drawn_bench(tab)[..3] == [:judge, :baker, :grocer]
}

test "a newcomer stays with the pointer if the page is scrolled during a drag" {
  set_time_limit(120s)
  tab = carry_the_grocer_to(590.0, 400.0)
  held_at = person_at(tab, :grocer)
  tab.scroll_by("Pick up the grocer", 0.0, 250.0)
  move_to(tab, 590.0, 400.0)
  expect person_at(tab, :grocer) == held_at
}

test "wherever a newcomer is held, and however the page scrolls, the gap under the pointer takes her" {
  set_time_limit(5m)
  (width, height, scroll) = each((390, 640, 150.0), (667, 540, 150.0), (667, 480, 100.0))
  (across, down) = each((0.2, 0.05), (0.8, 0.5), (0.5, 0.95))
  tab = open_page_at(width, height, pace: :brisk)
  tab.scroll_by(css(".narrator"), 0.0, -1000.0)
  grocer = tab.bounding_box("Pick up the grocer")
  tab.point_at("Pick up the grocer", grocer.width * across, grocer.height * down)
  tab.pointer_down()

  // A slip of the hand toward the bench isn't enough.
  tab.point_at("Pick up the grocer", grocer.width * across - 8.0, grocer.height * down - 8.0)
  expect tab.count(css(".gap")) == 6 and tab.count(css(".gap.open")) == 0
  bench = drawn_bench(tab)
  for place in reverse 0..=5 {
    name = "Seat {gap_name(bench, place)}"

    // From the foot of the gap up to its arrow.
    for y in [tab.bounding_box(name).height - 1.0, -8.0] {
      tab.point_at(name, tab.bounding_box(name).width / 2.0, y)
      expect tab.count(css(".gap.open")) == 1 and tab.name_of(css(".gap.open")) == name
    }

    tab.scroll_by(css(".boards"), 0.0, if place % 2 == 0 { scroll } else { -scroll })
  }

  tab.point_at("Seat furthest in", 12.0, -8.0)
  tab.pointer_up()
  wait(2s)
  expect drawn_bench(tab).first() == Person.grocer
}

test "a newcomer joins the pointer even if the page is scrolled before it first moves" {
  set_time_limit(120s)
  tab = open_page()
  tab.hover("Pick up the grocer")
  tab.pointer_down()
  tab.scroll_by("Pick up the grocer", 0.0, 250.0)
  move_to(tab, 590.0, 400.0)

  // Her middle is 67 above her lap.
  expect person_at(tab, :grocer).y.is_near(467.0, 2.0)
}

test "on a phone held sideways, a newcomer is drawn under the pointer as she's dragged" {
  set_time_limit(120s)
  tab = open_page_at(844, 390, pace: :brisk)
  tab.hover("Pick up the grocer")
  tab.pointer_down()
  move_to(tab, 590.0, 300.0)
  at = person_at(tab, :grocer)
  expect at.x.is_near(590.0, 2.0) and at.y.is_near(367.0, 2.0)
}

fn carry_the_chair_to(x: F64, y: F64) -> BrowserTab {
  tab = open_page()
  skip_on(tab)
  tab.hover("Pick up the rocking chair")
  tab.pointer_down()
  move_to(tab, x, y)
  tab
}

test "the chair follows the pointer, and lands on the lap of the rider that it's dropped on" {
  set_time_limit(120s)
  tab = carry_the_chair_to(840.0, each(120.0, 260.0, 450.0))
  expect position(tab, "#scene [data-parcel=chair]").x.is_near(840.0, 2.0)
  expect tab.name_of(css(".lap.open")) == "Hand the rocking chair to the nurse"
  tab.pointer_up()
  expect narration(tab) == "The nurse takes the rocking chair on her lap."
  tab.click("Skip")
  expect drawn_on(tab, :chair) == "nurse's lap"
}

test "dropped on the cab, the roof or the road, the chair goes back to the stall" {
  set_time_limit(120s)
  (x, y) = each((200.0, 320.0), (650.0, 50.0), (650.0, 620.0))
  tab = carry_the_chair_to(x, y)
  tab.pointer_up()
  wait(1s)
  expect position(tab, ".stall [data-parcel=chair]") == point(1268.0, 634.0)
  expect tab.count(css(".lap")) == 0 and story(tab).size == 7
}

test "on a phone, either way up, the chair can be dragged or tapped onto a rider" {
  set_time_limit(5m)
  (width, height) = each((320, 640), (568, 340))
  tab = open_page_at(width, height, has_touch_screen: true)
  skip_on(tab)
  handle = tab.bounding_box("Pick up the rocking chair")
  expect handle.width >= 44.0 and handle.height >= 44.0
  tab.finger_down("Pick up the rocking chair", 22.0, 30.0)
  tab.finger_move(css("#scene"), 840.0, 300.0)
  tab.finger_up()
  expect narration(tab) == "The nurse takes the rocking chair on her lap."
  tab.tap("Undo")
  wait(1s)
  tab.tap("Pick up the rocking chair")
  tab.tap("Hand the rocking chair to the judge")
  expect narration(tab) == "The judge takes the rocking chair on her lap."
}

test "Escape puts freight back, and Drive on takes it out of the player's hand" {
  tab = open_page()
  skip_on(tab)
  tab.click("Pick up the rocking chair")
  expect tab.count(css(".lap")) == 6
  tab.press("escape")
  expect tab.count(css(".lap")) == 0
  for label in ["Pick up the rocking chair", "Drive on", "Skip"] { tab.click(label) }
  expect tab.count(css(".lap")) == 0 and narration(tab).starts_with("This is the judge's stop")
}

test "picking up the other newcomer takes the hint away" {
  tab = open_page()
  for _ in 0..3 { skip_on(tab) }
  tab.click("Hint")
  expect narration(tab) == "The driver would put the postman between the trombonist and the nurse."
  expect tab.count(css(".gap.hinted")) == 1
  tab.click("Pick up the student")
  expect tab.count(css(".gap")) == 6 and tab.count(css(".gap.hinted")) == 0
  expect narration(tab) == "Choose a gap for the student. Each neighbor will get a nudge."
}

test "Undo takes the chair out of the player's hand" {
  tab = open_page()
  skip_on(tab)
  tab.click("Pick up the rocking chair")
  expect narration(tab) == "Choose a rider for the rocking chair. Each neighbor will get a nudge."
  tab.click("Undo")
  expect tab.count(css(".lap, .gap")) == 0 and not tab.is_visible("Pick up the rocking chair")
  expect narration(tab) == "It's full. Drag one more aboard anyway."
}
