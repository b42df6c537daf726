import test_tabs { BrowserTab, css, wait }
import ../testing/first_move { seat_the_grocer }
import ../testing/moves { skip_on, tap_at }
import ../testing/reading { drawn_bench, story, tallies }
import ../testing/tabs { open_page, open_page_at }

with test_tabs

test "the help opens, translates and closes" {
  tab = open_page()
  tab.click("How it works")
  expect tab.is_visible("Padon! Pardon me")
  expect tab.texts(css("dialog p b")) == ["Step", "Skip"]
  expect tab.is_visible(
    "If you drive on instead, it goes on the roof, and that wish goes ungranted."
  )
  tab.click("Back to the ride")
  expect not tab.is_visible("Padon! Pardon me")
}

test "a new ride has another bench, and nobody is left in the player's hand" {
  tab = open_page()
  first_bench = drawn_bench(tab)
  tab.click("Pick up the grocer")
  tab.click("New ride")
  wait(2s)
  expect drawn_bench(tab).size == 5 and drawn_bench(tab) != first_bench
  expect tab.count(css(".gap")) == 0
}

test "a ride that's under way is given up only if the player says so" {
  tab = open_page()
  seat_the_grocer(tab)
  tab.click("New ride")
  tab.click("Cancel")
  expect tallies(tab)[0] == "6 in 5 seats"
  tab.click("New ride")
  wait(2s)
  tab.click("Start over")
  wait(5s)
  expect tallies(tab) == ["5 in 5 seats", "0 mèsi", "0 wishes"] and tab.is_disabled("Pause")
}

const after_the_opening: List<Text> = ["6 in 5 seats", "5 mèsi", "1 wish"]
const before_any_move: List<Text> = ["5 in 5 seats", "0 mèsi", "0 wishes"]

fn ride_under_way_on_a_touch_screen(width: Int, height: Int) -> BrowserTab {
  tab = open_page_at(width, height, has_touch_screen: true)
  skip_on(tab)
  tab
}

test "a second tap on New ride doesn't answer the question that appears under it" {
  set_time_limit(120s)
  tab = ride_under_way_on_a_touch_screen(390, 844)
  tab.scroll_by(css(".narrator p"), 0.0, 383.0 + tab.bounding_box(css("main")).y)
  place = tab.bounding_box("New ride")
  tap_at(tab, place)
  expect tab.bounding_box("Start over").overlaps(place)
  wait(500ms)
  tap_at(tab, place, within: "dialog")
  expect tallies(tab) == after_the_opening
  wait(2s)
  tab.tap("Start over")
  expect tallies(tab) == before_any_move
}

// Presses the middle of a button, whether or not it's ready for that.
fn press(tab: BrowserTab, label: Str, is_by_touch: Bool, held_for: Duration) {
  box = tab.bounding_box(label)
  if is_by_touch {
    tab.finger_down(label, box.width / 2.0, box.height / 2.0)
    wait(held_for)
    tab.finger_up()
  } else {
    tab.point_at(label, box.width / 2.0, box.height / 2.0)
    tab.pointer_down()
    wait(held_for)
    tab.pointer_up()
  }
}

// Wherever the window's size and scrolling put the question, the worst is that Start over is hit.
test "presses up to a second apart never end a ride, even right on Start over, and a later one does" {
  set_time_limit(5m)
  (width, height) = each((320, 640), (568, 340), (1280, 800))
  is_by_touch = each(true, false)
  tab = ride_under_way_on_a_touch_screen(width, height)
  for (apart, held_for) in [(0ms, 0ms), (400ms, 50ms), (700ms, 0ms), (1s, 0ms), (1s, 400ms)] {
    tab.click("New ride")
    for _ in 0..3 {
      wait(apart)
      press(tab, "Start over", is_by_touch, held_for)
      expect tallies(tab) == after_the_opening
    }

    tab.press("escape")
  }

  tab.click("New ride")
  wait(1500ms)
  press(tab, "Start over", is_by_touch, 50ms)
  expect tallies(tab) == before_any_move
}

test "a second press of a key keeps the ride, and going to Start over by keys takes no waiting" {
  key = each("enter", "space")
  tab = open_page()
  skip_on(tab)
  tab.press_in("New ride", key)
  wait(1s)
  tab.press(key)
  expect tallies(tab) == after_the_opening and tab.is_focused("New ride")
  for pressed in [key, "tab", key] { tab.press(pressed) }
  expect tallies(tab) == before_any_move and not tab.is_visible("Start over")
}

test "a new ride keeps the pace and the sound, and forgets the last ride's moves" {
  set_time_limit(120s)
  tab = open_page()
  seat_the_grocer(tab)
  for label in ["Gentle", "Sound", "New ride"] { tab.click(label) }
  wait(2s)
  tab.click("Start over")
  for label in ["Gentle", "Sound"] { expect tab.attribute(label, "aria-pressed") == "true" }
  expect tab.is_disabled("Undo") and story(tab).is_empty()
  expect tab.texts(css(".story p"))[0].starts_with("Nothing yet.")
}
