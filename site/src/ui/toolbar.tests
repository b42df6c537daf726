import test_tabs { css, wait }
import ../reading { drawn_bench, open_page, seat_the_grocer, tallies }

with test_tabs

test "the help opens, translates and closes" {
  tab = open_page()
  tab.click("How it works")
  expect tab.is_visible("Padon! Pardon me")
  expect tab.texts(css("dialog p b")) == ["Step", "Skip"]
  expect tab.is_visible(
    "If you drive on instead, it goes on the roof, and that wish goes ungranted."
  )
  tab.click("Back to the ride")
  expect not tab.is_visible("Padon! Pardon me")
}

test "a new ride has another bench, and nobody is left in the player's hand" {
  tab = open_page()
  first_bench = drawn_bench(tab)
  tab.click("Pick up the grocer")
  tab.click("New ride")
  wait(2s)
  expect drawn_bench(tab).size == 5 and drawn_bench(tab) != first_bench
  expect tab.count(css(".gap")) == 0
}

test "a ride that's under way is given up only if the player says so" {
  tab = open_page()
  seat_the_grocer(tab)
  tab.click("New ride")
  tab.click("Cancel")
  expect tallies(tab)[0] == "6 in 5 seats"
  tab.click("New ride")
  tab.click("Start over")
  wait(5s)
  expect tallies(tab) == ["5 in 5 seats", "0 mèsi", "0 wishes"] and tab.is_disabled("Pause")
}
