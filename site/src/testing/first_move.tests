// The first ride's opening move, which many tests begin with.
import test_tabs { BrowserTab, css }
import ./moves { seat }
import ./reading { drawn_bench, drawn_on, story, tallies }

pub fn seat_the_grocer(tab: BrowserTab) { seat(tab, :grocer, "by the tailgate") }

// How things stand once the grocer has been seated by the tailgate.
pub fn expect_opening_chain_over(tab: BrowserTab) {
  expect drawn_bench(tab) == [:judge, :baker, :baby, :trombonist, :nurse, :grocer]
  expect drawn_on(tab, :straw_hat) == "baby's head" and drawn_on(tab, :mango) == "baker's head"
  expect tallies(tab) == ["6 in 5 seats", "5 mèsi", "1 wish"]
  expect story(tab).size == 7
  expect story(tab).last() == "The baby gets her wish: a turn with the straw hat."
  expect tab.is_visible("Drive on") and tab.count(css(".playback button:enabled")) == 0
}
