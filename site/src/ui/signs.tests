import test_tabs { BrowserTab, css, wait }
import ../testing/moves { skip_to_the_end }
import ../testing/reading { encloses }
import ../testing/tabs { open_page_at }

with test_tabs

test "on a small phone held sideways, the wish and the grocer's question can both be read" {
  set_time_limit(120s)
  tab = open_page_at(568, 340, pace: :brisk)
  expect not tab.bounding_box("Hint").overlaps(tab.bounding_box(css(".wish p")))
  expect not tab.bounding_box(css(".wish")).overlaps(tab.bounding_box(css(".speech")))
}

// Phones and tablets each way up, both sides of the style sheets' breakpoint, and a laptop with
// and without a zoom of 400%.
const windows = [
  (320, 568), (390, 844), (820, 1180), (821, 1180), (568, 320), (667, 375), (820, 400), (821, 400),
  (568, 521), (820, 521), (821, 521), (1024, 768), (1280, 800), (320, 200),
]

// The sign's parts are inside it and clear of each other, and it hides nobody and nothing.
fn expect_clear_in_every_window(tab: BrowserTab) {
  for (width, height) in windows {
    tab.resize(width, height)
    wait(1s)
    sign = tab.bounding_box(css(".sign"))
    parts = tab.bounding_boxes(css(".sign > *"))
    for at, part in parts {
      expect encloses(sign, part) and not parts[..at].any(other => other.overlaps(part))
    }

    cast = tab.bounding_boxes(css(".boards :is([data-person], [data-parcel], .speech)"))
    expect not cast.any(other => other.overlaps(sign))
  }
}

test "whatever the wish, its sign can be read and hides nothing" {
  set_time_limit(5m)
  tab = open_page_at(320, 568, pace: :brisk)
  for _ in 0..6 {
    expect_clear_in_every_window(tab)
    tab.click("New ride")
  }
}

test "the result can be read, and hides nobody in the lineup" {
  set_time_limit(10m)
  tab = open_page_at(320, 568, pace: :brisk)
  skip_to_the_end(tab)
  wait(1s)
  expect_clear_in_every_window(tab)
}
