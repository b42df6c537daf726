import test_tabs { css, role, wait }
import ../reading { open_page, open_page_at }

with test_tabs

test "the keyboard can find out what the tallies count" {
  tab = open_page()
  for tip in ["One thank-you for each favor", "Wishes granted"] {
    tab.press("tab")
    wait(1s)
    expect tab.texts(role(:tooltip)) == [tip]
  }
}

test "on a small phone, there's a space between Raymond and Cayes-Jacmel" {
  set_time_limit(120s)
  tab = open_page_at(320, 640)
  names = tab.bounding_boxes(css(".route span"))
  expect names[3].x - (names[2].x + names[2].width) >= 8.0
}
