import test_tabs { css, wait }
import ../reading { open_page_at, play_on, tap_at }

with test_tabs

test "on a small phone, three taps where Undo is go back from Cyvadier's queue to Jacmel's" {
  set_time_limit(120s)
  tab = open_page_at(320, 640)
  for _ in 0..3 { play_on(tab) }
  undo = tab.bounding_box("Undo")
  for _ in 0..3 {
    tap_at(tab, undo)
    wait(1s)
  }

  expect tab.texts(css(".route [aria-current]")) == ["Jacmel"]
  expect tab.is_visible("Pick up the grocer")
}
