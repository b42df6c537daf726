import test_tabs { css }
import ../reading { open_page_at }

with test_tabs

test "on a small phone held sideways, the wish and the grocer's question can both be read" {
  set_time_limit(120s)
  tab = open_page_at(568, 340)
  expect not tab.bounding_box("Hint").overlaps(tab.bounding_box(css(".wish p")))
  expect not tab.bounding_box(css(".wish")).overlaps(tab.bounding_box(css(".speech")))
}
