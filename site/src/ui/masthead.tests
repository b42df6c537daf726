import test_tabs { BoundingBox, css, role, wait }
import ../testing/moves { skip_on }
import ../testing/reading { encloses }
import ../testing/tabs { open_page, open_page_at }

with test_tabs

test "the keyboard can find out what the tallies count" {
  tab = open_page()
  for tip in ["One thank-you for each favor", "Wishes granted"] {
    tab.press("tab")
    wait(1s)
    expect tab.texts(role(:tooltip)) == [tip]
  }
}

test "on a small phone, there's a space between Raymond and Cayes-Jacmel" {
  set_time_limit(120s)
  tab = open_page_at(320, 640, pace: :brisk)
  names = tab.bounding_boxes(css(".route span"))
  expect names[3].x - (names[2].x + names[2].width) >= 8.0
}

test "at every stop and any width, each name on the route has clear space around it" {
  set_time_limit(5m)
  tab = open_page_at(320, 640, pace: :brisk)
  for stop in Stop.all {
    while tab.texts(css(".route [aria-current]")) != [stop.title] { skip_on(tab) }
    for width in [1280, 1081, 1080, 568, 430, 390, 375, 374, 360, 320] {
      tab.resize(width, 640)
      header = tab.bounding_box(css("header"))
      others = tab.bounding_boxes(css("h1, .tallies"))
      names = tab.bounding_boxes(css(".route span"))
      for at, name in names {
        space = BoundingBox { ..name, x: name.x - 8.0, width: name.width + 16.0 }
        expect encloses(header, name) and not (others + names[..at]).any(box => box.overlaps(space))
      }
    }
  }
}
