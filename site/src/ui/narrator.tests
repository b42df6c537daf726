import test_tabs { BoundingBox, BrowserTab, css, wait }
import ../reading { encloses, open_page_at, play_on, tap_at }

with test_tabs

test "on a small phone, three taps where Undo is go back from Cyvadier's queue to Jacmel's" {
  set_time_limit(120s)
  tab = open_page_at(320, 640)
  for _ in 0..3 { play_on(tab) }
  undo = tab.bounding_box("Undo")
  for _ in 0..3 {
    tap_at(tab, undo)
    wait(1s)
  }

  expect tab.texts(css(".route [aria-current]")) == ["Jacmel"]
  expect tab.is_visible("Pick up the grocer")
}

// Phones and tablets each way up, both sides of the strip's breakpoint, and a laptop.
const windows = [
  (320, 640), (360, 740), (430, 900), (567, 900), (568, 900), (568, 340), (844, 390), (820, 1180),
  (1280, 800),
]

// Where the standing controls are on the page, in each window in turn.
fn control_places(tab: BrowserTab) -> List<List<BoundingBox>> {
  windows.map(((width, height)) => {
    tab.resize(width, height)
    strip = tab.bounding_box(css(".narrator"))
    parts = tab.bounding_boxes(css(".narrator > *"))
    for at, part in parts {
      expect encloses(strip, part) and not parts[..at].any(other => other.overlaps(part))
    }

    top = tab.bounding_box(css("main")).y
    tab.bounding_boxes(css(".narrator button:not(.next)"))
      .map(box => BoundingBox { ..box, y: box.y - top })
  })
}

test "at any width, each control keeps one place from move to move, and is big enough for a thumb" {
  set_time_limit(10m)
  tab = open_page_at(320, 640)
  first = control_places(tab)
  for _ in 0..5 {
    tab.resize(320, 640)
    play_on(tab)
    expect control_places(tab) == first
  }

  expect first.all(boxes => boxes.all(box => box.width >= 44.0 and box.height >= 44.0))
}
