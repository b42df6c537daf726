import test_tabs { BoundingBox, BrowserTab, css, wait }
import ../reading { encloses, narration, open_page_at, play_on, watch }

with test_tabs

// The lowest part of a parcel, which is all that's sure to show under the roof.
fn foot(parcel: BoundingBox) -> BoundingBox {
  BoundingBox { ..parcel, y: parcel.y + parcel.height * 0.7, height: parcel.height * 0.3 }
}

test "the trombonist's warning doesn't hide the mango that he has tipped" {
  set_time_limit(120s)
  tab = open_page_at(390, 800)
  tab.click("Pick up the grocer")
  tab.click("Seat between the baker and the baby")
  _ = watch(tab)
  for _ in 0..2 { play_on(tab) }
  tab.click("Pick up the student")
  tab.click("Seat between the trombonist and the nurse")
  _ = watch(tab)
  tab.click("Pick up the postman")
  tab.click("Seat between the student and the nurse")
  while not narration(tab).contains("tips the package and the mango") { wait(250ms) }
  wait(1250ms)
  mango = tab.bounding_box(css("#inside [data-parcel=mango]"))
  expect not tab.bounding_box(css(".speech", text: "Atansyon!")).overlaps(foot(mango))
}

test "on a small phone, the judge's knock and her words are both in the scene" {
  set_time_limit(120s)
  tab = open_page_at(320, 568)
  for _ in 0..2 { play_on(tab) }
  scene = tab.bounding_box(css("#scene"))
  expect encloses(scene, tab.bounding_box(css(".speech", text: "Mèsi, chofè!")))
  expect encloses(scene, tab.bounding_box(css(".tapper", text: "tap tap!")))
}
