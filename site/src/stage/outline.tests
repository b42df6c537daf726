import test_tabs { BrowserTab, css, wait }
import ../testing/moves { skip_on }
import ../testing/tabs { open_page_at }

// The box round a drawing, in the scene's units, is its outline at this scale. One that's on a head
// is tilted a little, which makes its box larger.
fn expect_as_drawn(tab: BrowserTab, parcel: Parcel, scale: F64, degrees: F64) {
  unit = tab.bounding_box(css("#scene")).width / 1360.0 * scale
  box = tab.bounding_box(css("#scene [data-parcel={parcel.name}]"))
  (width, height) = (outline(parcel).width(), outline(parcel).height)
  (sin, cos) = (degrees.to_radians().sin(), degrees.to_radians().cos())
  expect (box.width / unit).is_near(width * cos + height * sin, 3.0)
  expect (box.height / unit).is_near(height * cos + width * sin, 3.0)
}

test "every outline is the size of its drawing" with test_tabs {
  set_time_limit(5m)
  tab = open_page_at(900, 500, pace: :brisk)
  var unseen: List<Parcel> = Parcel.all.filter(parcel => parcel.is_freight())
  while not tab.is_visible("Ride again") {
    if unseen.first_where(piece => tab.is_visible("Pick up the {piece.noun}")) is some(piece) {
      expect_as_drawn(tab, piece, 1.0, 0.0)
      unseen.retain(other => other != piece)
    }

    skip_on(tab)
  }

  expect unseen.is_empty()

  // At the end, everybody lines up with their belongings.
  wait(2s)
  for parcel in Parcel.all.filter(parcel => not parcel.is_freight()) {
    degrees = if parcel.perch == :lap { 0.0 } else if parcel.is_hat() { 4.0 } else { 3.0 }
    expect_as_drawn(tab, parcel, 0.82, degrees)
  }
}
