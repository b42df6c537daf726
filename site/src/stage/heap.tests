const room = Room { floor: point(10.0, -8.0), width: 100.0, height: 66.0 }

test "any pile stays inside its room, and no parcel in it is enlarged" (
  first: Parcel,
  others: List<Parcel>,
) {
  pile = [first] + others
  for at, placed in heaped(pile, room) {
    box = outline(pile[at])
    expect 0.0 < placed.scale <= 1.0
    expect placed.base.x + box.left * placed.scale > -40.01
    expect placed.base.x + box.right * placed.scale < 60.01
    expect placed.base.y <= -8.0 and placed.base.y - box.height * placed.scale > -74.01
  }
}

test "two small parcels go side by side on a long one" {
  [case, package, mango] = heaped([:trombone, :package, :mango], room) else panic("one each")
  expect case.base.y == -8.0 and package.base.y < -25.0 and mango.base.y == package.base.y
  expect package.base.x < mango.base.x and case.scale > 0.6
}
