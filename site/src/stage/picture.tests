import ../rules/ride { Move, Ride }
import ./floor_plan { ceiling }

// How much of a parcel can show under the roof, which is painted in front of it.
fn headroom(picture: Picture, parcel: Parcel) -> F64 {
  base = picture.parcels[Int(parcel)].placement.base
  base.y - sunk(point(base.x, ceiling), picture.sag).y
}

test "the mango can be seen on top of the trombone case and the package" {
  var ride = Ride.first()
  moves: List<Move> = [:board(:grocer, 2), :drive, :let_out, :board(:student, 4)]
  for move in moves { _ = ride.play(move) }
  beats = ride.play(:board(:postman, 5))
  crowd = beats[2].crowd
  expect crowd.pile(:baby, :overhead) == [:trombone, :package, :mango]
  expect headroom(Picture(Setting { frame: :wide, crowd }), :mango) > 40.0
}
