import ../rules/helpers { random_turns, seated }
import ../rules/ride { Move, Ride }
import ./filming { shots }

// How much of a parcel can show under the roof, which is painted in front of it.
fn headroom(picture: Picture, parcel: Parcel) -> F64 {
  base = picture.foot(parcel)
  base.y - sunk(point(base.x, ceiling), picture.sag).y
}

test "in a pile of three on the nurse's head, the mango has headroom under the roof" {
  var ride = Ride.first()
  moves: List<Move> = [
    :board(:grocer, 2), :load(:chair, :nurse), :drive, :let_out, :board(:student, 3),
  ]
  for move in moves { _ = ride.play(move) }
  beats = ride.play(:board(:postman, 3))
  crowd = beats[5].crowd
  expect crowd.pile(:nurse, :overhead) == [:package, :bag, :mango]
  expect headroom(Picture(Setting { frame: :wide, crowd }), :mango) > 40.0
}

test "all through every beat, each parcel on the bench has headroom under the roof" {
  for shot in shots(random_turns(each(0..20))) {
    for picture in shot.frames(4) {
      for held in picture.parcels {
        if held.carrier is :person(holder) and picture.person(holder).is_seated {
          expect headroom(picture, held.parcel) > 40.0
        }
      }
    }
  }
}

test "with ten aboard, the baby's hat is well inside her own seat, and stays on her head" {
  var bench = Person.all.filter(person => person != :baby)
  bench.truncate(9)
  bench.insert(each(0..9), :baby)
  var crowd = seated(bench)
  crowd.hand([:straw_hat], :baby, :overhead)
  picture = Picture(Setting { frame: :wide, crowd })
  hat = picture.foot(:straw_hat) + slip(picture.sag) - picture.pose(:baby).lap
  expect 0.0 < hat.x < picture.spacing / 3.0 and hat.y.is_near(-103.5, 1.0)
}
