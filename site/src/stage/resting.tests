import ./pose { holding }

test "a parcel overhead goes down with a duck and over with a lean" {
  upright = holding(Crowd(), :grocer, point(500.0, 400.0))
  expect placement(Crowd(), :plantains, upright).base == point(500.0, 219.0)
  expect placement(Crowd(), :plantains, Pose { ..upright, crouch: 30.0 }).base.y == 249.0
  expect placement(Crowd(), :plantains, Pose { ..upright, lean: 30.0 }).base.x.is_near(590.5, 0.01)
}
