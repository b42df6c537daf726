import ../rules/helpers { seated }

test "words go up by the roof, unless they're from a bare head at the roadside" {
  (crowd, lap) = (seated([:nurse]), point(600.0, 400.0))
  expect Bubble(:wide, crowd, :nurse, lap).at == point(600.0, 128.0)
  expect Bubble(:wide, crowd, :grocer, lap).at == point(600.0, 128.0)
  expect Bubble(:wide, crowd, :student, lap).at == point(600.0, 174.0)
}

test "a rider's words stop short of the rack on each side" {
  bubble = Bubble(:wide, seated([:nurse]), :nurse, point(600.0, 400.0))
  expect (bubble.clear_left, bubble.clear_right) == (244.0, 362.0)
}

test "on an upright phone, words at the roadside go beside the head, and spread away from it" {
  bubble = Bubble(:tall, Crowd(), :grocer, Frame.tall.roadside(0))
  expect bubble.at == point(484.0, 654.0) and bubble.clear_right == 0.0
}
