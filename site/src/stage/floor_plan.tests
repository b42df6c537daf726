test "each gap is between its two seats, and is the one that's found there" {
  riders = each(1..=10)
  for gap in 0..=riders {
    x = gap_x(gap, riders)
    expect gap == 0 or seat_x(gap - 1, riders) < x
    expect gap == riders or x < seat_x(gap, riders)
    expect gap_at(point(x, 300.0), riders) == gap
  }
}

test "the roadside isn't a gap" (frame: Frame) {
  expect gap_at(frame.roadside(0), 5) is none and gap_at(frame.roadside(1), 5) is none
}

test "only an upright phone has its roadside and its stall in the foreground" {
  frame = each(Frame.all)
  for place in [frame.roadside(0), frame.roadside(1), frame.outgoing(), frame.incoming()] {
    expect is_in_the_foreground(place) == (frame == :tall)
  }

  expect is_in_the_foreground(point(0.0, frame.top + frame.height)) == (frame == :tall)
}
