test "each gap is between its two seats, and is the one that's found there" {
  riders = each(1..=10)
  for gap in 0..=riders {
    x = gap_x(gap, riders)
    expect gap == 0 or seat_x(gap - 1, riders) < x
    expect gap == riders or x < seat_x(gap, riders)
    expect gap_at(point(x, 300.0), riders) == gap
  }
}

test "the roadside isn't a gap" (frame: Frame) {
  expect gap_at(frame.roadside(0), 5) is none and gap_at(frame.roadside(1), 5) is none
}
