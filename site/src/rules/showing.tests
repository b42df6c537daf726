test "a second move waits until the first has played out" {
  var showing = Showing(Ride.first())
  showing.play(:board(:grocer, 5), :brisk)
  for _ in 0..7 {
    showing.play(:drive, :brisk)
    expect showing.ride.stop == :jacmel
    showing.advance(5000, :brisk)
  }

  showing.play(:drive, :brisk)
  expect showing.ride.stop == :cyvadier
}
