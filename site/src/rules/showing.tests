import ./helpers { random_turns }

test "a second move waits until the first has played out" {
  var showing = Showing(Ride.first())
  showing.play(:board(:grocer, 5), :brisk)
  for _ in 0..7 {
    showing.play(:drive, :brisk)
    expect showing.ride.stop == :jacmel
    showing.advance(5000, :brisk)
  }

  showing.play(:drive, :brisk)
  expect showing.ride.stop == :cyvadier
}

type Event = frame(ms: u16) | press(Mode) | skip

test "whatever is pressed, each move tells all its beats and ends as it would have" (
  seed: u8,
  events: List<(Event, Pace)>,
) {
  var showing = Showing(Ride.shuffled(seed))
  for turn in random_turns(seed) {
    showing.play(turn.move, :steady)
    expect showing.playback.mode == :running
    for pair in events {
      (event, pace) = pair
      match event {
        :frame(ms) => showing.advance(ms, pace)
        :press(mode) => showing.set_mode(mode, pace)
        :skip => showing.skip()
      }
    }

    showing.set_mode(:running, :steady)
    for _ in turn.beats { showing.advance(16_000, :steady) }
    expect not showing.playback.is_playing() and showing.playback.begun() == turn.beats
    expect showing.crowd() == turn.after.crowd and showing.ride.wish == turn.after.wish
    expect showing.ride.thanks == turn.after.thanks
  }
}
