import ./helpers { random_turns }
import ./ride { Ride }

fn opening(pace: Pace) -> Playback {
  var ride = Ride.first()
  Playback(ride.play(:board(:grocer, 5)), pace)
}

test "a frame that's an hour late moves on by one beat" {
  var playback = opening(:brisk)
  playback.advance(3_600_000, :brisk)
  expect playback.current()?.who == some(:nurse)
  expect playback.begun().size == 2 and playback.to_come().size == 5
}

test "a change of pace waits for the next beat" {
  var playback = opening(:gentle)
  length = playback.length_ms
  playback.advance(16, :brisk)
  expect playback.length_ms == length and length > opening(:steady).length_ms
}

test "at the steady pace, every boarding is at rest within a minute" {
  for turn in random_turns(each(0..30)) {
    if turn.move is not :board(_, _) { continue }
    var playback = Playback(turn.beats, :steady)
    for _ in 0..600 { playback.advance(100, :steady) }
    expect not playback.is_playing()
  }
}
