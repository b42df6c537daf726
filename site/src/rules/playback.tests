import ./cast { Parcel }
import ./helpers { random_turns }
import ./ride { Ride }

fn opening(pace: Pace) -> Playback {
  var ride = Ride.first()
  Playback(ride.play(:board(:grocer, 5)), pace)
}

// A piece of freight is delivered before the one after next is loaded.
test "no sentence reaches the limit, even with every belonging and any two pieces of freight" {
  pieces = [
    each(Parcel.rice, Parcel.tire, Parcel.kola),
    each(Parcel.tire, Parcel.kola, Parcel.chair),
  ]
  parcels = Parcel.all.filter(parcel => not parcel.is_freight() or pieces.has(parcel))
  expect sentence(:trombonist, :trades(parcels, [], :engineer)).size < longest_sentence
}

test "a frame that's an hour late moves on by one beat" {
  var playback = opening(:brisk)
  playback.advance(3_600_000, :brisk)
  expect playback.current()?.who == some(:nurse)
  expect playback.begun().size == 2 and playback.to_come().size == 5
}

test "a change of pace waits for the next beat" {
  var playback = opening(:gentle)
  length = playback.length_ms
  playback.advance(16, :brisk)
  expect playback.length_ms == length and length > opening(:steady).length_ms
}

test "in thirty sample rides at the steady pace, each boarding or loading is at rest within a minute" {
  for turn in random_turns(each(0..30)) {
    if turn.move is not (:board(_, _) | :load(_, _)) { continue }
    var playback = Playback(turn.beats, :steady)
    for _ in 0..600 { playback.advance(100, :steady) }
    expect not playback.is_playing()
  }
}

// The spec sets no limit on a chain's length, and the beats of a long one aren't hurried.
test "in a thousand rides with no freight inside, just two boardings run a little over a minute" {
  set_time_limit(5m)
  var long_ones = List<(Int, Int)>()
  for seed in 1000..2000 {
    for turn in random_turns(seed, loading: 0.0) {
      if turn.move is not :board(_, _) { continue }
      ms = running_ms(turn.beats)
      if ms > 60_000 { long_ones.push((seed, ms)) }
    }
  }

  expect long_ones == [(1020, 61_120), (1937, 60_576)]
}

fn running_ms(beats: List<Beat>) -> Int {
  var playback = Playback(beats, :steady), total = 0
  while playback.is_playing() {
    total += playback.length_ms
    playback.advance(u32(playback.length_ms), :steady)
  }

  total
}
