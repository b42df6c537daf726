// A ride, and how much of its latest move has been shown. They're one value so that no handler can
// change one without the other.
import ./crowd { Crowd }
import ./playback { Mode, Pace, Playback }
import ./ride { Move, Ride, tally }
import ./script { Beat, ends_at }

pub type Showing {
  // This is already past the move that's being played back.
  pub readonly ride: Ride,
  pub readonly playback: Playback,
}
  claim @playback.beats.is_empty() or ends_at(@playback.beats, @ride.crowd)

pub fn Showing.new(take ride: Ride) -> Showing {
  claim identical(result.ride, old ride) and not result.playback.is_playing()

  Showing { ride, playback: Playback([], :steady) }
}

// The crowd to draw.
pub fn Showing.crowd(self) -> Crowd {
  claim if @playback.is_playing() {
    identical(result, @playback.beats[@playback.played].crowd)
  } else {
    identical(result, @ride.crowd) and result.is_settled()
  }

  @playback.current()?.crowd else @ride.crowd
}

pub fn Showing.allows(self, move: Move) -> Bool {
  not @playback.is_playing() and @ride.allows(move)
}

pub fn Showing.play(edit self, move: Move, pace: Pace) {
  claim never panics except [tally]

  // No move cuts a chain short. One that's made plays by itself, from the first of its beats.
  claim if old @playback.is_playing() or not old @ride.allows(move) {
    identical(self, old self)
  } else {
    identical((@ride, @playback.beats), worked_out(old @ride, move))
      and @playback.played == 0
      and @playback.elapsed_ms == 0
      and @playback.mode == :running
  }

  if @allows(move) { @playback = Playback(@ride.play(move), pace) }
}

fn worked_out(take ride: Ride, move: Move) -> (Ride, List<Beat>) {
  beats = ride.play(move)
  (ride, beats)
}

pub fn Showing.advance(edit self, ms: u32, pace: Pace) {
  claim never panics
  claim identical(@ride, old @ride) and @playback.is_advanced_from(old @playback, ms)

  @playback.advance(ms, pace)
}

pub fn Showing.set_mode(edit self, mode: Mode, pace: Pace) {
  claim never panics
  claim identical(@ride, old @ride) and @playback.is_switched_from(old @playback, mode)

  @playback.set_mode(mode, pace)
}

pub fn Showing.skip(edit self) {
  claim never panics

  // The move is over, with all of its beats told. It ends as it would have, and no other is made.
  claim not @playback.is_playing() and identical(@playback.begun(), old @playback.beats[..])
  claim identical(@ride, old @ride)

  @playback.skip()
}
