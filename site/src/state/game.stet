// The ride, and how much of its latest move has been shown.
import ../rules/playback { Pace, Playback }
import ../rules/ride { Move, Phase, Ride }

// This is already past the move that's being played back.
pub var ride = Ride.first()
pub var last_move: Move? = none
pub var playback = Playback([], :steady)
pub var pace = Pace.steady
pub var is_paused = false

pub live is_playing = @playback.is_playing()
pub live beat = @playback.current()

// These follow the playback, so that they don't give away how a chain will end.
pub live crowd = @beat?.crowd else @ride.crowd
pub live thanks = @ride.thanks - @playback.to_come().count(beat => beat.is_favor())

// This is none until the latest move has played out.
pub live phase: Phase? = if @is_playing { none } else { @ride.phase }
pub live queue = if @is_playing { [] } else { @ride.queue() }

pub fn can_play(move: Move) -> Bool { not @is_playing and @ride.allows(move) }

pub fn play(move: Move) {
  if not can_play(move) { return }
  @last_move = move
  @playback = Playback(@ride.play(move), @pace)
}

pub fn start_another_ride() {
  @ride = Ride.shuffled(Random.below(1_000_000_000))
  stop_playback()
}

fn stop_playback() {
  @playback = Playback([], @pace)
  @last_move = none
  @is_paused = false
}

pub fn set_pace(chosen: Pace) { @pace = chosen }

pub fn toggle_pause() { @is_paused = not @is_paused }

task keep_time {
  run while @is_playing and not @is_paused

  var last_frame = await Window.next_frame()
  loop {
    now = await Window.next_frame()

    // A hidden tab gets no frames, so a long gap counts as a short one.
    @playback.advance(u32((now.floor() - last_frame.floor()).to_int_clamped(0, 250)), @pace)
    last_frame = now
  }
}
