// The ride, and how much of its latest move has been shown. Only `play` and `show_at_rest` change
// the ride, and both empty the player's hand, so nothing stays picked up from an earlier turn.
import router
import extra/undo { History }
import ../rules/playback { Pace }
import ../rules/ride { Move, Phase, Ride }
import ../rules/route { Stop }
import ../rules/showing { Showing }
import ../rules/wishes { Wish }
import ./dialogs
import ./hand

var showing = Showing(Ride.first())
pub var last_move: Move? = none
pub var pace = Pace.steady

// The wish that the latest move had a chance to grant.
var last_wish: Wish? = none
var history = History<Ride>.new()

pub live ride = @showing.ride
pub live playback = @showing.playback
pub live is_playing = @playback.is_playing()
pub live is_paused = @is_playing and @playback.mode == :paused
pub live can_undo = @history.can_undo()
pub live beat = @playback.current()

// These follow the playback, so that they don't give away how a chain will end.
pub live crowd = @showing.crowd()
pub live thanks = @ride.thanks - @playback.to_come().count(beat => beat.is_favor())
pub live wish = if @is_playing { @last_wish } else { @ride.wish }

pub live wishes_granted =
  @ride.wishes_granted - @playback.to_come().count(beat => beat.deed is :delights(_))

pub live stop =
  Stop.all[Int(@ride.stop) - @playback.to_come().count(beat => beat.deed is :calls_to_drive(_))]

// This is none until the latest move has played out.
pub live phase: Phase? = if @is_playing { none } else { @ride.phase }
pub live queue = if @is_playing { [] } else { @ride.queue() }
pub live freight = if @is_playing { none } else { @ride.freight() }

// Whether the player has anything to lose.
pub live is_under_way = @can_undo and @phase != :finished

pub fn missed_wish() -> Wish? {
  tried = try @last_wish
  if tried.is_granted(@ride.crowd) { none } else { tried }
}

pub fn play(move: Move) {
  hand.put_back()
  if not @showing.allows(move) { return }
  @history.record(@ride)
  @last_wish = if move == :drive { none } else { @ride.wish }
  @last_move = move
  @showing.play(move, @pace)
}

// This also works in the middle of a chain.
pub fn take_back() {
  var earlier = @ride
  if @history.undo(edit earlier) { show_at_rest(earlier) }
}

pub fn start_another_ride() {
  @history.clear()
  show_at_rest(Ride.shuffled(Random.below(1_000_000_000)))
}

fn show_at_rest(take resting: Ride) {
  hand.put_back()
  @showing = Showing(resting)
  @last_move = none
  @last_wish = none
}

pub fn set_pace(chosen: Pace) { @pace = chosen }

pub fn toggle_pause() {
  @showing.set_mode(if @is_paused { :running } else { :paused }, @pace)
}

pub fn step() { @showing.set_mode(:stepping, @pace) }

pub fn skip() { @showing.skip() }

// Nothing is saved, so leaving the page ends the ride.
task ask_before_leaving {
  run while @is_under_way

  await router.ask_before_leaving("Leave this ride?")
}

task keep_time {
  run while @is_playing and not @is_paused and not dialogs.is_open

  var last_frame = await Window.next_frame()
  loop {
    now = await Window.next_frame()

    // A hidden tab gets no frames, so a long gap counts as a short one.
    @showing.advance(u32((now.floor() - last_frame.floor()).to_int_clamped(0, 250)), @pace)
    last_frame = now
  }
}
