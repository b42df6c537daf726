// The picture on the screen, which follows the game and the player's hand.
import ../rules/cast { Person }
import ../stage/floor_plan { Frame }
import ../stage/motion { act_out, between, repose }
import ../stage/picture { Picture, Setting }
import ../stage/pose { Pose }
import ./game
import ./hand

const glide_ms = 450.0

pub var frame = fitting_frame()
pub var shown = Picture(Setting { frame: fitting_frame(), crowd: game.ride.crowd })

live is_dragging = hand.carried_to is not none

live setting = Setting {
  frame: @frame,
  crowd: game.crowd,
  roadside: roadside(),
  watched: game.beat?.who,
  open_gap: hand.gap,
}

fn roadside() -> List<Person> { game.ride.newcomers() }

fn fitting_frame() -> Frame {
  if Window.matches_media("(max-width: 820px) and (orientation: portrait)") { :tall } else { :wide }
}

task follow_window {
  loop {
    await Window.wait_for(["resize"])
    @frame = fitting_frame()
  }
}

// Each change starts from whatever is on the screen, so one that's interrupted doesn't jump.
task animate {
  restart on @setting, game.beat, @is_dragging

  (from, to) = (@shown, Picture(@setting))
  start = await Window.next_frame()
  loop {
    now = await Window.next_frame()
    progress = min(if game.is_playing { beat_progress() } else { (now - start) / glide_ms }, 1.0)
    var next = between(from, to, progress)
    if game.beat is some(beat) { act_out(edit next, beat, progress) }
    follow_pointer(edit next)
    @shown = next
    if progress == 1.0 and not @is_dragging { return }
  }
}

fn follow_pointer(edit next: Picture) {
  (some(person), some(lap)) = (hand.chosen, hand.carried_to) else return
  carried = Pose { ..next.pose(person), lap }
  repose(edit next, game.crowd, person, carried)
}

// The movement ends before the beat does, which leaves a moment to see where things landed.
fn beat_progress() -> F64 {
  F64(game.playback.elapsed_ms) / F64(game.playback.length_ms) / 0.75
}
